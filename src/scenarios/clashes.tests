// What a merge does with each kind of clash, and with a branch that has none.
import server/scenarios { CommandResult, main_host, read_file, run_command }
import /src/decisions
import /src/main { with_trees }
import ./helpers/commands { advice, merge_as_planned, merge_command }
import ./helpers/machine { entries }
import ./helpers/samples { one_of_each }

test "a branch that only the source has is moved whole" with scenarios {
  with_trees(["ann/docs/a=1", "bob/docs/b=2", "bob/art/x/y=3", "bob/art/z=4", "bob/empty/"], () => {
    stdout = """
      moved      "art"
      moved      "docs/b"
      moved      "empty"
      Total: 3 moved.

      """
    expect run_command(merge_command) == CommandResult { stdout }
    expect entries()
      == ["ann/art/x/y=3", "ann/art/z=4", "ann/docs/a=1", "ann/docs/b=2", "ann/empty/"]
    expect run_command(merge_command) == CommandResult { stdout: "Nothing to do.\n" }
  })
}

test "every clash is sorted" with scenarios {
  with_trees(one_of_each, () => {
    stdout = """
      divergent  "differs.txt": kept both, and the source's is now "differs (from bob).txt"
      extended   "grew": kept the source's
      unsettled  "kind": a file in the source, a folder in the target
      identical  "same": kept the target's
      extended   "shrank": kept the target's
      Write your decisions in "list", and then run `pour apply`.
      Total: 1 identical, 2 extended, 1 divergent, 1 unsettled.

      """
    expect run_command(merge_command) == CommandResult { exit_code: 1, stdout }
  })
}

table Asking | option: Str       | left: List<Text> {
  nothing    | "--ask nothing"   | []
  usual      | ""                | ["bob/kind=y"]
  divergent  | "--ask divergent" | ["bob/differs.txt=coffee", "bob/kind=y"]
  extended   | "--ask extended"  | ["bob/differs.txt=coffee", "bob/grew=one two", "bob/kind=y", "bob/shrank=one"]
}

test "--ask chooses what's left to decide" with scenarios {
  with_trees(one_of_each, () => {
    asking = each(Asking.all)
    code = run_command("{merge_command} {asking.option}").exit_code
    expect entries().filter(entry => entry.starts_with("bob/")) == asking.left
    expect (code, read_file("list") is none)
      == if asking is :nothing { (0, true) } else { (1, false) }
  })
}

test "--ask nothing settles every clash" with scenarios {
  files: List<Text> = ["bob/.rc=1", "ann/.rc=2", "bob/x.tar.gz=1", "ann/x.tar.gz=2"]
  with_trees(files + ["ann/art/a=a", "bob/art=sketch", "ann/e=", "bob/e=e"], () => {
    stdout = """
      divergent  ".rc": kept both, and the source's is now ".rc (from bob)"
      unlike     "art": kept both, and the source's is now "art (from bob)"
      extended   "e": kept the source's
      divergent  "x.tar.gz": kept both, and the source's is now "x (from bob).tar.gz"
      Total: 1 extended, 2 divergent, 1 unlike.

      """
    expect merge_as_planned("--ask nothing") == CommandResult { stdout }
  })
}

test "--ask extended settles only what's identical" with scenarios {
  files: List<Text> = ["ann/log=one two", "bob/log=one", "bob/n=1", "ann/n=2"]
  with_trees(files + ["ann/same=s", "bob/same=s"], () => {
    stdout = """
      unsettled  "log": extended, and the target's is longer
      unsettled  "n": divergent
      identical  "same": kept the target's
      {advice}Total: 1 identical, 2 unsettled.

      """
    expect merge_as_planned("--ask extended") == CommandResult { exit_code: 1, stdout }
  })
}

// The fingerprints in this test were worked out with another implementation of SHA-256.
test "an unsettled clash is left alone, and listed" with scenarios {
  with_trees(["ann/d/x/", "bob/d/x=y"], () => {
    expect run_command(merge_command).exit_code == 1
    expect entries() == ["ann/d/x/", "bob/d/x=y"]
    sides = "source 1 bytes, 2027-03-01 09:00 UTC; target 0 bytes, 2027-03-01 09:00 UTC"
    line = "later  \"d/x\"  (a file in the source, a folder in the target; {sides})  "
    prints = "972944f40ee53862032ba55ae0945f8d:4adc89458adf3aacaffa7ed6837ceed7"
    expect read_file("list") == "{decisions.header()}{line}{prints}\n"
  })
}

test "a copy that adds nothing is dropped" with scenarios {
  files: List<Text> = ["ann/d/a=1", "bob/d/a=1", "ann/e=1", "bob/e=", "ann/l -> x", "bob/l -> x"]
  with_trees(files, () => {
    expect run_command(merge_command).exit_code == 0
    expect entries() == ["ann/d/a=1", "ann/e=1", "ann/l -> x"]
  })
}

test "a longer incoming file takes the name, whether or not the disk can swap" with scenarios {
  with_trees(["ann/log=one", "bob/log=one two"], () => {
    can_swap = each(true, false)
    main_host().edit_disk(disk => disk.supports_swaps = can_swap)
    expect run_command(merge_command).exit_code == 0
    expect entries() == ["ann/log=one two"]
  })
}

test "a link doesn't extend another by having a longer text" with scenarios {
  with_trees(["ann/l -> xy", "bob/l -> x"], () => {
    expect run_command(merge_command).exit_code == 0
    expect entries() == ["ann/l (from bob) -> x", "ann/l -> xy"]
  })
}

test "a link to a folder is never entered" with scenarios {
  with_trees(["ann/real/", "ann/docs -> real", "bob/docs/b=2"], () => {
    expect run_command(merge_command).exit_code == 1
    expect entries() == ["ann/docs -> real", "ann/real/", "bob/docs/b=2"]
  })
}

test "an entry that fails is reported, and the rest are poured" with scenarios {
  with_trees(["ann/a/x=1", "bob/a/y=2", "bob/b=3"], () => {
    main_host().edit_disk(disk => disk.denied = ["bob/a"])
    expect run_command(merge_command) == CommandResult {
      exit_code: 3,
      stdout: "moved      \"b\"\nTotal: 1 moved, 1 failed.\n",
      stderr: "pour: couldn't pour \"a\": \"bob/a\": access is denied\n",
    }
  })
}

// These tests run the real main on a simulated machine.
import server/scenarios { CommandResult, check_concurrent, main_host, run_command }
import ./machine { entries, set_up }

fn with_trees(wanted: [Str], scene: fn()) {
  scenarios.run(main, autostart: false, () => {
    set_up(wanted)
    scene()
  })
}

const merge_command = "merge bob ann"

test "a branch that only the source has is moved whole" with scenarios {
  with_trees(["ann/docs/a=1", "bob/docs/b=2", "bob/art/x/y=3", "bob/art/z=4", "bob/empty/"], () => {
    stdout = """
      moved      "art"
      moved      "docs/b"
      moved      "empty"
      Total: 3 moved.

      """
    expect run_command(merge_command) == CommandResult { stdout }
    expect entries()
      == ["ann/art/x/y=3", "ann/art/z=4", "ann/docs/a=1", "ann/docs/b=2", "ann/empty/"]
    expect run_command(merge_command) == CommandResult { stdout: "Nothing to do.\n" }
  })
}

const one_of_each: [Str] = [
  "ann/differs.txt=tea", "bob/differs.txt=coffee",
  "ann/grew=one", "bob/grew=one two",
  "ann/kind/inside=x", "bob/kind=y",
  "ann/same=hello", "bob/same=hello",
  "ann/shrank=one two", "bob/shrank=one",
]

test "every clash is sorted" with scenarios {
  with_trees(one_of_each, () => {
    stdout = """
      unsettled  "differs.txt": divergent
      unsettled  "grew": extended, and the source's is longer
      unsettled  "kind": a file in the source, a folder in the target
      unsettled  "same": identical
      unsettled  "shrank": extended, and the target's is longer
      Total: 5 unsettled.

      """
    expect run_command(merge_command) == CommandResult { exit_code: 1, stdout }
  })
}

test "a link to a folder is never entered" with scenarios {
  with_trees(["ann/real/", "ann/docs -> real", "bob/docs/b=2"], () => {
    expect run_command(merge_command).exit_code == 1
    expect entries() == ["ann/docs -> real", "ann/real/", "bob/docs/b=2"]
  })
}

test "an entry that fails is reported, and the rest are poured" with scenarios {
  with_trees(["ann/a/x=1", "bob/a/y=2", "bob/b=3"], () => {
    main_host().edit_disk(disk => disk.denied = ["bob/a"])
    expect run_command(merge_command) == CommandResult {
      exit_code: 3,
      stdout: "moved      \"b\"\nTotal: 1 moved, 1 failed.\n",
      stderr: "pour: couldn't pour \"a\": \"bob/a\": access is denied\n",
    }
  })
}

test "folders that are missing or overlap are refused" with scenarios {
  with_trees(["bob/in/a=1", "bob/link -> in"], () => {
    folders = each("bob bob", "bob bob/in", "bob/in bob", "bob/link bob", "bob x", "bob/in/a ann")
    expect run_command("merge {folders}").exit_code == 2
    expect entries() == ["bob/in/a=1", "bob/link -> in"]
  })
}

test "two runs at once act as if one ran after the other" with scenarios {
  with_trees(["ann/a=1", "bob/b=2"], () => {
    second = each(merge_command, "merge ann bob")
    check_concurrent(merge_command, second, busy: ["another run is using"])
  })
}

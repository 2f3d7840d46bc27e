// The names that a merge invents, so as to keep both sides.
import file_details
import server/scenarios { CommandResult, main_host, run_command, write_file }
import /src/main { with_trees }
import ./helpers/commands { merge_as_planned, merge_command }
import ./helpers/machine { entries, put_source_on_another_disk }
import ./helpers/obstacles { obstruct }

test "an invented name avoids those that exist, have come in or are yet to come" with scenarios {
  files: List<Text> = [
    "ann/a=ann's",
    "bob/a=bob's",
    "ann/a (from bob)=existing",
    "bob/a (from bob 2)=yet to come",
    "ann/b.c=ann's",
    "bob/b.c=bob's",
    "bob/b (from bob).c=came in",
  ]
  with_trees(files, () => {
    expect run_command(merge_command).exit_code == 0
    expect entries() == [
      "ann/a (from bob 2)=yet to come",
      "ann/a (from bob 3)=bob's",
      "ann/a (from bob)=existing",
      "ann/a=ann's",
      "ann/b (from bob 2).c=bob's",
      "ann/b (from bob).c=came in",
      "ann/b.c=ann's",
    ]
  })
}

test "an invented name avoids one in another case, on a disk that ignores case" with scenarios {
  with_trees(["ann/a=1", "bob/A=2", "bob/a (FROM BOB)=3"], () => {
    main_host().edit_disk(disk => disk.ignores_case = true)
    expect run_command(merge_command).exit_code == 0
    expect entries() == ["ann/A (from bob 2)=2", "ann/a (FROM BOB)=3", "ann/a=1"]
  })
}

test "a tree that's named through a link is called by its real name" with scenarios {
  with_trees(["ann/x=1", "bob/x=2"], () => {
    main_host().run_function(() => file_details.make_symlink("bob", "shortcut"))
    expect run_command("merge shortcut ann list").exit_code == 0
    expect entries() == ["ann/x (from bob)=2", "ann/x=1"]
  })
}

test "a plan doesn't invent one name twice in a folder" with scenarios {
  x = "x".repeat(250)
  files: List<Text> = ["ann/{x}a.txt=1", "bob/{x}a.txt=2", "ann/{x}b.txt=3", "bob/{x}b.txt=4"]
  with_trees(files, () => {
    stdout = """
      divergent  "{x}a.txt": kept both, and the source's is now "{x[..240]} (from bob).txt"
      divergent  "{x}b.txt": kept both, and the source's is now "{x[..238]} (from bob 2).txt"
      Total: 2 divergent.

      """
    expect merge_as_planned() == CommandResult { stdout }
  })
}

test "a plan knows whether a move that fails would use up its invented name" with scenarios {
  x = "x".repeat(250)
  has_a_part_that_moves = each(false, true)
  files: List<Text> = ["ann/{x}a=1", "bob/{x}a/", "ann/{x}b=2", "bob/{x}b=3"]
  with_trees(files, () => {
    put_source_on_another_disk()
    if has_a_part_that_moves { write_file("bob/{x}a/z", "4") }
    _ = obstruct(:unreadable_file, "bob/{x}a/m")
    run = merge_as_planned("--ask nothing --all-closed")
    expect run.exit_code == 3 and run.stdout.contains("(from bob 2)") == has_a_part_that_moves
  })
}

// Where the list may be, when it's refused, and what happens if it's saved during a run.
import file_details
import server/scenarios { CommandResult, main_host, read_file, run_command, write_file }
import /src/main { with_trees }
import ./helpers/commands {
  apply_command, decided_command, merge_as_planned, merge_command, plan_command,
}
import ./helpers/lists { list_line, read_list, with_decision }
import ./helpers/machine { empty_both_folders, entries, set_up }
import ./helpers/sweeps { meddle_in_turn, run_with_meddling }

test "the list never replaces a file, or goes in either tree" with scenarios {
  with_trees(["ann/x/", "bob/x=1", "bob/y=2"], () => {
    write_file("list", "my decisions")
    expect run_command("merge bob ann {each("list", "ann/list", "bob/list")}").exit_code == 2
    expect entries() == ["ann/x/", "bob/x=1", "bob/y=2"] and read_file("list") == "my decisions"
  })
}

test "a list isn't written through a link" with scenarios {
  with_trees(["ann/x/", "bob/x=1", "bob/y=2"], () => {
    main_host().run_function(() => file_details.make_symlink("ann/new", "list"))
    expect run_command(merge_command).exit_code == 2
    expect entries() == ["ann/x/", "bob/x=1", "bob/y=2"]
  })
}

test "a list that can't be saved is a failure" with scenarios {
  with_trees(["ann/x/", "bob/x=1"], () => {
    main_host().edit_disk(disk => disk.free_bytes = 0)
    run = run_command(merge_command)
    expect run.exit_code == 3 and run.stderr.starts_with(`pour: couldn't save the list: "list"`)
  })
}

test "a run doesn't start if the list's folder is missing, even with nothing to list"
    with scenarios {
  with_trees(["ann/art/a=a", "bob/d=d", each("bob/art=sketch", "bob/e=e")], () => {
    before = entries()
    run = run_command("{each("merge", "plan", "apply")} bob ann nowhere/L")
    expect (run.exit_code, run.stdout) == (2, "") and run.stderr.contains("nowhere")
    expect entries() == before
  })
}

test "a list that's named through the source is saved where that led at the start" with scenarios {
  with_trees(["ann/art/", "bob/art=1", "bob/docs/d=d"], () => {
    expect run_command("merge bob ann bob/docs/../../list").exit_code == 1
    expect read_list().contains(`later  "art"`)
  })
}

test "apply refuses a list that's given through a link" with scenarios {
  with_decision(["ann/x=1", "bob/x=2"], "rename-source", () => {
    main_host().run_function(() => file_details.make_symlink("list", "shortcut"))
    list = read_list()
    expect run_command("apply bob ann shortcut").exit_code == 2
    expect entries() == ["ann/x=1", "bob/x=2"] and read_list() == list
    expect run_command(apply_command).exit_code == 0
  })
}

test "a list with a mistake in it isn't applied at all" with scenarios {
  with_decision(["ann/x=1", "bob/x=2"], "rename-source", () => {
    write_file("list", read_list() + "later x\n")
    stderr = "pour: line 18 of the list: expected a path below the two folders, in double quotes\n"
    expect run_command(apply_command) == CommandResult { exit_code: 2, stderr }
    expect entries() == ["ann/x=1", "bob/x=2"]
  })
}

test "--decided refuses to start on a list that apply would refuse" with scenarios {
  with_trees(["ann/a=a", "bob/b=b", "outside/good=", "outside/link -> good"], () => {
    write_file("outside/mistake", list_line("later", "a") + "later b\n")
    write_file("outside/twice", list_line("later", "a").repeat(2))
    before = entries()
    list = each("list", "outside", "outside/link", "outside/mistake", "outside/twice", "ann/a")
    run = run_command("{each("merge", "plan")} bob ann {list} --decided")
    expect (run.exit_code, run.stdout) == (2, "") and run == run_command("apply bob ann {list}")
    expect entries() == before
    if list == "list" { expect run.stderr.contains(`"list"`) }
  })
}

test "a list that has only comments is removed" with scenarios {
  with_trees([], () => {
    write_file("list", each("", "# mine\n"))
    expect merge_as_planned("--decided") == CommandResult { stdout: "Nothing to do.\n" }
    expect read_file("list") is none
  })
}

test "the example and both commands in a list's comment work as they're written" with scenarios {
  with_trees(["bob/docs/report.txt=1", "ann/docs/report.txt=2"], () => {
    expect run_command("{each(plan_command, merge_command)} --ask divergent").exit_code == 1
    (list, example) = (read_list(), `rename-source  "docs/report.txt" as "draft.txt"`)
    command = each("apply", "merge --decided")
    expect list.contains("#   {example}  (") and list.contains("pour {command} SOURCE TARGET LIST")

    write_file("list", list.replace(`later  "docs/report.txt"`, example))
    expect run_command("{command} bob ann list").exit_code == 0
    expect entries() == ["ann/docs/draft.txt=1", "ann/docs/report.txt=2"]
  })
}

test "a list that's saved again during the run keeps what was added to it" with scenarios {
  with_decision(["ann/x=1", "bob/x=2", "ann/y=1", "bob/y=2"], "rename-source", () => {
    // The run starts with a list that it would either remove, or write again without x.
    saved = read_list().replace(`rename-source  "y"`, `later "y"`) + "# ask Bob\n"
    if each(false, true) { write_file("list", saved.replace("# ask Bob\n", "")) }

    (run, was_early) = run_with_meddling(apply_command, 250, () => {
      write_file("list", saved)
      read_file("bob/x") is not none
    })

    if was_early is some(true) {
      // Either the run read the saved list, and left y for later, or it couldn't update the list.
      expect read_list().ends_with("# ask Bob\n")
      expect run.exit_code == if read_list() == saved { 3 } else { 1 }
    }
  })
}

test "a list that's saved during --decided stays as it was saved, and that's a failure"
    with scenarios {
  run_as_written()

  // The run would remove the list, replace it, or have nothing to change in it. Nothing can show a
  // save that comes in the library's few steps after its last look at the list.
  (word, unseen) = each(("rename-source", (1, 1)), ("later", (5, 5)), ("keep-longer", (0, 0)))
  (list, saved) = (list_line(word, "x"), list_line(word, "x") + "# ask Bob\n")
  with_trees([], () => {
    var losses = 0, unnoticed = 0
    meddle_in_turn(
      () => {
        empty_both_folders()
        set_up(["ann/x=2", "bob/x=1", "bob/a=3"])
        write_file("list", list)
        decided_command
      },
      () => {
        is_pouring = read_file("bob/a") is none and read_file("list") == list
        write_file("list", saved)
        is_pouring
      },
      (run, was_pouring) => if was_pouring {
        is_reported =
          run.exit_code == 3 and run.stderr.starts_with("pour: couldn't update the list")
        if read_file("list") != saved { losses += 1 }
        if not is_reported { unnoticed += 1 }
      },
    )

    expect (losses, unnoticed) == unseen
  })
}

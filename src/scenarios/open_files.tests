// Files that have a writer, or that may have one.
import server/scenarios { CommandResult, main_host, read_file, run_command }
import /src/main { with_trees }
import ./helpers/commands { deciding_command, merge_command }
import ./helpers/lists { decide, read_list, with_decision }
import ./helpers/machine { Layout, arrange, entries, put_source_on_another_disk, set_mode }
import ./helpers/obstacles { Obstacle, close_all, give_to_colleague, hold_open, hold_up }
import ./helpers/samples { every_pair_of_samples }

test "a file that's open for writing stays where it is, and is reported as busy" with scenarios {
  (existing, incoming, open) =
    each(("one", "one", "bob/log"), ("one two", "one", "bob/log"), ("one", "one two", "ann/log"))
  with_trees(["ann/log={existing}", "bob/log={incoming}"], () => {
    arrange(each(Layout.all))
    writer = hold_open(open)
    run = run_command(each(merge_command, "{merge_command} --all-closed"))
    expect run.exit_code == 3 and run.stderr.contains("busy")
    expect entries() == ["ann/log={existing}", "bob/log={incoming}"]

    main_host().run_function(() => writer.add("!"))
    expect read_file(open) == "one!"
  })
}

test "a duplicate that may have a writer stays, until --all-closed is given" with scenarios {
  with_trees(["ann/log=one", "bob/log=one", "bob/new=2"], () => {
    give_to_colleague(["bob/log", "bob/new"])
    run = run_command(merge_command)
    expect entries() == ["ann/log=one", "ann/new=2", "bob/log=one"]
    expect run.exit_code == 3 and run.stderr.count("--all-closed") == 1

    stdout = "identical  \"log\": kept the target's\nTotal: 1 identical.\n"
    expect run_command("{merge_command} --all-closed") == CommandResult { stdout }
    expect entries() == ["ann/log=one", "ann/new=2"]
  })
}

test "a decision to drop a file that may have a writer waits for --all-closed" with scenarios {
  with_decision(["ann/log=one", "bob/log=onetwo"], "keep-longer", () => {
    arrange(each(Layout.all))
    give_to_colleague(["ann/log"])
    (list, command) = (read_list(), deciding_command())
    run = run_command(command)
    expect entries() == ["ann/log=one", "bob/log=onetwo"] and read_list() == list
    expect run.exit_code == 3 and run.stderr.count("--all-closed") == 1

    expect run_command("{command} --all-closed").exit_code == 0
    expect entries() == ["ann/log=onetwo"] and read_file("list") is none
  })
}

fn files_in(top: Str) -> List<Text> {
  files = entries().filter(entry => entry.starts_with("{top}/") and entry.has('='))
  files.map(file => Text(file.cut('=').0))
}

test "whatever a colleague has open, what they write after the run is kept" with scenarios {
  run_as_written()
  before = every_pair_of_samples().written_out()
  with_trees(before, () => {
    arrange(each(Layout.all))
    paths = files_in(each("ann", "bob"))
    writers = paths.map(path => hold_open(path))
    give_to_colleague(paths)
    if each(false, true) {
      _ = run_command("{merge_command} --ask extended")
      decide(each("rename-source", "rename-target", "keep-longer"))
      _ = run_command(deciding_command())
    } else {
      _ = run_command("{merge_command} --ask nothing")
    }

    main_host().run_function(() => for writer in writers { writer.add("!") })
    expect entries().count(entry => entry.ends_with("!")) == paths.size
  })
}

test "--all-closed is suggested even if a branch first fails for another reason" with scenarios {
  with_trees(["bob/d/a=1", "bob/d/b=2", "bob/d/c=3", "bob/d/link -> a"], () => {
    put_source_on_another_disk()
    give_to_colleague(["bob/d/b", "bob/d/link"])
    writer = hold_open("bob/d/a")
    run = run_command(merge_command)
    expect entries() == ["ann/d/c=3", "ann/d/link -> a", "bob/d/a=1", "bob/d/b=2"]
    expect run.exit_code == 3 and run.stderr.contains("busy")
    expect run.stderr.count("--all-closed") == 1
    main_host().run_function(() => writer.sync())
  })
}

test "a merge that's held up and run again ends as if nothing had held it up" with scenarios {
  set_time_limit(120s)
  trees = every_pair_of_samples()
  command = "{merge_command} --ask nothing"
  before = trees.written_out()
  with_trees(before, () => {
    arrange(each(Layout.all))
    folders: List<Text> = ["bob/d"]
    (obstacle, paths) = each(
      (Obstacle.busy_file, files_in("bob")),
      (Obstacle.colleagues_file, files_in("ann")),
      (Obstacle.colleagues_file, files_in("bob")),
      (Obstacle.read_only_folder, folders),
    )

    var writers = hold_up(obstacle, paths)
    run = run_command(command)
    needs_option = obstacle is :colleagues_file
    expect run.exit_code == 3
    expect run.stderr.count("--all-closed") == if needs_option { 1 } else { 0 }

    close_all(edit writers)
    set_mode("bob/d", 0o755)
    expect run_command(if needs_option { "{command} --all-closed" } else { command }).exit_code == 0
    expect entries() == trees.poured(:nothing, :later).written_out()
  })
}

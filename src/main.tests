// These tests run the real main on a simulated machine.
import server/scenarios {
  CommandResult, check_concurrent, main_host, power_loss, read_file, run_command, wait, write_file,
}
import ./model { Answer, Tree }
import ./scenarios/helpers/against_model { expect_decided_to_match_model, expect_to_match_model }
import ./scenarios/helpers/commands {
  advice, apply_command, decided_command, deciding_command, merge_command, plan_command,
}
import ./scenarios/helpers/lists { decide, list_afresh, read_list, with_decision }
import ./scenarios/helpers/machine {
  Layout, Writing, arrange, deny, entries, expect_nothing_lost, put_source_on_another_disk,
  set_mode, set_up, try_both_ways_to_sync, write_as, write_in_place, write_unsynced,
}
import ./scenarios/helpers/obstacles {
  Obstacle, close_all, each_stuck, give_to_colleague, hold_open, hold_up, obstruct,
}
import ./scenarios/helpers/samples {
  Decided, Risky, SampleEntry, SamplePath, every_pair_of_samples, one_of_each, tree_of,
}
import ./scenarios/helpers/sweeps {
  count_harms, expect_power_cuts_to_spare, run_with_failing_call, run_with_meddling,
}

// Sets up the entries on a new machine, and then runs `scene`. Each command starts `main` there.
pub fn with_trees(wanted: [Text], scene: fn()) {
  scenarios.run(main, autostart: false, () => {
    set_up(wanted)
    scene()
  })
}

test "a save that comes at any point of the run isn't lost" with scenarios {
  with_trees(["ann/a=old", each("bob/a=old", "bob/a=older")], () => {
    path = each("ann/a", "bob/a")
    (_, saved) = run_with_meddling(merge_command, 110, () => write_file(path, "new"))
    if saved is not none { expect entries().any(entry => entry.ends_with("=new")) }
  })
}

test "a file that's open for writing stays where it is, and is reported as busy" with scenarios {
  (existing, incoming, open) =
    each(("one", "one", "bob/log"), ("one two", "one", "bob/log"), ("one", "one two", "ann/log"))
  with_trees(["ann/log={existing}", "bob/log={incoming}"], () => {
    arrange(each(Layout.all))
    writer = hold_open(open)
    run = run_command(each(merge_command, "{merge_command} --all-closed"))
    expect run.exit_code == 3 and run.stderr.contains("busy")
    expect entries() == ["ann/log={existing}", "bob/log={incoming}"]

    main_host().run_function(() => writer.add("!"))
    expect read_file(open) == "one!"
  })
}

// The writer has the file open only for a moment, so all that shows is its new size or time.
test "a write during the last comparison keeps the copy from being dropped" with scenarios {
  run_as_written()
  written = each("old and new", "new")
  with_trees([], () => {
    losses = count_harms(
      () => {
        set_up(["ann/a=old", "bob/a=old"])
        merge_command
      },
      () => write_in_place("bob/pour-aside~a", written),
      wrote => wrote and read_file("bob/a") != written,
    )

    // Nothing can show a write that comes between the last look and the removal.
    expect losses == 1
  })
}

test "two files that stop extending each other during a run don't trade places" with scenarios {
  run_as_written()
  (command, writing) = (each(merge_command, apply_command, decided_command), each(Writing.all))

  // Nothing can show a write that comes between the last look at that file and the swap.
  (path, written, traded, unseen) = each(
    ("ann/log", "one ann", ("one two", "one ann"), 1),
    ("ann/log", "ann", ("one two", "ann"), 1),
    ("bob/log", "bob two", ("bob two", "one"), 2),
  )

  with_trees([], () => {
    harms = count_harms(
      () => {
        set_up(["ann/log=one", "bob/log=one two"])
        if command != merge_command { list_afresh("keep-longer") }
        command
      },
      () => write_as(writing, path, written),
      _ => read_file("ann/log") == traded.0 and read_file("bob/log") == traded.1,
    )

    expect harms == unseen
  })
}

test "a file that arrives during the run isn't left behind in silence" with scenarios {
  with_trees(["bob/a=1"], () => {
    (run, was_early) = run_with_meddling(merge_command, 60, () => {
      write_file("bob/late", "2")
      read_file("bob/a") is not none
    })

    if was_early is some(true) {
      expect run.exit_code == if read_file("bob/late") is none { 0 } else { 3 }
    }
  })
}

test "folders that are missing or overlap are refused" with scenarios {
  with_trees(["bob/in/a=1", "bob/link -> in"], () => {
    folders = each("bob bob", "bob bob/in", "bob/in bob", "bob/link bob", "bob x", "bob/in/a ann")
    expect run_command("merge {folders} list").exit_code == 2
    expect entries() == ["bob/in/a=1", "bob/link -> in"]
  })
}

test "two runs at once act as if one ran after the other" with scenarios {
  with_trees(["ann/a=1", "bob/b=2"], () => {
    second = each(merge_command, "merge ann bob list")
    check_concurrent(merge_command, second, busy: ["another run is using"])
  })
}

test "apply doesn't say that it's finished if a file has arrived since the merge" with scenarios {
  with_decision(["ann/x=1", "bob/x=2"], "rename-source", () => {
    write_file("bob/late", "3")
    run = run_command(apply_command)
    expect entries() == ["ann/x (from bob)=2", "ann/x=1", "bob/late=3"]
    expect run.exit_code == 3 and run.stderr.starts_with("pour: couldn't finish")
    expect run_command(merge_command).exit_code == 0
  })
}

test "a source on another disk is poured in the same way" with scenarios {
  with_trees(one_of_each + ["bob/art/x/y=3", "bob/art/link -> x", "bob/art/empty/"], () => {
    if each(false, true) { put_source_on_another_disk() }
    expect run_command(merge_command).exit_code == 1
    decide("rename-target")
    expect run_command(apply_command).exit_code == 0
    expect entries() == [
      "ann/art/empty/",
      "ann/art/link -> x",
      "ann/art/x/y=3",
      "ann/differs (from bob).txt=coffee",
      "ann/differs.txt=tea",
      "ann/grew=one two",
      "ann/kind (from ann)/inside=x",
      "ann/kind=y",
      "ann/same=hello",
      "ann/shrank=one two",
    ]
  })
}

test "a target with no modes takes a copy from another disk" with scenarios {
  with_trees(["bob/art/x=1"], () => {
    put_source_on_another_disk()
    main_host().edit_disk(disk => disk.fixed_mode = 0o755)
    expect run_command(merge_command).exit_code == 0
    expect entries() == ["ann/art/x=1"]
  })
}

test "a link stays, with the reason, if the target's disk can't hold one" with scenarios {
  with_trees(["bob/link -> x"], () => {
    put_source_on_another_disk()
    main_host().edit_disk(disk => disk.supports_links = false)
    run = run_command(merge_command)
    expect run.exit_code == 3 and run.stderr.contains(`"ann/link": the disk or system doesn't`)
    expect entries() == ["bob/link -> x"]
  })
}

test "a decision that's only partly carried out fails, and stays in the list" with scenarios {
  with_decision(["ann/x=1", "bob/x/large=too much", "bob/x/small="], "rename-source", () => {
    list = read_list()
    put_source_on_another_disk()
    main_host().edit_disk(disk => disk.free_bytes = 2)
    (command, advised) = each((apply_command, ""), (decided_command, advice))
    run = run_command(command)
    expect (run.exit_code, run.stdout) == (3, "{advised}Total: 1 failed.\n")
    expect run.stderr.starts_with(`pour: couldn't settle "x"`)
    expect entries() == ["ann/x (from bob)/small=", "ann/x=1", "bob/x/large=too much"]
    expect read_list() == list
  })
}

test "if the longer file doesn't fit, the shorter keeps its name" with scenarios {
  with_trees(["ann/log=one", "bob/log=one two"], () => {
    put_source_on_another_disk()
    main_host().edit_disk(disk => disk.free_bytes = 2)
    expect run_command(merge_command).exit_code == 3
    expect entries() == ["ann/log=one", "bob/log=one two"]
  })
}

test "a busy file on another disk isn't copied" with scenarios {
  with_trees(["ann/log=one", each("bob/log=two", "bob/log=one two")], () => {
    put_source_on_another_disk()
    before = entries()
    if each(false, true) { main_host().edit_disk(disk => disk.free_bytes = 0) }
    writer = hold_open("bob/log")
    run = run_command(merge_command)
    expect entries() == before
    expect run.exit_code == 3 and run.stderr.contains("busy")
    main_host().run_function(() => writer.sync())
  })
}

test "a kill, a power loss or a failing disk loses nothing, and a second run finishes"
    with scenarios {
  set_time_limit(120s)
  with_trees(each(Risky.all).files, () => {
    arrange(each(Layout.all))
    before = entries()
    code = simulate(() => run_command(merge_command).exit_code)
    expect_nothing_lost(before)
    if code == 0 { expect entries().all(entry => entry.starts_with("ann/")) }

    expect run_command(merge_command).exit_code == 0
    power_loss()
    expect_nothing_lost(before)
    expect entries().all(entry => entry.starts_with("ann/"))
  })
}

test "a decision that's interrupted loses nothing" with scenarios {
  set_time_limit(120s)
  decided = each(Decided.all)
  with_decision(decided.before, decided.word, () => {
    arrange(each(Layout.one_disk, Layout.two_disks))
    before = entries()
    _ = simulate(() => run_command(apply_command))
    expect_nothing_lost(before)
  })
}

test "a duplicate isn't dropped for a file that hasn't reached the disk" with scenarios {
  with_trees(["bob/x=precious"], () => {
    try_both_ways_to_sync()
    main_host().run_function(() => io.save("ann/x", "precious", durable: false))
    _ = simulate(() => run_command(merge_command))
    power_loss()
    expect_nothing_lost(["x=precious"])
  })
}

test "a name that someone takes during the run is never written over" with scenarios {
  set_time_limit(120s)
  (files, name) = each(
    (Risky.divergent.files, "ann/x (from bob)"),
    (Risky.source_longer.files, "ann/x (from ann)"),
    (Risky.source_longer.files, "ann/x"),
    (Risky.branch.files, "ann/d/y"),
  )
  with_trees(files, () => {
    arrange(each(Layout.one_disk, Layout.two_disks))
    before = entries()
    (_, took) = run_with_meddling(merge_command, 200, () => {
      is_free = read_file(name) is none
      if is_free { write_file(name, "mine") }
      is_free
    })

    expect_nothing_lost(before)
    if took is some(true) { expect read_file(name) == "mine" }
  })
}

test "a folder that's swapped for a link during the run doesn't lead the run outside"
    with scenarios {
  set_time_limit(120s)
  outside: List<Text> = ["outside/x=1", "outside/y=2"]
  with_trees(outside + ["ann/d/x=12", "bob/d/x=1", "bob/d/y=3"], () => {
    arrange(each(Layout.one_disk, Layout.two_disks))
    top = each("ann", "bob")
    _ = run_with_meddling(merge_command, 200, () => main_host().run_function(() => {
      here = io.Folder.open_to_edit(".")
      if here.exists("{top}/d") {
        here.rename("{top}/d", "{top}/was d")
        file_details.make_symlink_below(here, "{top}/d", "../outside")
      }
    }))

    expect entries().filter(entry => entry.starts_with("outside/")) == outside
    expect_nothing_lost(["x=12", "y=3"])
  })
}

test "a merge that meets a failing call says so, unless it did everything" with scenarios {
  set_time_limit(120s)
  with_trees(each(Risky.all).files, () => {
    arrange(each(Layout.all))
    before = entries()
    code = run_with_failing_call(merge_command, 200).exit_code
    if code == 2 { expect entries() == before } else { expect code is 0 | 3 }
    power_loss()
    expect_nothing_lost(before)
    if code == 0 { expect entries().all(entry => entry.starts_with("ann/")) }
  })
}

test "a power cut after any change of a merge loses nothing" with scenarios {
  with_trees(each(Risky.all).files, () => {
    arrange(each(Layout.all))
    expect_power_cuts_to_spare(entries(), merge_command)
  })
}

test "a power cut after any change of a decision loses nothing" with scenarios {
  decided = each(Decided.all)
  with_decision(decided.before, decided.word, () => {
    arrange(each(Layout.all))
    expect_power_cuts_to_spare(entries(), deciding_command())
  })
}

// Returns the command that keeps the longer of two files, by itself or by a written decision.
fn command_to_keep_longer() -> Text {
  if each(true, false) { return merge_command }
  list_afresh("keep-longer")
  deciding_command()
}

test "a shorter file isn't dropped for a longer that hasn't reached the disk" with scenarios {
  (shorter, longer) = each(("ann/x", "bob/x"), ("bob/x", "ann/x"))
  with_trees(["{shorter}=one", "{longer}=one two"], () => {
    arrange(each(Layout.all))
    try_both_ways_to_sync()
    command = command_to_keep_longer()

    // The longer is made anew, so that there's no older version for a power cut to bring back.
    main_host().run_function(() => io.Folder.open_to_edit(".").remove(longer))
    write_unsynced(longer, "one two")
    wait(each(0s, 5s))
    expect_power_cuts_to_spare(["{shorter}=one"], command)
  })
}

test "a duplicate isn't dropped for an unsynced file on a disk below the target" with scenarios {
  // With this many files, only the target's own disk is synced at the start.
  others = List.filled_by(40, number => "ann/{number}=")
  with_trees(others + ["ann/d/", "bob/d/x=precious"], () => {
    main_host().edit_disk(disk => disk.mount("ann/d"))
    write_unsynced("ann/d/x", "precious")
    wait(5s)
    expect run_command(merge_command).exit_code == 0
    power_loss()
    expect read_file("ann/d/x") == "precious"
  })
}

test "a duplicate isn't dropped for an unsynced file that arrived during the run" with scenarios {
  with_trees(["bob/x=precious"], () => {
    _ = run_with_meddling(merge_command, 50, () => if read_file("ann/x") is none {
      write_unsynced("ann/x", "precious")

      // A copy that `cp -p` makes has the original's time.
      long_ago = system.FileTime.from_seconds(0)
      main_host().run_function(() => {
        file_details.set_metadata(io.Folder.open_to_edit("ann"), "x", modified: long_ago)
      })
    })

    power_loss()
    expect_nothing_lost(["x=precious"])
  })
}

// FAT keeps times in steps of 2 s, so a file that's written during a run can look older than it.
test "a file that looks a moment older than the run is synced all the same" with scenarios {
  with_trees([], () => {
    write_unsynced("ann/x", "precious")
    wait(1900ms)
    main_host().run_function(() => {
      (source, target) = (io.Folder.open_to_edit("bob"), io.Folder.open_to_edit("ann"))
      start = Start { time: Clock.now(), target_disk: file_details.metadata_of(target).device }
      changes.sync_if_missed(Pair(source, target, start, Labels.of_paths("/bob", "/ann")), "x")
    })

    power_loss()
    expect read_file("ann/x") == "precious"
  })
}

test "what's poured into a target that has just been made survives a power cut" with scenarios {
  with_trees(["bob/x=1"], () => {
    arrange(each(Layout.all))
    try_both_ways_to_sync()
    main_host().run_function(() => io.make_folders("new", durable: false))
    expect run_command("merge bob {each("new", "new/", "new/.")} list").exit_code == 0
    power_loss()
    expect read_file("new/x") == "1"
  })
}

test "the new folders on the way to a target survive a power cut, however it's named"
    with scenarios {
  with_trees(["bob/x=1"], () => {
    arrange(each(Layout.all))
    main_host().run_function(() => {
      file_details.make_symlink("new/inner", "shortcut")
      io.make_folders("new/inner/below", durable: false)
    })

    target = each("new/inner", "new/inner/.", "new/inner/below/..", "shortcut")
    expect run_command("merge bob {target} list").exit_code == 0
    power_loss()
    expect read_file("new/inner/x") == "1"
  })
}

test "generated trees are poured as the model says" (
  incoming: List<(SamplePath, SampleEntry)>,
  existing: List<(SamplePath, SampleEntry)>,
  layout: Layout,
  ask: model.Ask,
  answer: Answer,
) with scenarios {
  trees = model.Trees { bob: tree_of(incoming), ann: tree_of(existing) }
  expect_to_match_model(trees, layout, ask, answer)
}

test "every sample meets every other, under each option and answer" with scenarios {
  set_time_limit(120s)
  var trees = model.Trees { bob: Tree(), ann: Tree() }
  for one in SampleEntry.all {
    model.add(edit trees.bob, "only bob/{one.name}", one.entry)
    model.add(edit trees.bob, "both/{one.name}/alone", one.entry)
    for other in SampleEntry.all {
      path = "both/{one.name}/on {other.name}.txt"
      model.add(edit trees.bob, path, one.entry)
      model.add(edit trees.ann, path, other.entry)
    }
  }

  expect_to_match_model(trees, each(Layout.all), each(model.Ask.all), each(Answer.all))
}

fn files_in(top: Str) -> List<Text> {
  files = entries().filter(entry => entry.starts_with("{top}/") and entry.has('='))
  files.map(file => Text(file.cut('=').0))
}

test "a merge that's held up and run again ends as if nothing had held it up" with scenarios {
  set_time_limit(120s)
  trees = every_pair_of_samples()
  command = "{merge_command} --ask nothing"
  before = trees.written_out()
  with_trees(before, () => {
    arrange(each(Layout.all))
    folders: List<Text> = ["bob/d"]
    (obstacle, paths) = each(
      (Obstacle.busy_file, files_in("bob")),
      (Obstacle.colleagues_file, files_in("ann")),
      (Obstacle.colleagues_file, files_in("bob")),
      (Obstacle.read_only_folder, folders),
    )

    var writers = hold_up(obstacle, paths)
    run = run_command(command)
    needs_option = obstacle is :colleagues_file
    expect run.exit_code == 3
    expect run.stderr.count("--all-closed") == if needs_option { 1 } else { 0 }

    close_all(edit writers)
    set_mode("bob/d", 0o755)
    expect run_command(if needs_option { "{command} --all-closed" } else { command }).exit_code == 0
    expect entries() == trees.poured(:nothing, :later).written_out()
  })
}

test "a duplicate that may have a writer stays, until --all-closed is given" with scenarios {
  with_trees(["ann/log=one", "bob/log=one", "bob/new=2"], () => {
    give_to_colleague(["bob/log", "bob/new"])
    run = run_command(merge_command)
    expect entries() == ["ann/log=one", "ann/new=2", "bob/log=one"]
    expect run.exit_code == 3 and run.stderr.count("--all-closed") == 1

    stdout = "identical  \"log\": kept the target's\nTotal: 1 identical.\n"
    expect run_command("{merge_command} --all-closed") == CommandResult { stdout }
    expect entries() == ["ann/log=one", "ann/new=2"]
  })
}

test "a decision to drop a file that may have a writer waits for --all-closed" with scenarios {
  with_decision(["ann/log=one", "bob/log=onetwo"], "keep-longer", () => {
    arrange(each(Layout.all))
    give_to_colleague(["ann/log"])
    (list, command) = (read_list(), deciding_command())
    run = run_command(command)
    expect entries() == ["ann/log=one", "bob/log=onetwo"] and read_list() == list
    expect run.exit_code == 3 and run.stderr.count("--all-closed") == 1

    expect run_command("{command} --all-closed").exit_code == 0
    expect entries() == ["ann/log=onetwo"] and read_file("list") is none
  })
}

test "whatever a colleague has open, what they write after the run is kept" with scenarios {
  run_as_written()
  before = every_pair_of_samples().written_out()
  with_trees(before, () => {
    arrange(each(Layout.all))
    paths = files_in(each("ann", "bob"))
    writers = paths.map(path => hold_open(path))
    give_to_colleague(paths)
    if each(false, true) {
      _ = run_command("{merge_command} --ask extended")
      decide(each("rename-source", "rename-target", "keep-longer"))
      _ = run_command(deciding_command())
    } else {
      _ = run_command("{merge_command} --ask nothing")
    }

    main_host().run_function(() => for writer in writers { writer.add("!") })
    expect entries().count(entry => entry.ends_with("!")) == paths.size
  })
}

test "--all-closed is suggested even if a branch first fails for another reason" with scenarios {
  with_trees(["bob/d/a=1", "bob/d/b=2", "bob/d/c=3", "bob/d/link -> a"], () => {
    put_source_on_another_disk()
    give_to_colleague(["bob/d/b", "bob/d/link"])
    writer = hold_open("bob/d/a")
    run = run_command(merge_command)
    expect entries() == ["ann/d/c=3", "ann/d/link -> a", "bob/d/a=1", "bob/d/b=2"]
    expect run.exit_code == 3 and run.stderr.contains("busy")
    expect run.stderr.count("--all-closed") == 1
    main_host().run_function(() => writer.sync())
  })
}

const folder_on_file: List<Text> = ["ann/art=1", "bob/art/a=2", "bob/art/b=3"]

test "a renamed folder with a busy file waits, and then crosses disks whole" with scenarios {
  with_trees(folder_on_file, () => {
    put_source_on_another_disk()
    var writers: List<io.File> = [hold_open("bob/art/b")]
    run = run_command("{merge_command} --ask nothing")
    expect entries() == folder_on_file
    expect run.exit_code == 3 and run.stderr.contains(`"bob/art/b"`)

    close_all(edit writers)
    expect run_command("{merge_command} --ask nothing").exit_code == 0
    expect entries() == ["ann/art (from bob)/a=2", "ann/art (from bob)/b=3", "ann/art=1"]
  })
}

test "a decision about a folder with a busy file is still good once that's closed" with scenarios {
  with_decision(folder_on_file, "rename-target", () => {
    put_source_on_another_disk()
    list = read_list()
    var writers: List<io.File> = [hold_open("bob/art/b")]
    expect run_command(apply_command).exit_code == 3
    expect entries() == folder_on_file and read_list() == list

    close_all(edit writers)
    expect run_command(apply_command).exit_code == 0
    expect entries() == ["ann/art (from ann)=1", "ann/art/a=2", "ann/art/b=3"]
  })
}

// Returns the command that keeps both sides of a clash, by itself or by either written decision.
fn command_to_keep_both() -> Text {
  if each(true, false) { return "{merge_command} --ask nothing" }
  list_afresh(each("rename-source", "rename-target"))
  deciding_command()
}

test "whatever can't go, and wherever it is, a clashing folder stays whole" with scenarios {
  run_as_written()
  files: List<Text> = ["bob/x/b=2", "bob/x/d/e/f=3", "bob/x/empty/", "bob/x/link -> b"]
  with_trees(files + [each("ann/x=1", "ann/x -> y")], () => {
    put_source_on_another_disk()
    (obstacle, path) = (each_stuck(), each("bob/x/a", "bob/x/d/e/z", "bob/x/z"))
    var writers = obstruct(obstacle, path)
    command = command_to_keep_both()
    (before, list) = (entries(), read_file("list"))
    target_before = main_host().run_function(() => io.stat("ann"))
    wait(1s)

    run = run_command(command)
    expect entries() == before and read_file("list") == list
    expect run.exit_code == 3 and run.stderr.contains("\"{path}\"")
    expect run.stderr.contains("--all-closed") == (obstacle is :colleagues_file)

    // The target's side hasn't been renamed even for a moment, in which a kill would void the list.
    expect main_host().run_function(() => io.stat("ann")) == target_before

    close_all(edit writers)
    expect run_command("{command} --all-closed").exit_code == if obstacle is :pipe { 3 } else { 0 }
  })
}

test "whichever call fails as a clashing folder crosses disks, the user is told what moved where"
    with scenarios {
  run_as_written()
  set_time_limit(120s)
  with_trees(["ann/x=1", "bob/x/a=2", "bob/x/b=3"], () => {
    put_source_on_another_disk()
    run = run_with_failing_call(command_to_keep_both(), 350)
    said = run.stdout + run.stderr
    for name in ["x (from bob)", "x (from ann)"] {
      if entries().any(entry => entry.starts_with("ann/{name}")) {
        expect said.contains("is now \"{name}\"") or said.contains("is in \"ann/{name}\"")
      }
    }

    is_under_own_name = entries().any(entry => entry.starts_with("ann/x/"))
    if not said.contains("kept both") { expect said.contains(`is in "ann/x"`) == is_under_own_name }
  })
}

test "a plan refuses to start where a merge would" with scenarios {
  with_trees(["bob/in/a=1", "outside/taken=mine"], () => {
    operands = each(
      "bob bob list",
      "bob bob/in list",
      "bob x list",
      "bob ann ann/list",
      "bob ann bob/list",
      "bob ann outside/taken",
    )
    planned = run_command("plan {operands}")
    expect planned.exit_code == 2 and planned == run_command("merge {operands}")
    expect entries() == ["bob/in/a=1", "outside/taken=mine"]
  })
}

test "a plan and a merge at once act as if one ran after the other" with scenarios {
  with_trees(["ann/a=1", "bob/a=1", "bob/b=2"], () => {
    check_concurrent(plan_command, merge_command, busy: ["another run is using"])
  })
}

test "generated trees that change after a plan are poured as the model says" (
  incoming: List<(SamplePath, SampleEntry)>,
  existing: List<(SamplePath, SampleEntry)>,
  answers: [Answer?; 3],
  edits: List<(Bool, SamplePath, SampleEntry?)>,
  layout: Layout,
  ask: model.Ask,
) with scenarios {
  earlier = model.Trees { bob: tree_of(incoming), ann: tree_of(existing) }
  var now = copy earlier
  for (is_bobs, path, sample) in edits {
    edit tree = if is_bobs { now.bob } else { now.ann }
    model.change(edit tree, path.text, sample?.entry)
  }

  expect_decided_to_match_model(earlier, answers, now, layout, ask)
}

test "every sample meets every other under --decided, with each option and answer" with scenarios {
  set_time_limit(120s)
  trees = every_pair_of_samples()
  answers: List<Answer?> = [each(Answer.all), none]
  layout = each(Layout.one_disk, Layout.two_disks)
  order = if each(false, true) { answers.reversed() } else { answers }
  expect_decided_to_match_model(
    trees,
    order,
    trees,
    layout,
    each(model.Ask.nothing, model.Ask.extended),
  )
}

test "either side of every listed clash becomes each sample, or goes" with scenarios {
  set_time_limit(120s)
  earlier = every_pair_of_samples()
  var now = copy earlier
  edit tree = if each(false, true) { now.bob } else { now.ann }
  sample = SampleEntry.all.get(each(0..=SampleEntry.all.size))
  for path in tree.keys() {
    if path != "d" { model.change(edit tree, path, sample?.entry) }
  }

  answers = Answer.all.map(answer => some(answer))
  expect_decided_to_match_model(earlier, answers, now, :one_disk, :nothing)
}

test "--decided can be given again after a kill, a power loss or a failing disk" with scenarios {
  set_time_limit(120s)
  decided = each(Decided.all)
  with_decision(decided.before, decided.word, () => {
    layout = each(Layout.one_disk, Layout.two_disks)
    arrange(layout)
    before = entries()
    _ = simulate(() => run_command(decided_command))
    expect_nothing_lost(before)

    // After a swap, each side has the other's contents, so the decision has to be written again.
    is_swapped = decided is :source_longer
      and read_file("ann/d/e/x") == "12"
      and entries().any(entry => entry.starts_with("bob/") and entry.ends_with("x=1"))
    if is_swapped {
      expect run_command(decided_command).stdout.starts_with("refused")
      decide(decided.word)
    }

    // The list goes with its last clash, even if the disk failed to remove an emptied folder.
    if read_file("list") is none {
      expect run_command(merge_command) == CommandResult { stdout: "Nothing to do.\n" }
    } else {
      expect run_command(decided_command).exit_code == 0
    }

    expect read_file("list") is none
    expect decided.after.all(entry => entries().has(entry))

    // A power cut after a failed sync can bring back the source's name, and so leave an extra copy.
    if layout is :one_disk {
      expect entries().filter(entry => entry != "ann/x (from bob 2)=2") == decided.after
    }
  })
}

test "whichever call fails, a decision leaves the list only if it was carried out" with scenarios {
  run_as_written()
  set_time_limit(120s)
  with_decision(["ann/d/x=1", "bob/d/x=2"], "rename-source", () => {
    list = read_list()
    code = run_with_failing_call(decided_command, 200).exit_code
    power_loss()
    expect code is 0 | 2 | 3
    if code == 0 { expect entries() == ["ann/d/x (from bob)=2", "ann/d/x=1"] }
    expect if read_file("list") is some(left) {
      left == list and code != 0
    } else {
      read_file("ann/d/x (from bob)") == "2"
    }
  })
}

test "--decided and another run at once act as if one ran after the other" with scenarios {
  with_decision(["ann/x=1", "bob/x=2"], "rename-source", () => {
    write_file("bob/y", "3")
    second = each(decided_command, apply_command, "{plan_command} --decided")
    check_concurrent(decided_command, second, busy: ["another run is using"])
  })
}

// Most of these may exist, come in or be invented.
table SampleName | text: Str {
  free           | "new"
  plain          | "a"
  dotted         | "a.txt"
  for_bob        | "a (from bob)"
  for_ann        | "a (from ann)"
  aside          | "pour-aside~a"
  git            | ".git"
}

test "generated trees with chosen names are poured as the model says" (
  clashing: List<(SamplePath, SampleEntry, SampleEntry)>,
  alone: List<(Bool, SamplePath, SampleEntry)>,
  renames_source: [Bool; 2],
  names: [SampleName?; 3],
  layout: Layout,
) with scenarios {
  var trees = model.Trees { bob: Tree(), ann: Tree() }
  for (path, incoming, existing) in clashing {
    model.add(edit trees.bob, path.text, incoming.entry)
    model.add(edit trees.ann, path.text, existing.entry)
  }

  for (is_bobs, path, sample) in alone {
    edit tree = if is_bobs { trees.bob } else { trees.ann }
    model.add(edit tree, path.text, sample.entry)
  }

  answers = renames_source.map(is_source => {
    some(if is_source { Answer.rename_source } else { Answer.rename_target })
  })

  texts = names.map(name => name.map(sample => Text(sample.text)))
  expect_decided_to_match_model(trees, answers, trees, layout, :nothing, texts)
}

test "every sample meets every other with a chosen name, and a few names are used twice"
    with scenarios {
  set_time_limit(120s)
  trees = every_pair_of_samples()
  answers: List<Answer?> = [each(Answer.rename_source, Answer.rename_target)]
  names = List.filled_by(50, number => some("new {number}"))
  expect_decided_to_match_model(trees, answers, trees, each(Layout.all), :nothing, names)
}

test "whatever can't be read in the target, the rest is synced before a copy is dropped"
    with scenarios {
  others = List.filled_by(each(0, 40), number => "ann/other {number}=")
  private = each("ann/a", "ann/d/a", "ann/d/e/z", "ann/d/p")
  files: List<Text> = ["ann/a=1", "ann/d/a=1", "ann/d/e/z=1", "ann/d/p/a=1", "bob/d/e/x=precious"]
  with_trees(files + others, () => {
    try_both_ways_to_sync()
    write_unsynced("ann/d/e/x", "precious")
    wait(5s)
    deny([private])
    expect run_command(plan_command).exit_code == 0
    expect run_command(merge_command).exit_code == 0

    power_loss()
    deny([])
    expect read_file("ann/d/e/x") == "precious" and read_file("bob/d/e/x") is none
  })
}

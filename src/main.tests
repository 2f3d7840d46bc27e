// These tests run the real main on a simulated machine.
import server/scenarios {
  CommandResult, check_concurrent, main_host, power_loss, read_file, remove_file, run_command, wait,
  write_file,
}
import ./model { Answer, Tree }
import ./scenarios/helpers/against_model { expect_decided_to_match_model, expect_to_match_model }
import ./scenarios/helpers/commands {
  advice, apply_command, decided_command, deciding_command, follow_list, merge_as_planned,
  merge_command, only_a_plan, plan_command,
}
import ./scenarios/helpers/lists {
  clash_lines, decide, list_afresh, list_line, list_line_as, one_and_two, read_list, with_decision,
}
import ./scenarios/helpers/machine {
  Layout, Writing, arrange, deny, empty_both_folders, entries, expect_nothing_lost,
  put_source_on_another_disk, set_mode, set_up, try_both_ways_to_sync, write_as, write_in_place,
  write_unsynced,
}
import ./scenarios/helpers/obstacles {
  Obstacle, close_all, each_foreseen, each_stuck, give_to_colleague, hold_open, hold_up, obstruct,
}
import ./scenarios/helpers/samples {
  Decided, Risky, SampleEntry, SamplePath, every_pair_of_samples, one_of_each, tree_of,
  two_projects,
}
import ./scenarios/helpers/sweeps {
  count_harms, expect_power_cuts_to_spare, meddle_in_turn, run_with_failing_call, run_with_meddling,
}

// Sets up the entries on a new machine, and then runs `scene`. Each command starts `main` there.
pub fn with_trees(wanted: [Text], scene: fn()) {
  scenarios.run(main, autostart: false, () => {
    set_up(wanted)
    scene()
  })
}

test "the list never replaces a file, or goes in either tree" with scenarios {
  with_trees(["ann/x/", "bob/x=1", "bob/y=2"], () => {
    write_file("list", "my decisions")
    expect run_command("merge bob ann {each("list", "ann/list", "bob/list")}").exit_code == 2
    expect entries() == ["ann/x/", "bob/x=1", "bob/y=2"] and read_file("list") == "my decisions"
  })
}

test "a list isn't written through a link" with scenarios {
  with_trees(["ann/x/", "bob/x=1", "bob/y=2"], () => {
    main_host().run_function(() => file_details.make_symlink("ann/new", "list"))
    expect run_command(merge_command).exit_code == 2
    expect entries() == ["ann/x/", "bob/x=1", "bob/y=2"]
  })
}

test "a list that can't be saved is a failure" with scenarios {
  with_trees(["ann/x/", "bob/x=1"], () => {
    main_host().edit_disk(disk => disk.free_bytes = 0)
    run = run_command(merge_command)
    expect run.exit_code == 3 and run.stderr.starts_with(`pour: couldn't save the list: "list"`)
  })
}

test "a save that comes at any point of the run isn't lost" with scenarios {
  with_trees(["ann/a=old", each("bob/a=old", "bob/a=older")], () => {
    path = each("ann/a", "bob/a")
    (_, saved) = run_with_meddling(merge_command, 110, () => write_file(path, "new"))
    if saved is not none { expect entries().any(entry => entry.ends_with("=new")) }
  })
}

test "a file that's open for writing stays where it is, and is reported as busy" with scenarios {
  (existing, incoming, open) =
    each(("one", "one", "bob/log"), ("one two", "one", "bob/log"), ("one", "one two", "ann/log"))
  with_trees(["ann/log={existing}", "bob/log={incoming}"], () => {
    arrange(each(Layout.all))
    writer = hold_open(open)
    run = run_command(each(merge_command, "{merge_command} --all-closed"))
    expect run.exit_code == 3 and run.stderr.contains("busy")
    expect entries() == ["ann/log={existing}", "bob/log={incoming}"]

    main_host().run_function(() => writer.add("!"))
    expect read_file(open) == "one!"
  })
}

// The writer has the file open only for a moment, so all that shows is its new size or time.
test "a write during the last comparison keeps the copy from being dropped" with scenarios {
  run_as_written()
  written = each("old and new", "new")
  with_trees([], () => {
    losses = count_harms(
      () => {
        set_up(["ann/a=old", "bob/a=old"])
        merge_command
      },
      () => write_in_place("bob/pour-aside~a", written),
      wrote => wrote and read_file("bob/a") != written,
    )

    // Nothing can show a write that comes between the last look and the removal.
    expect losses == 1
  })
}

test "two files that stop extending each other during a run don't trade places" with scenarios {
  run_as_written()
  (command, writing) = (each(merge_command, apply_command, decided_command), each(Writing.all))

  // Nothing can show a write that comes between the last look at that file and the swap.
  (path, written, traded, unseen) = each(
    ("ann/log", "one ann", ("one two", "one ann"), 1),
    ("ann/log", "ann", ("one two", "ann"), 1),
    ("bob/log", "bob two", ("bob two", "one"), 2),
  )

  with_trees([], () => {
    harms = count_harms(
      () => {
        set_up(["ann/log=one", "bob/log=one two"])
        if command != merge_command { list_afresh("keep-longer") }
        command
      },
      () => write_as(writing, path, written),
      _ => read_file("ann/log") == traded.0 and read_file("bob/log") == traded.1,
    )

    expect harms == unseen
  })
}

test "a file that arrives during the run isn't left behind in silence" with scenarios {
  with_trees(["bob/a=1"], () => {
    (run, was_early) = run_with_meddling(merge_command, 60, () => {
      write_file("bob/late", "2")
      read_file("bob/a") is not none
    })

    if was_early is some(true) {
      expect run.exit_code == if read_file("bob/late") is none { 0 } else { 3 }
    }
  })
}

test "folders that are missing or overlap are refused" with scenarios {
  with_trees(["bob/in/a=1", "bob/link -> in"], () => {
    folders = each("bob bob", "bob bob/in", "bob/in bob", "bob/link bob", "bob x", "bob/in/a ann")
    expect run_command("merge {folders} list").exit_code == 2
    expect entries() == ["bob/in/a=1", "bob/link -> in"]
  })
}

test "two runs at once act as if one ran after the other" with scenarios {
  with_trees(["ann/a=1", "bob/b=2"], () => {
    second = each(merge_command, "merge ann bob list")
    check_concurrent(merge_command, second, busy: ["another run is using"])
  })
}

test "each decision is carried out, and then the list and the emptied folders go" with scenarios {
  decided = each(Decided.all)
  with_decision(decided.before, decided.word, () => {
    arrange(each(Layout.all))
    expect run_command(deciding_command()).exit_code == 0
    expect entries() == decided.after and read_file("list") is none

    // A power cut can't undo what has left the list, or make the source look unfinished.
    power_loss()
    expect entries() == decided.after
  })
}

test "a decision is refused if either side has changed" with scenarios {
  with_decision(["ann/d/x/a=1", "bob/d/x=2"], each("rename-source", "rename-target"), () => {
    (side, path) = each(("source", "bob/d/x"), ("target", "ann/d/x/a"), ("target", "ann/d/x/new"))
    if each(true, false) and read_file(path) is not none {
      remove_file(path)
    } else {
      write_file(path, "3")
    }

    (before, list) = (entries(), read_file("list"))
    stdout = "refused    \"d/x\": the {side}'s has changed since it was listed\nTotal: 1 refused.\n"
    expect run_command(apply_command) == CommandResult { exit_code: 1, stdout }
    expect entries() == before and read_file("list") == list
  })
}

test "a decision is refused if the folders are given the other way round" with scenarios {
  with_decision(["ann/x=1", "bob/x=2"], "rename-source", () => {
    expect run_command("apply ann bob list").exit_code == 1
    expect entries() == ["ann/x=1", "bob/x=2"]
  })
}

test "a decision is refused if its folder has become a link" with scenarios {
  with_decision(["ann/d/x=1", "bob/d/x=2"], "rename-source", () => {
    main_host().run_function(() => io.rename("ann/d", "ann/moved"))
    set_up(["ann/d -> moved"])
    expect run_command(apply_command).stdout.contains("its folder has gone")
    expect entries() == ["ann/d -> moved", "ann/moved/x=1", "bob/d/x=2"]
  })
}

table Rewritten  | listed: Str | now: Str {
  same_size      | "x=1"       | "x=2"
  grown          | "x=1"       | "x=12"
  link_text      | "x -> a"    | "x -> b"
  file_to_link   | "x=a"       | "x -> a"
  file_to_folder | "x="        | "x/"
  deep_file      | "x/a/b=1"   | "x/a/b=2"
  inner_name     | "x/a=1"     | "x/b=1"
  inner_link     | "x/a -> b"  | "x/a -> c"
  inner_folder   | "x/"        | "x/a/"
}

test "every choice is refused after any change of kind or contents, on either side" with scenarios {
  (changed, other, side) = each(("bob", "ann", "source"), ("ann", "bob", "target"))
  rewritten = each(Rewritten.all)
  word = each("rename-source", "rename-target", "keep-longer")
  with_decision(["{changed}/{rewritten.listed}", "{other}/x=123"], word, () => {
    main_host().run_function(() => io.Folder.open_to_edit(".").remove_tree("{changed}/x"))
    set_up(["{changed}/{rewritten.now}"])

    (before, list) = (entries(), read_file("list"))
    stdout = "refused    \"x\": the {side}'s has changed since it was listed\nTotal: 1 refused.\n"
    expect run_command(apply_command) == CommandResult { exit_code: 1, stdout }
    expect entries() == before and read_file("list") == list
  })
}

// Counts the points of a run at which a write to `changed` comes too late to refuse the decision.
fn count_late_points(
  command: Str,
  files: [Text],
  word: Str,
  changed: Str,
  writing: Writing,
) -> Int {
  count_harms(
    () => {
      empty_both_folders()
      set_up(files)
      list_afresh(word)
      command
    },
    () => write_as(writing, changed, "3"),
    _ => read_file("list") is none,
  )
}

// `changed` is written to during the run, and `slow` is read after it.
table Overtaken | changed: Str | slow: Str | others: List<Text> {
  source_file   | "bob/x"      | "ann/x"   | []
  by_a_folder   | "bob/x"      | "ann/x/z" | []
  in_the_source | "bob/x/a/b"  | "bob/x/z" | ["ann/x=2"]
  in_the_target | "ann/x/a/b"  | "ann/x/z" | ["bob/x=2"]
}

test "a longer read gives a change no more time to slip past a decision" with scenarios {
  run_as_written()
  set_time_limit(120s)
  (case, writing) = (each(Overtaken.all), each(Writing.all))
  (command, word) = each(
    (apply_command, "rename-source"),
    (apply_command, "rename-target"),
    (decided_command, "rename-source"),
  )

  with_trees([], () => {
    late_points = [1, 200_000].map(size => {
      files: List<Text> = ["{case.changed}=2", "{case.slow}={"1".repeat(size)}"]
      count_late_points(command, files + case.others, word, case.changed, writing)
    })

    expect late_points[1] == late_points[0]
  })
}

fn without_dates(list: Str) -> Text {
  parts = list.split_text(" UTC").list()
  parts[..parts.size - 1].map(part => part.cut_last(',').0).join("") + parts[parts.size - 1]
}

test "a file that's rewritten while it's listed never gets a fingerprint of both versions"
    with scenarios {
  run_as_written()
  (earlier, later) = ("1".repeat(200_000), "2".repeat(200_000))
  with_trees(["ann/x/"], () => {
    lists = [earlier, later].map(contents => {
      write_file("bob/x", contents)
      list_afresh("later")
      without_dates(read_list())
    })

    harms = count_harms(
      () => {
        write_file("bob/x", earlier)
        if read_file("list") is not none { remove_file("list") }
        merge_command
      },
      () => write_as(:in_place, "bob/x", later),
      _ => read_file("list") is some(list) and not lists.has(without_dates(list)),
    )

    expect harms == 0
  })
}

test "a new time or mode doesn't void a decision" with scenarios {
  with_decision(["ann/x/a=1", "bob/x=2"], "rename-source", () => {
    wait(1m)
    set_up(["ann/x/a=1", "bob/x=2"])
    main_host().run_function(() => file_details.chmod("bob/x", 0o400))
    expect run_command(apply_command).exit_code == 0
    expect entries() == ["ann/x (from bob)=2", "ann/x/a=1"]
  })
}

test "keep-longer is refused for two of different kinds, or two links" with scenarios {
  (one, other) = each(
    ("x=", "x/"),
    ("x=1", "x/a=12"),
    ("x=a", "x -> ab"),
    ("x -> a", "x/a=1"),
    ("x -> a", "x -> ab"),
  )
  (first, second) = each(("ann", "bob"), ("bob", "ann"))
  with_decision(["{first}/{one}", "{second}/{other}"], "keep-longer", () => {
    (before, list) = (entries(), read_file("list"))
    stdout = """
      refused    "x": neither continues the other, so both have to be kept
      Total: 1 refused.

      """
    expect run_command(apply_command) == CommandResult { exit_code: 1, stdout }
    expect entries() == before and read_file("list") == list
  })
}

test "a list that's saved again during the run keeps what was added to it" with scenarios {
  with_decision(["ann/x=1", "bob/x=2", "ann/y=1", "bob/y=2"], "rename-source", () => {
    // The run starts with a list that it would either remove, or write again without x.
    saved = read_list().replace(`rename-source  "y"`, `later "y"`) + "# ask Bob\n"
    if each(false, true) { write_file("list", saved.replace("# ask Bob\n", "")) }

    (run, was_early) = run_with_meddling(apply_command, 250, () => {
      write_file("list", saved)
      read_file("bob/x") is not none
    })

    if was_early is some(true) {
      // Either the run read the saved list, and left y for later, or it couldn't update the list.
      expect read_list().ends_with("# ask Bob\n")
      expect run.exit_code == if read_list() == saved { 3 } else { 1 }
    }
  })
}

test "what's refused or put off stays in the list, and the rest is applied" with scenarios {
  with_decision(
    ["ann/a=1", "bob/a=2", "ann/b=1", "bob/b=12", "ann/c/", "bob/c=1"],
    "keep-longer",
    () => {
      list = read_list().replace(`keep-longer  "c"`, `later "c"`) + "# ask Bob\n"
      write_file("list", list)
      stdout = """
        refused    "a": neither continues the other, so both have to be kept
        applied    "b": kept the source's
        unsettled  "c"
        Total: 1 applied, 1 refused, 1 unsettled.

        """
      expect run_command(apply_command) == CommandResult { exit_code: 1, stdout }
      expect entries() == ["ann/a=1", "ann/b=12", "ann/c/", "bob/a=2", "bob/c=1"]
      expect read_list().lines() == list.lines().filter(line => not line.contains(`"b"`))
    },
  )
}

test "apply doesn't say that it's finished if a file has arrived since the merge" with scenarios {
  with_decision(["ann/x=1", "bob/x=2"], "rename-source", () => {
    write_file("bob/late", "3")
    run = run_command(apply_command)
    expect entries() == ["ann/x (from bob)=2", "ann/x=1", "bob/late=3"]
    expect run.exit_code == 3 and run.stderr.starts_with("pour: couldn't finish")
    expect run_command(merge_command).exit_code == 0
  })
}

test "a decision counts as applied even if its emptied folder can't be removed" with scenarios {
  with_decision(["ann/d/x=1", "bob/d/x=2"], "rename-source", () => {
    main_host().run_function(() => file_details.chmod("bob", 0o555))
    stdout = """
      applied    "d/x": kept both, and the source's is now "x (from bob)"
      Total: 1 applied, 1 failed.

      """
    stderr = "pour: couldn't remove an emptied folder: \"bob/d\": access is denied\n"
    expect run_command(apply_command) == CommandResult { exit_code: 3, stdout, stderr }
    expect entries() == ["ann/d/x (from bob)=2", "ann/d/x=1", "bob/d/"]
    expect read_file("list") is none
  })
}

test "a list with a mistake in it isn't applied at all" with scenarios {
  with_decision(["ann/x=1", "bob/x=2"], "rename-source", () => {
    write_file("list", read_list() + "later x\n")
    stderr = "pour: line 18 of the list: expected a path below the two folders, in double quotes\n"
    expect run_command(apply_command) == CommandResult { exit_code: 2, stderr }
    expect entries() == ["ann/x=1", "bob/x=2"]
  })
}

test "a source on another disk is poured in the same way" with scenarios {
  with_trees(one_of_each + ["bob/art/x/y=3", "bob/art/link -> x", "bob/art/empty/"], () => {
    if each(false, true) { put_source_on_another_disk() }
    expect run_command(merge_command).exit_code == 1
    decide("rename-target")
    expect run_command(apply_command).exit_code == 0
    expect entries() == [
      "ann/art/empty/",
      "ann/art/link -> x",
      "ann/art/x/y=3",
      "ann/differs (from bob).txt=coffee",
      "ann/differs.txt=tea",
      "ann/grew=one two",
      "ann/kind (from ann)/inside=x",
      "ann/kind=y",
      "ann/same=hello",
      "ann/shrank=one two",
    ]
  })
}

test "a target with no modes takes a copy from another disk" with scenarios {
  with_trees(["bob/art/x=1"], () => {
    put_source_on_another_disk()
    main_host().edit_disk(disk => disk.fixed_mode = 0o755)
    expect run_command(merge_command).exit_code == 0
    expect entries() == ["ann/art/x=1"]
  })
}

test "a link stays, with the reason, if the target's disk can't hold one" with scenarios {
  with_trees(["bob/link -> x"], () => {
    put_source_on_another_disk()
    main_host().edit_disk(disk => disk.supports_links = false)
    run = run_command(merge_command)
    expect run.exit_code == 3 and run.stderr.contains(`"ann/link": the disk or system doesn't`)
    expect entries() == ["bob/link -> x"]
  })
}

test "a decision that's only partly carried out fails, and stays in the list" with scenarios {
  with_decision(["ann/x=1", "bob/x/large=too much", "bob/x/small="], "rename-source", () => {
    list = read_list()
    put_source_on_another_disk()
    main_host().edit_disk(disk => disk.free_bytes = 2)
    (command, advised) = each((apply_command, ""), (decided_command, advice))
    run = run_command(command)
    expect (run.exit_code, run.stdout) == (3, "{advised}Total: 1 failed.\n")
    expect run.stderr.starts_with(`pour: couldn't settle "x"`)
    expect entries() == ["ann/x (from bob)/small=", "ann/x=1", "bob/x/large=too much"]
    expect read_list() == list
  })
}

test "if the longer file doesn't fit, the shorter keeps its name" with scenarios {
  with_trees(["ann/log=one", "bob/log=one two"], () => {
    put_source_on_another_disk()
    main_host().edit_disk(disk => disk.free_bytes = 2)
    expect run_command(merge_command).exit_code == 3
    expect entries() == ["ann/log=one", "bob/log=one two"]
  })
}

test "a busy file on another disk isn't copied" with scenarios {
  with_trees(["ann/log=one", each("bob/log=two", "bob/log=one two")], () => {
    put_source_on_another_disk()
    before = entries()
    if each(false, true) { main_host().edit_disk(disk => disk.free_bytes = 0) }
    writer = hold_open("bob/log")
    run = run_command(merge_command)
    expect entries() == before
    expect run.exit_code == 3 and run.stderr.contains("busy")
    main_host().run_function(() => writer.sync())
  })
}

test "a kill, a power loss or a failing disk loses nothing, and a second run finishes"
    with scenarios {
  set_time_limit(120s)
  with_trees(each(Risky.all).files, () => {
    arrange(each(Layout.all))
    before = entries()
    code = simulate(() => run_command(merge_command).exit_code)
    expect_nothing_lost(before)
    if code == 0 { expect entries().all(entry => entry.starts_with("ann/")) }

    expect run_command(merge_command).exit_code == 0
    power_loss()
    expect_nothing_lost(before)
    expect entries().all(entry => entry.starts_with("ann/"))
  })
}

test "a decision that's interrupted loses nothing" with scenarios {
  set_time_limit(120s)
  decided = each(Decided.all)
  with_decision(decided.before, decided.word, () => {
    arrange(each(Layout.one_disk, Layout.two_disks))
    before = entries()
    _ = simulate(() => run_command(apply_command))
    expect_nothing_lost(before)
  })
}

test "a duplicate isn't dropped for a file that hasn't reached the disk" with scenarios {
  with_trees(["bob/x=precious"], () => {
    try_both_ways_to_sync()
    main_host().run_function(() => io.save("ann/x", "precious", durable: false))
    _ = simulate(() => run_command(merge_command))
    power_loss()
    expect_nothing_lost(["x=precious"])
  })
}

test "a name that someone takes during the run is never written over" with scenarios {
  set_time_limit(120s)
  (files, name) = each(
    (Risky.divergent.files, "ann/x (from bob)"),
    (Risky.source_longer.files, "ann/x (from ann)"),
    (Risky.source_longer.files, "ann/x"),
    (Risky.branch.files, "ann/d/y"),
  )
  with_trees(files, () => {
    arrange(each(Layout.one_disk, Layout.two_disks))
    before = entries()
    (_, took) = run_with_meddling(merge_command, 200, () => {
      is_free = read_file(name) is none
      if is_free { write_file(name, "mine") }
      is_free
    })

    expect_nothing_lost(before)
    if took is some(true) { expect read_file(name) == "mine" }
  })
}

test "a folder that's swapped for a link during the run doesn't lead the run outside"
    with scenarios {
  set_time_limit(120s)
  outside: List<Text> = ["outside/x=1", "outside/y=2"]
  with_trees(outside + ["ann/d/x=12", "bob/d/x=1", "bob/d/y=3"], () => {
    arrange(each(Layout.one_disk, Layout.two_disks))
    top = each("ann", "bob")
    _ = run_with_meddling(merge_command, 200, () => main_host().run_function(() => {
      here = io.Folder.open_to_edit(".")
      if here.exists("{top}/d") {
        here.rename("{top}/d", "{top}/was d")
        file_details.make_symlink_below(here, "{top}/d", "../outside")
      }
    }))

    expect entries().filter(entry => entry.starts_with("outside/")) == outside
    expect_nothing_lost(["x=12", "y=3"])
  })
}

test "a merge that meets a failing call says so, unless it did everything" with scenarios {
  set_time_limit(120s)
  with_trees(each(Risky.all).files, () => {
    arrange(each(Layout.all))
    before = entries()
    code = run_with_failing_call(merge_command, 200).exit_code
    if code == 2 { expect entries() == before } else { expect code is 0 | 3 }
    power_loss()
    expect_nothing_lost(before)
    if code == 0 { expect entries().all(entry => entry.starts_with("ann/")) }
  })
}

test "a power cut after any change of a merge loses nothing" with scenarios {
  with_trees(each(Risky.all).files, () => {
    arrange(each(Layout.all))
    expect_power_cuts_to_spare(entries(), merge_command)
  })
}

test "a power cut after any change of a decision loses nothing" with scenarios {
  decided = each(Decided.all)
  with_decision(decided.before, decided.word, () => {
    arrange(each(Layout.all))
    expect_power_cuts_to_spare(entries(), deciding_command())
  })
}

// Returns the command that keeps the longer of two files, by itself or by a written decision.
fn command_to_keep_longer() -> Text {
  if each(true, false) { return merge_command }
  list_afresh("keep-longer")
  deciding_command()
}

test "a shorter file isn't dropped for a longer that hasn't reached the disk" with scenarios {
  (shorter, longer) = each(("ann/x", "bob/x"), ("bob/x", "ann/x"))
  with_trees(["{shorter}=one", "{longer}=one two"], () => {
    arrange(each(Layout.all))
    try_both_ways_to_sync()
    command = command_to_keep_longer()

    // The longer is made anew, so that there's no older version for a power cut to bring back.
    main_host().run_function(() => io.Folder.open_to_edit(".").remove(longer))
    write_unsynced(longer, "one two")
    wait(each(0s, 5s))
    expect_power_cuts_to_spare(["{shorter}=one"], command)
  })
}

test "a duplicate isn't dropped for an unsynced file on a disk below the target" with scenarios {
  // With this many files, only the target's own disk is synced at the start.
  others = List.filled_by(40, number => "ann/{number}=")
  with_trees(others + ["ann/d/", "bob/d/x=precious"], () => {
    main_host().edit_disk(disk => disk.mount("ann/d"))
    write_unsynced("ann/d/x", "precious")
    wait(5s)
    expect run_command(merge_command).exit_code == 0
    power_loss()
    expect read_file("ann/d/x") == "precious"
  })
}

test "a duplicate isn't dropped for an unsynced file that arrived during the run" with scenarios {
  with_trees(["bob/x=precious"], () => {
    _ = run_with_meddling(merge_command, 50, () => if read_file("ann/x") is none {
      write_unsynced("ann/x", "precious")

      // A copy that `cp -p` makes has the original's time.
      long_ago = system.FileTime.from_seconds(0)
      main_host().run_function(() => {
        file_details.set_metadata(io.Folder.open_to_edit("ann"), "x", modified: long_ago)
      })
    })

    power_loss()
    expect_nothing_lost(["x=precious"])
  })
}

// FAT keeps times in steps of 2 s, so a file that's written during a run can look older than it.
test "a file that looks a moment older than the run is synced all the same" with scenarios {
  with_trees([], () => {
    write_unsynced("ann/x", "precious")
    wait(1900ms)
    main_host().run_function(() => {
      (source, target) = (io.Folder.open_to_edit("bob"), io.Folder.open_to_edit("ann"))
      start = Start { time: Clock.now(), target_disk: file_details.metadata_of(target).device }
      changes.sync_if_missed(Pair(source, target, start, Labels.of_paths("/bob", "/ann")), "x")
    })

    power_loss()
    expect read_file("ann/x") == "precious"
  })
}

test "what's poured into a target that has just been made survives a power cut" with scenarios {
  with_trees(["bob/x=1"], () => {
    arrange(each(Layout.all))
    try_both_ways_to_sync()
    main_host().run_function(() => io.make_folders("new", durable: false))
    expect run_command("merge bob {each("new", "new/", "new/.")} list").exit_code == 0
    power_loss()
    expect read_file("new/x") == "1"
  })
}

test "the new folders on the way to a target survive a power cut, however it's named"
    with scenarios {
  with_trees(["bob/x=1"], () => {
    arrange(each(Layout.all))
    main_host().run_function(() => {
      file_details.make_symlink("new/inner", "shortcut")
      io.make_folders("new/inner/below", durable: false)
    })

    target = each("new/inner", "new/inner/.", "new/inner/below/..", "shortcut")
    expect run_command("merge bob {target} list").exit_code == 0
    power_loss()
    expect read_file("new/inner/x") == "1"
  })
}

test "generated trees are poured as the model says" (
  incoming: List<(SamplePath, SampleEntry)>,
  existing: List<(SamplePath, SampleEntry)>,
  layout: Layout,
  ask: model.Ask,
  answer: Answer,
) with scenarios {
  trees = model.Trees { bob: tree_of(incoming), ann: tree_of(existing) }
  expect_to_match_model(trees, layout, ask, answer)
}

test "every sample meets every other, under each option and answer" with scenarios {
  set_time_limit(120s)
  var trees = model.Trees { bob: Tree(), ann: Tree() }
  for one in SampleEntry.all {
    model.add(edit trees.bob, "only bob/{one.name}", one.entry)
    model.add(edit trees.bob, "both/{one.name}/alone", one.entry)
    for other in SampleEntry.all {
      path = "both/{one.name}/on {other.name}.txt"
      model.add(edit trees.bob, path, one.entry)
      model.add(edit trees.ann, path, other.entry)
    }
  }

  expect_to_match_model(trees, each(Layout.all), each(model.Ask.all), each(Answer.all))
}

fn files_in(top: Str) -> List<Text> {
  files = entries().filter(entry => entry.starts_with("{top}/") and entry.has('='))
  files.map(file => Text(file.cut('=').0))
}

test "a merge that's held up and run again ends as if nothing had held it up" with scenarios {
  set_time_limit(120s)
  trees = every_pair_of_samples()
  command = "{merge_command} --ask nothing"
  before = trees.written_out()
  with_trees(before, () => {
    arrange(each(Layout.all))
    folders: List<Text> = ["bob/d"]
    (obstacle, paths) = each(
      (Obstacle.busy_file, files_in("bob")),
      (Obstacle.colleagues_file, files_in("ann")),
      (Obstacle.colleagues_file, files_in("bob")),
      (Obstacle.read_only_folder, folders),
    )

    var writers = hold_up(obstacle, paths)
    run = run_command(command)
    needs_option = obstacle is :colleagues_file
    expect run.exit_code == 3
    expect run.stderr.count("--all-closed") == if needs_option { 1 } else { 0 }

    close_all(edit writers)
    set_mode("bob/d", 0o755)
    expect run_command(if needs_option { "{command} --all-closed" } else { command }).exit_code == 0
    expect entries() == trees.poured(:nothing, :later).written_out()
  })
}

test "a duplicate that may have a writer stays, until --all-closed is given" with scenarios {
  with_trees(["ann/log=one", "bob/log=one", "bob/new=2"], () => {
    give_to_colleague(["bob/log", "bob/new"])
    run = run_command(merge_command)
    expect entries() == ["ann/log=one", "ann/new=2", "bob/log=one"]
    expect run.exit_code == 3 and run.stderr.count("--all-closed") == 1

    stdout = "identical  \"log\": kept the target's\nTotal: 1 identical.\n"
    expect run_command("{merge_command} --all-closed") == CommandResult { stdout }
    expect entries() == ["ann/log=one", "ann/new=2"]
  })
}

test "a decision to drop a file that may have a writer waits for --all-closed" with scenarios {
  with_decision(["ann/log=one", "bob/log=onetwo"], "keep-longer", () => {
    arrange(each(Layout.all))
    give_to_colleague(["ann/log"])
    (list, command) = (read_list(), deciding_command())
    run = run_command(command)
    expect entries() == ["ann/log=one", "bob/log=onetwo"] and read_list() == list
    expect run.exit_code == 3 and run.stderr.count("--all-closed") == 1

    expect run_command("{command} --all-closed").exit_code == 0
    expect entries() == ["ann/log=onetwo"] and read_file("list") is none
  })
}

test "whatever a colleague has open, what they write after the run is kept" with scenarios {
  run_as_written()
  before = every_pair_of_samples().written_out()
  with_trees(before, () => {
    arrange(each(Layout.all))
    paths = files_in(each("ann", "bob"))
    writers = paths.map(path => hold_open(path))
    give_to_colleague(paths)
    if each(false, true) {
      _ = run_command("{merge_command} --ask extended")
      decide(each("rename-source", "rename-target", "keep-longer"))
      _ = run_command(deciding_command())
    } else {
      _ = run_command("{merge_command} --ask nothing")
    }

    main_host().run_function(() => for writer in writers { writer.add("!") })
    expect entries().count(entry => entry.ends_with("!")) == paths.size
  })
}

test "--all-closed is suggested even if a branch first fails for another reason" with scenarios {
  with_trees(["bob/d/a=1", "bob/d/b=2", "bob/d/c=3", "bob/d/link -> a"], () => {
    put_source_on_another_disk()
    give_to_colleague(["bob/d/b", "bob/d/link"])
    writer = hold_open("bob/d/a")
    run = run_command(merge_command)
    expect entries() == ["ann/d/c=3", "ann/d/link -> a", "bob/d/a=1", "bob/d/b=2"]
    expect run.exit_code == 3 and run.stderr.contains("busy")
    expect run.stderr.count("--all-closed") == 1
    main_host().run_function(() => writer.sync())
  })
}

const folder_on_file: List<Text> = ["ann/art=1", "bob/art/a=2", "bob/art/b=3"]

test "a renamed folder with a busy file waits, and then crosses disks whole" with scenarios {
  with_trees(folder_on_file, () => {
    put_source_on_another_disk()
    var writers: List<io.File> = [hold_open("bob/art/b")]
    run = run_command("{merge_command} --ask nothing")
    expect entries() == folder_on_file
    expect run.exit_code == 3 and run.stderr.contains(`"bob/art/b"`)

    close_all(edit writers)
    expect run_command("{merge_command} --ask nothing").exit_code == 0
    expect entries() == ["ann/art (from bob)/a=2", "ann/art (from bob)/b=3", "ann/art=1"]
  })
}

test "a decision about a folder with a busy file is still good once that's closed" with scenarios {
  with_decision(folder_on_file, "rename-target", () => {
    put_source_on_another_disk()
    list = read_list()
    var writers: List<io.File> = [hold_open("bob/art/b")]
    expect run_command(apply_command).exit_code == 3
    expect entries() == folder_on_file and read_list() == list

    close_all(edit writers)
    expect run_command(apply_command).exit_code == 0
    expect entries() == ["ann/art (from ann)=1", "ann/art/a=2", "ann/art/b=3"]
  })
}

// Returns the command that keeps both sides of a clash, by itself or by either written decision.
fn command_to_keep_both() -> Text {
  if each(true, false) { return "{merge_command} --ask nothing" }
  list_afresh(each("rename-source", "rename-target"))
  deciding_command()
}

test "whatever can't go, and wherever it is, a clashing folder stays whole" with scenarios {
  run_as_written()
  files: List<Text> = ["bob/x/b=2", "bob/x/d/e/f=3", "bob/x/empty/", "bob/x/link -> b"]
  with_trees(files + [each("ann/x=1", "ann/x -> y")], () => {
    put_source_on_another_disk()
    (obstacle, path) = (each_stuck(), each("bob/x/a", "bob/x/d/e/z", "bob/x/z"))
    var writers = obstruct(obstacle, path)
    command = command_to_keep_both()
    (before, list) = (entries(), read_file("list"))
    target_before = main_host().run_function(() => io.stat("ann"))
    wait(1s)

    run = run_command(command)
    expect entries() == before and read_file("list") == list
    expect run.exit_code == 3 and run.stderr.contains("\"{path}\"")
    expect run.stderr.contains("--all-closed") == (obstacle is :colleagues_file)

    // The target's side hasn't been renamed even for a moment, in which a kill would void the list.
    expect main_host().run_function(() => io.stat("ann")) == target_before

    close_all(edit writers)
    expect run_command("{command} --all-closed").exit_code == if obstacle is :pipe { 3 } else { 0 }
  })
}

test "whichever call fails as a clashing folder crosses disks, the user is told what moved where"
    with scenarios {
  run_as_written()
  set_time_limit(120s)
  with_trees(["ann/x=1", "bob/x/a=2", "bob/x/b=3"], () => {
    put_source_on_another_disk()
    run = run_with_failing_call(command_to_keep_both(), 350)
    said = run.stdout + run.stderr
    for name in ["x (from bob)", "x (from ann)"] {
      if entries().any(entry => entry.starts_with("ann/{name}")) {
        expect said.contains("is now \"{name}\"") or said.contains("is in \"ann/{name}\"")
      }
    }

    is_under_own_name = entries().any(entry => entry.starts_with("ann/x/"))
    if not said.contains("kept both") { expect said.contains(`is in "ann/x"`) == is_under_own_name }
  })
}

test "apply refuses a list that's given through a link" with scenarios {
  with_decision(["ann/x=1", "bob/x=2"], "rename-source", () => {
    main_host().run_function(() => file_details.make_symlink("list", "shortcut"))
    list = read_list()
    expect run_command("apply bob ann shortcut").exit_code == 2
    expect entries() == ["ann/x=1", "bob/x=2"] and read_list() == list
    expect run_command(apply_command).exit_code == 0
  })
}

test "a plan shows what a merge would do" with scenarios {
  with_trees(two_projects, () => {
    before = entries()
    stdout = """
      unsettled  "art": a file in the source, a folder in the target
      moved      "docs"
      extended   "log": kept the source's
      moved      "notes (from bob).txt"
      divergent  "notes.txt": kept both, and the source's is now "notes (from bob 2).txt"
      identical  "same": kept the target's
      Write your decisions in "list", and then run `pour merge --decided`.
      Total: 2 moved, 1 identical, 1 extended, 1 divergent, 1 unsettled.

      """
    expect run_command(plan_command) == CommandResult { exit_code: 1, stdout: stdout + only_a_plan }
    expect entries() == before
  })
}

test "a plan refuses to start where a merge would" with scenarios {
  with_trees(["bob/in/a=1", "outside/taken=mine"], () => {
    operands = each(
      "bob bob list",
      "bob bob/in list",
      "bob x list",
      "bob ann ann/list",
      "bob ann bob/list",
      "bob ann outside/taken",
    )
    planned = run_command("plan {operands}")
    expect planned.exit_code == 2 and planned == run_command("merge {operands}")
    expect entries() == ["bob/in/a=1", "outside/taken=mine"]
  })
}

test "a plan and a merge at once act as if one ran after the other" with scenarios {
  with_trees(["ann/a=1", "bob/a=1", "bob/b=2"], () => {
    check_concurrent(plan_command, merge_command, busy: ["another run is using"])
  })
}

test "a plan that's killed, or meets a failing disk, changes nothing" with scenarios {
  set_time_limit(120s)
  with_trees(one_of_each + ["bob/new=1", "ann/x=1", "bob/pour-aside~x=1"], () => {
    arrange(each(Layout.one_disk, Layout.two_disks))
    before = entries()
    _ = simulate(() => run_command(plan_command))
    expect entries() == before
  })
}

// Where an obstacle is. If it's a file, it holds "stuck".
table Spot        | path: Str        | others: List<Text> {
  alone           | "bob/x"          | []
  identical       | "bob/x"          | ["ann/x=stuck"]
  shorter         | "bob/x"          | ["ann/x=stuck fast"]
  longer          | "bob/x"          | ["ann/x=s"]
  divergent       | "bob/x"          | ["ann/x=free"]
  target_same     | "ann/x"          | ["bob/x=stuck"]
  target_shorter  | "ann/x"          | ["bob/x=stuck fast"]
  target_folder   | "ann/x/m"        | ["ann/x/", "bob/x=1"]
  in_a_branch     | "bob/x/m"        | ["bob/x/a=1", "bob/x/z=2"]
  all_of_a_clash  | "bob/x/d/m"      | ["bob/x/d/", "ann/x=1"]
  part_of_a_clash | "bob/x/d/m"      | ["bob/x/d/z/", "ann/x=1"]
  all_of_a_git    | "bob/x/p/.git/m" | ["bob/x/a=1", "bob/x/p/.git/"]
  part_of_a_git   | "bob/x/p/.git/m" | ["bob/x/p/.git/z -> m"]
  collapsing_git  | "bob/.git/m"     | ["bob/.git/", "ann/.git/m=stuck"]
}

test "a plan reports each failure that can be seen, wherever it is" with scenarios {
  run_as_written()
  set_time_limit(120s)
  spot = each(Spot.all)
  with_trees(spot.others, () => {
    arrange(each(Layout.one_disk, Layout.network_share, Layout.two_disks))
    var writers = obstruct(each_foreseen(), spot.path)
    _ = merge_as_planned("--ask {each("nothing", "kind")} {each("", "--all-closed")}")
    close_all(edit writers)
  })
}

test "a line that says later holds, whatever --ask says" with scenarios {
  with_trees(two_projects, () => {
    planned = run_command(plan_command)
    list = read_list()
    stdout = planned.stdout.replace("merge --decided", "apply").replace(only_a_plan, "")
    expect merge_as_planned("--decided --ask nothing") == CommandResult { exit_code: 1, stdout }
    expect read_list() == list and entries().has("bob/art=sketch\n")
  })
}

test "--decided carries out each decision as it reaches that path" with scenarios {
  files: List<Text> = ["ann/log=a", "bob/log=ab", "ann/n.txt=tea", "bob/n.txt=coffee"]
  with_trees(files + ["ann/p/.git/HEAD=a", "bob/p/.git/HEAD=b", "bob/p/readme=r"], () => {
    arrange(each(Layout.all))
    list = """
      # Agreed on Monday
      keep-longer  "log"  (extended, and the source's is longer)  e46c8b0110c518916d7bc34bf29390cf:98c64c8ae66ca1f50af31d7dec04a7f3
      rename-target  "p/.git"  (two repositories)  13340df05e7837cc0b005b27cc0fc5d3:7e5ec67e0bb7505010b84288e52d3d15
      rename-target  "n.txt"  (divergent)  d3542b25fcf5569cca4d9c0b322c4cc3:34eb8fd4714e1a139b026aff066a11b8

      """
    write_file("list", list)
    stdout = """
      applied    "log": kept the source's
      applied    "n.txt": kept both, and the target's is now "n (from ann).txt"
      applied    "p/.git": kept both, and the target's is now ".git (from ann)"
      moved      "p/readme"
      Total: 1 moved, 3 applied.

      """
    expect merge_as_planned("--decided") == CommandResult { stdout }

    power_loss()
    expect read_file("list") is none
    expect entries() == [
      "ann/log=ab",
      "ann/n (from ann).txt=tea",
      "ann/n.txt=coffee",
      "ann/p/.git (from ann)/HEAD=a",
      "ann/p/.git/HEAD=b",
      "ann/p/readme=r",
    ]
  })
}

test "--decided refuses to start on a list that apply would refuse" with scenarios {
  with_trees(["ann/a=a", "bob/b=b", "outside/good=", "outside/link -> good"], () => {
    write_file("outside/mistake", list_line("later", "a") + "later b\n")
    write_file("outside/twice", list_line("later", "a").repeat(2))
    before = entries()
    list = each("list", "outside", "outside/link", "outside/mistake", "outside/twice", "ann/a")
    run = run_command("{each("merge", "plan")} bob ann {list} --decided")
    expect (run.exit_code, run.stdout) == (2, "") and run == run_command("apply bob ann {list}")
    expect entries() == before
    if list == "list" { expect run.stderr.contains(`"list"`) }
  })
}

test "--decided lists afresh what has changed or is put off, and adds what's new" with scenarios {
  files: List<Text> = ["bob/a=1", "ann/a=2 more", "bob/b=1", "ann/b=2", "bob/c=12", "ann/c=1"]
  with_trees(files + ["bob/d=f", "ann/d/x=x", "bob/e=1", "ann/e=2"], () => {
    expect run_command("{plan_command} --ask extended").exit_code == 1
    [a, _, c, d, _] = read_list().replace(decisions.header(), "").lines() else panic("five clashes")
    b = list_line("keep-longer", "b")
    write_file("list", "{list_line("rename-target", "a")}# mine\n{b}{list_line("later", "c")}\n#")
    stdout = """
      refused    "a": the target's has changed since it was listed
      refused    "b": neither continues the other, so both have to be kept
      unsettled  "c": extended, and the source's is longer
      unsettled  "d": a file in the source, a folder in the target
      divergent  "e": kept both, and the source's is now "e (from bob)"
      {advice}Total: 1 divergent, 2 refused, 2 unsettled.

      """
    expect merge_as_planned("--decided") == CommandResult { exit_code: 1, stdout }
    expect read_list() == "{a}\n# mine\n{b}{c}\n\n#\n{d}\n"
  })
}

test "a line whose path no longer clashes is obsolete" with scenarios {
  with_trees(["bob/d/a=1", "bob/same=2", "ann/same=2", "ann/z=2", "ann/z (from bob)=1"], () => {
    word = "rename-source"
    write_file("list", list_line(word, "z") + list_line("later", "same") + list_line(word, "d/a"))
    stdout = """
      moved      "d"
      identical  "same": kept the target's
      obsolete   "z"
      obsolete   "same"
      obsolete   "d/a"
      Total: 1 moved, 1 identical, 3 obsolete.

      """
    expect merge_as_planned("--decided") == CommandResult { stdout }
    expect read_file("list") is none
  })
}

test "a list that has only comments is removed" with scenarios {
  with_trees([], () => {
    write_file("list", each("", "# mine\n"))
    expect merge_as_planned("--decided") == CommandResult { stdout: "Nothing to do.\n" }
    expect read_file("list") is none
  })
}

test "generated trees that change after a plan are poured as the model says" (
  incoming: List<(SamplePath, SampleEntry)>,
  existing: List<(SamplePath, SampleEntry)>,
  answers: [Answer?; 3],
  edits: List<(Bool, SamplePath, SampleEntry?)>,
  layout: Layout,
  ask: model.Ask,
) with scenarios {
  earlier = model.Trees { bob: tree_of(incoming), ann: tree_of(existing) }
  var now = copy earlier
  for (is_bobs, path, sample) in edits {
    edit tree = if is_bobs { now.bob } else { now.ann }
    model.change(edit tree, path.text, sample?.entry)
  }

  expect_decided_to_match_model(earlier, answers, now, layout, ask)
}

test "every sample meets every other under --decided, with each option and answer" with scenarios {
  set_time_limit(120s)
  trees = every_pair_of_samples()
  answers: List<Answer?> = [each(Answer.all), none]
  layout = each(Layout.one_disk, Layout.two_disks)
  order = if each(false, true) { answers.reversed() } else { answers }
  expect_decided_to_match_model(
    trees,
    order,
    trees,
    layout,
    each(model.Ask.nothing, model.Ask.extended),
  )
}

test "either side of every listed clash becomes each sample, or goes" with scenarios {
  set_time_limit(120s)
  earlier = every_pair_of_samples()
  var now = copy earlier
  edit tree = if each(false, true) { now.bob } else { now.ann }
  sample = SampleEntry.all.get(each(0..=SampleEntry.all.size))
  for path in tree.keys() {
    if path != "d" { model.change(edit tree, path, sample?.entry) }
  }

  answers = Answer.all.map(answer => some(answer))
  expect_decided_to_match_model(earlier, answers, now, :one_disk, :nothing)
}

test "--decided can be given again after a kill, a power loss or a failing disk" with scenarios {
  set_time_limit(120s)
  decided = each(Decided.all)
  with_decision(decided.before, decided.word, () => {
    layout = each(Layout.one_disk, Layout.two_disks)
    arrange(layout)
    before = entries()
    _ = simulate(() => run_command(decided_command))
    expect_nothing_lost(before)

    // After a swap, each side has the other's contents, so the decision has to be written again.
    is_swapped = decided is :source_longer
      and read_file("ann/d/e/x") == "12"
      and entries().any(entry => entry.starts_with("bob/") and entry.ends_with("x=1"))
    if is_swapped {
      expect run_command(decided_command).stdout.starts_with("refused")
      decide(decided.word)
    }

    // The list goes with its last clash, even if the disk failed to remove an emptied folder.
    if read_file("list") is none {
      expect run_command(merge_command) == CommandResult { stdout: "Nothing to do.\n" }
    } else {
      expect run_command(decided_command).exit_code == 0
    }

    expect read_file("list") is none
    expect decided.after.all(entry => entries().has(entry))

    // A power cut after a failed sync can bring back the source's name, and so leave an extra copy.
    if layout is :one_disk {
      expect entries().filter(entry => entry != "ann/x (from bob 2)=2") == decided.after
    }
  })
}

test "whichever call fails, a decision leaves the list only if it was carried out" with scenarios {
  run_as_written()
  set_time_limit(120s)
  with_decision(["ann/d/x=1", "bob/d/x=2"], "rename-source", () => {
    list = read_list()
    code = run_with_failing_call(decided_command, 200).exit_code
    power_loss()
    expect code is 0 | 2 | 3
    if code == 0 { expect entries() == ["ann/d/x (from bob)=2", "ann/d/x=1"] }
    expect if read_file("list") is some(left) {
      left == list and code != 0
    } else {
      read_file("ann/d/x (from bob)") == "2"
    }
  })
}

test "lines that a failure kept out of reach stay, and aren't called obsolete" with scenarios {
  with_trees(["ann/a/x=2", "bob/a/x=1", "ann/ab=2", "bob/ab=1"], () => {
    kept = "# mine\n" + list_line("rename-source", "a/x") + list_line("later", "a/gone")
    write_file("list", list_line("rename-source", "ab") + kept + list_line("later", "a b"))
    main_host().run_function(() => file_details.chmod("bob/a", 0o300))
    stdout = """
      applied    "ab": kept both, and the source's is now "ab (from bob)"
      obsolete   "a b"
      {advice}Total: 1 applied, 1 obsolete, 1 failed.

      """
    stderr = "pour: couldn't pour \"a\": \"bob/a\": access is denied\n"
    expect merge_as_planned("--decided") == CommandResult { exit_code: 3, stdout, stderr }
    expect read_list() == kept
  })
}

test "a folder that can't be removed keeps none of the lines below it" with scenarios {
  with_trees(["ann/d/x=2", "bob/d/x=1"], () => {
    write_file("list", list_line("rename-source", "d/x") + list_line("later", "d/gone"))
    main_host().run_function(() => file_details.chmod("bob", 0o555))
    run = run_command(decided_command)
    expect run.stdout.ends_with("Total: 1 applied, 1 obsolete, 1 failed.\n")
    expect read_file("list") is none
  })
}

test "a list that's saved during --decided stays as it was saved, and that's a failure"
    with scenarios {
  run_as_written()

  // The run would remove the list, replace it, or have nothing to change in it. Nothing can show a
  // save that comes in the library's few steps after its last look at the list.
  (word, unseen) = each(("rename-source", (1, 1)), ("later", (5, 5)), ("keep-longer", (0, 0)))
  (list, saved) = (list_line(word, "x"), list_line(word, "x") + "# ask Bob\n")
  with_trees([], () => {
    var losses = 0, unnoticed = 0
    meddle_in_turn(
      () => {
        empty_both_folders()
        set_up(["ann/x=2", "bob/x=1", "bob/a=3"])
        write_file("list", list)
        decided_command
      },
      () => {
        is_pouring = read_file("bob/a") is none and read_file("list") == list
        write_file("list", saved)
        is_pouring
      },
      (run, was_pouring) => if was_pouring {
        is_reported =
          run.exit_code == 3 and run.stderr.starts_with("pour: couldn't update the list")
        if read_file("list") != saved { losses += 1 }
        if not is_reported { unnoticed += 1 }
      },
    )

    expect (losses, unnoticed) == unseen
  })
}

test "--decided and another run at once act as if one ran after the other" with scenarios {
  with_decision(["ann/x=1", "bob/x=2"], "rename-source", () => {
    write_file("bob/y", "3")
    second = each(decided_command, apply_command, "{plan_command} --decided")
    check_concurrent(decided_command, second, busy: ["another run is using"])
  })
}

test "a plan reports each failure of a decision that can be seen" with scenarios {
  run_as_written()
  set_time_limit(120s)
  spot = each(Spot.all)
  with_trees(spot.others, () => {
    arrange(each(Layout.one_disk, Layout.two_disks))
    var writers = obstruct(each_foreseen(), spot.path)

    // What can't be read can't be listed.
    _ = run_command("{plan_command} --ask extended")
    if read_file("list") is none { write_file("list", "\n" + list_line("later", "x")) }
    decide(each("rename-source", "rename-target", "keep-longer"))
    _ = merge_as_planned("--decided {each("", "--all-closed")}")
    close_all(edit writers)
  })
}

// The fingerprints of a source that holds coffee, and a target that holds tea.
const coffee_and_tea = "d3542b25fcf5569cca4d9c0b322c4cc3:34eb8fd4714e1a139b026aff066a11b8"

test "a renamed version gets the name after as, in its own folder" with scenarios {
  with_trees(["bob/docs/report.txt=coffee", "ann/docs/report.txt=tea"], () => {
    arrange(each(Layout.all))
    line = "rename-source  \"docs/report.txt\" as \"draft.txt\"  (divergent)  {coffee_and_tea}\n"
    write_file("list", line)
    stdout = """
      applied    "docs/report.txt": kept both, and the source's is now "draft.txt"
      Total: 1 applied.

      """
    expect follow_list() == CommandResult { stdout }
    expect entries() == ["ann/docs/draft.txt=coffee", "ann/docs/report.txt=tea"]
  })
}

test "as goes with either side, and any kind of clash" with scenarios {
  files: List<Text> = ["bob/art=sketch", "ann/art/a=a", "bob/.git/HEAD=b", "ann/.git/HEAD=a"]
  with_trees(files + ["bob/n.txt=coffee", "ann/n.txt=tea", "bob/readme=r"], () => {
    arrange(each(Layout.all))
    list = """
      rename-target  "art"  as  "old art"  (a file in the source, a folder in the target)  0ec0ad62a1e8717ed21f0e7b2502b93e:2cd390289d1f54f4714961fcf9897833
      rename-source  ".git" as "bob.git"  (two repositories)  13340df05e7837cc0b005b27cc0fc5d3:7e5ec67e0bb7505010b84288e52d3d15
      rename-source  "n.txt"  (divergent)  {coffee_and_tea}

      """
    write_file("list", list)
    stdout = """
      applied    ".git": kept both, and the source's is now "bob.git"
      applied    "art": kept both, and the target's is now "old art"
      applied    "n.txt": kept both, and the source's is now "n (from bob).txt"
      moved      "readme"
      Total: 1 moved, 3 applied.

      """
    expect merge_as_planned("--decided") == CommandResult { stdout }
    expect read_file("list") is none
    expect entries() == [
      "ann/.git/HEAD=a",
      "ann/art=sketch",
      "ann/bob.git/HEAD=b",
      "ann/n (from bob).txt=coffee",
      "ann/n.txt=tea",
      "ann/old art/a=a",
      "ann/readme=r",
    ]

    names = [".git", "art", "bob.git", "n (from bob).txt", "n.txt", "old art", "readme"]
    moved = names.map(name => "moved      \"{name}\"\n").join("")
    expect run_command("plan ann bob list")
      == CommandResult { stdout: "{moved}Total: 7 moved.\n{only_a_plan}" }
  })
}

test "a line that's written afresh has no as" with scenarios {
  with_trees(["bob/a=1", "ann/a=2 more", "bob/b.txt=1", "ann/b.txt=2"], () => {
    expect run_command("{plan_command} --ask divergent").exit_code == 1
    afresh = clash_lines()[0]
    second = list_line_as("rename-target", "b.txt", `the \"old\" caf\xc3\xa9`)
    write_file("list", list_line_as("rename-source", "a", each("first", "b.txt")) + second)
    stdout = """
      refused    "a": the target's has changed since it was listed
      applied    "b.txt": kept both, and the target's is now "the \\"old\\" café"
      {advice}Total: 1 applied, 1 refused.

      """
    expect merge_as_planned("--decided") == CommandResult { exit_code: 1, stdout }
    expect read_list() == "{afresh}\n"
    expect entries() == ["ann/a=2 more", "ann/b.txt=1", `ann/the "old" café=2`, "bob/a=1"]
  })
}

test "a mistake about as stops every command before it does anything" with scenarios {
  with_trees(["bob/a=1", "ann/a=2", "bob/b=1", "ann/b=2"], () => {
    (list, number) = each(
      (
        list_line_as("rename-source", "a", "first") + list_line_as("rename-source", "b", "old/b"),
        2,
      ),
      (
        "# Monday\n" + list_line("rename-source", "a") + list_line_as("keep-longer", "b", "second"),
        3,
      ),
      ("rename-source  \"a\" as first  (divergent)  {one_and_two}\n", 1),
    )
    write_file("list", list)
    before = entries()
    run = run_command(each(apply_command, decided_command, "{plan_command} --decided"))
    expect (run.exit_code, run.stdout) == (2, "") and run.stderr.contains("line {number} ")
    expect entries() == before and read_list() == list
  })
}

test "a name that either folder has is refused, and the line stays" with scenarios {
  run_as_written()
  name = each("a", "z")  // A merge reaches one before the clash, and one after it.
  holder = "{each("ann", "bob")}/d/{name}{each("=1", "=2", "=", "/", "/x=1", " -> nowhere")}"
  with_trees(["bob/d/m=1", "ann/d/m=2", holder], () => {
    arrange(each(Layout.one_disk, Layout.two_disks))
    line = list_line_as(each("rename-source", "rename-target"), "d/m", name)
    write_file("list", line)
    before = entries()
    run = follow_list()
    expect run.exit_code == 1 and read_list() == line
    expect run.stdout.contains("refused    \"d/m\": the name \"{name}\" is taken\n")

    poured = ["bob/d/m=1", "ann/d/m=2", holder.replace("bob/", "ann/")].sorted()
    expect entries() == if run.stdout.contains("moved") { poured } else { before }
  })
}

test "a clash's own name is taken, and so is another case of it where that's ignored"
    with scenarios {
  with_trees(["bob/x=1", "ann/x=2"], () => {
    name = each("x", "X")
    main_host().edit_disk(disk => disk.ignores_case = name == "X")
    write_file("list", list_line_as(each("rename-source", "rename-target"), "x", name))
    stdout = "refused    \"x\": the name \"{name}\" is taken\nTotal: 1 refused.\n"
    expect follow_list() == CommandResult { exit_code: 1, stdout }
    expect entries() == ["ann/x=2", "bob/x=1"]
  })
}

test "of two decisions that would use one name, the first gets it" with scenarios {
  with_trees(["bob/a=1", "ann/a=2", "bob/b=1", "ann/b=2", "bob/c=1", "ann/c=2"], () => {
    arrange(each(Layout.one_disk, Layout.two_disks))
    refused = list_line_as("rename-source", "c", each("b (from bob)", "b (from bob 2)"))
    first = list_line_as("rename-target", "a", "b (from bob)")
    write_file("list", first + list_line("rename-source", "b") + refused)
    expect follow_list().exit_code == 1 and read_list() == refused
    expect entries()
      == ["ann/a=1", "ann/b (from bob 2)=1", "ann/b (from bob)=2", "ann/b=2", "ann/c=2", "bob/c=1"]
  })
}

// Copying x to another disk clears away what has this name, as the remains of an earlier copy.
const unfinished_copy_of_x = ".x.af63f54c86021707.saving~"

test "a version isn't given a name that a later copy would clear away" with scenarios {
  with_trees(["bob/a=1", "ann/a=2", "bob/x=3"], () => {
    put_source_on_another_disk()
    line = list_line_as(each("rename-source", "rename-target"), "a", unfinished_copy_of_x)
    write_file("list", line)
    run = follow_list()
    _ = run_command(decided_command)
    expect entries() == ["ann/a=2", "ann/x=3", "bob/a=1"] and read_list() == line
    reason = "the name \"{unfinished_copy_of_x}\" is reserved for an unfinished copy"
    expect run.exit_code == 1 and run.stdout.starts_with("refused    \"a\": {reason}\n")
  })
}

test "the example and both commands in a list's comment work as they're written" with scenarios {
  with_trees(["bob/docs/report.txt=1", "ann/docs/report.txt=2"], () => {
    expect run_command("{each(plan_command, merge_command)} --ask divergent").exit_code == 1
    (list, example) = (read_list(), `rename-source  "docs/report.txt" as "draft.txt"`)
    command = each("apply", "merge --decided")
    expect list.contains("#   {example}  (") and list.contains("pour {command} SOURCE TARGET LIST")

    write_file("list", list.replace(`later  "docs/report.txt"`, example))
    expect run_command("{command} bob ann list").exit_code == 0
    expect entries() == ["ann/docs/draft.txt=1", "ann/docs/report.txt=2"]
  })
}

// Most of these may exist, come in or be invented.
table SampleName | text: Str {
  free           | "new"
  plain          | "a"
  dotted         | "a.txt"
  for_bob        | "a (from bob)"
  for_ann        | "a (from ann)"
  aside          | "pour-aside~a"
  git            | ".git"
}

test "generated trees with chosen names are poured as the model says" (
  clashing: List<(SamplePath, SampleEntry, SampleEntry)>,
  alone: List<(Bool, SamplePath, SampleEntry)>,
  renames_source: [Bool; 2],
  names: [SampleName?; 3],
  layout: Layout,
) with scenarios {
  var trees = model.Trees { bob: Tree(), ann: Tree() }
  for (path, incoming, existing) in clashing {
    model.add(edit trees.bob, path.text, incoming.entry)
    model.add(edit trees.ann, path.text, existing.entry)
  }

  for (is_bobs, path, sample) in alone {
    edit tree = if is_bobs { trees.bob } else { trees.ann }
    model.add(edit tree, path.text, sample.entry)
  }

  answers = renames_source.map(is_source => {
    some(if is_source { Answer.rename_source } else { Answer.rename_target })
  })

  texts = names.map(name => name.map(sample => Text(sample.text)))
  expect_decided_to_match_model(trees, answers, trees, layout, :nothing, texts)
}

test "every sample meets every other with a chosen name, and a few names are used twice"
    with scenarios {
  set_time_limit(120s)
  trees = every_pair_of_samples()
  answers: List<Answer?> = [each(Answer.rename_source, Answer.rename_target)]
  names = List.filled_by(50, number => some("new {number}"))
  expect_decided_to_match_model(trees, answers, trees, each(Layout.all), :nothing, names)
}

table Named     | before: List<Text>       | word: Str       | after: List<Text> {
  source_file   | ["ann/x=1", "bob/x=2"]   | "rename-source" | ["ann/new=2", "ann/x=1"]
  source_folder | ["ann/x=1", "bob/x/a=2"] | "rename-source" | ["ann/new/a=2", "ann/x=1"]
  target_folder | ["ann/x/a=1", "bob/x=2"] | "rename-target" | ["ann/new/a=1", "ann/x=2"]
}

fn with_named(named: Named, scene: fn()) {
  with_decision(named.before, named.word, () => {
    write_file("list", read_list().replace(`"x"`, `"x" as "new"`))
    scene()
  })
}

test "a power cut after any change of a decision with as loses nothing" with scenarios {
  with_named(each(Named.all), () => {
    arrange(each(Layout.all))
    expect_power_cuts_to_spare(entries(), deciding_command())
  })
}

test "an interrupted decision with as is finished or refused, and never gets another name"
    with scenarios {
  set_time_limit(120s)
  named = each(Named.all)
  with_named(named, () => {
    layout = each(Layout.one_disk, Layout.two_disks)
    arrange(layout)
    before = entries()
    _ = simulate(() => run_command(decided_command))
    expect_nothing_lost(before)

    // A copy between disks stays aside if the disk fails as it's taken back, and again as it's
    // given its name back.
    extra = entries().filter(entry => {
      layout is :two_disks
        and entry.contains("pour-aside~")
        and named.after.has(entry.replace("pour-aside~", ""))
    })

    run = run_command(if read_file("list") is none { merge_command } else { decided_command })
    expect_nothing_lost(before)
    expect not entries().any(entry => entry.contains("(from"))
    if run.exit_code == 0 {
      expect entries().filter(entry => not entry.contains(".saving~"))
        == (named.after + extra).sorted()
    } else {
      expect run.exit_code == 1 and run.stdout.starts_with("refused")
      expect entries().any(entry => entry.starts_with("ann/new"))
    }
  })
}

test "whichever call fails, a decision with as is only reported as applied with its name"
    with scenarios {
  run_as_written()
  set_time_limit(120s)
  named = each(Named.all)
  with_named(named, () => {
    arrange(each(Layout.one_disk, Layout.two_disks))
    (before, list) = (entries(), read_list())
    run = run_with_failing_call(apply_command, 250)
    power_loss()
    expect_nothing_lost(before)
    expect if run.stdout.starts_with("applied") {
      entries() == named.after
    } else {
      read_list() == list
    }
  })
}

test "a chosen name that someone takes during the run is never written over" with scenarios {
  run_as_written()
  set_time_limit(120s)
  named = each(Named.all)
  with_named(named, () => {
    arrange(each(Layout.one_disk, Layout.two_disks))
    before = entries()
    (run, took) = run_with_meddling(apply_command, 250, () => {
      is_free = main_host().run_function(() => not io.exists("ann/new"))
      if is_free { write_file("ann/new", "mine") }
      is_free
    })

    if took is some(true) {
      expect entries() == (before + ["ann/new=mine"]).sorted()
      expect run.exit_code is 1 | 3 and not run.stdout.contains("applied")
    } else {
      expect entries() == named.after
    }
  })
}

test "whatever can't be read in the target, the rest is synced before a copy is dropped"
    with scenarios {
  others = List.filled_by(each(0, 40), number => "ann/other {number}=")
  private = each("ann/a", "ann/d/a", "ann/d/e/z", "ann/d/p")
  files: List<Text> = ["ann/a=1", "ann/d/a=1", "ann/d/e/z=1", "ann/d/p/a=1", "bob/d/e/x=precious"]
  with_trees(files + others, () => {
    try_both_ways_to_sync()
    write_unsynced("ann/d/e/x", "precious")
    wait(5s)
    deny([private])
    expect run_command(plan_command).exit_code == 0
    expect run_command(merge_command).exit_code == 0

    power_loss()
    deny([])
    expect read_file("ann/d/e/x") == "precious" and read_file("bob/d/e/x") is none
  })
}

test "a slip around as stops every command, and isn't applied under another name" with scenarios {
  with_trees(["bob/a=1", "ann/a=2", "bob/b=1", "ann/b=2"], () => {
    slip = each(
      `AS "draft"  (divergent)`,
      `"draft"  (divergent)`,
      `(divergent) as "draft"`,
      `as "12" single.txt"  (divergent)`,
    )
    first = "rename-source  \"a\" as \"first\"  (divergent; asked Bob)  {one_and_two}"
    list = "# Ann said \"keep both\"\n{first}\nrename-source  \"b\" {slip}  {one_and_two}\n"
    write_file("list", list)
    before = entries()
    run = run_command(each(apply_command, decided_command, "{plan_command} --decided"))
    expect (run.exit_code, run.stdout) == (2, "") and run.stderr.contains("line 3 ")
    expect entries() == before and read_list() == list
  })
}

test "a run doesn't start if the list's folder is missing, even with nothing to list"
    with scenarios {
  with_trees(["ann/art/a=a", "bob/d=d", each("bob/art=sketch", "bob/e=e")], () => {
    before = entries()
    run = run_command("{each("merge", "plan", "apply")} bob ann nowhere/L")
    expect (run.exit_code, run.stdout) == (2, "") and run.stderr.contains("nowhere")
    expect entries() == before
  })
}

test "a list that's named through the source is saved where that led at the start" with scenarios {
  with_trees(["ann/art/", "bob/art=1", "bob/docs/d=d"], () => {
    expect run_command("merge bob ann bob/docs/../../list").exit_code == 1
    expect read_list().contains(`later  "art"`)
  })
}

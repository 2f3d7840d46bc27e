// Pouring from another disk, where a move is a copy and a removal.
import io
import server/scenarios { main_host, read_file, run_command, wait }
import /src/main { with_trees }
import ./helpers/commands {
  advice, apply_command, decided_command, deciding_command, merge_command,
}
import ./helpers/lists { decide, list_afresh, read_list, with_decision }
import ./helpers/machine { entries, put_source_on_another_disk }
import ./helpers/obstacles { close_all, each_stuck, hold_open, obstruct }
import ./helpers/samples { one_of_each }
import ./helpers/sweeps { run_with_failing_call }

test "a source on another disk is poured in the same way" with scenarios {
  with_trees(one_of_each + ["bob/art/x/y=3", "bob/art/link -> x", "bob/art/empty/"], () => {
    if each(false, true) { put_source_on_another_disk() }
    expect run_command(merge_command).exit_code == 1
    decide("rename-target")
    expect run_command(apply_command).exit_code == 0
    expect entries() == [
      "ann/art/empty/",
      "ann/art/link -> x",
      "ann/art/x/y=3",
      "ann/differs (from bob).txt=coffee",
      "ann/differs.txt=tea",
      "ann/grew=one two",
      "ann/kind (from ann)/inside=x",
      "ann/kind=y",
      "ann/same=hello",
      "ann/shrank=one two",
    ]
  })
}

test "a target with no modes takes a copy from another disk" with scenarios {
  with_trees(["bob/art/x=1"], () => {
    put_source_on_another_disk()
    main_host().edit_disk(disk => disk.fixed_mode = 0o755)
    expect run_command(merge_command).exit_code == 0
    expect entries() == ["ann/art/x=1"]
  })
}

test "a link stays, with the reason, if the target's disk can't hold one" with scenarios {
  with_trees(["bob/link -> x"], () => {
    put_source_on_another_disk()
    main_host().edit_disk(disk => disk.supports_links = false)
    run = run_command(merge_command)
    expect run.exit_code == 3 and run.stderr.contains(`"ann/link": the disk or system doesn't`)
    expect entries() == ["bob/link -> x"]
  })
}

test "if the longer file doesn't fit, the shorter keeps its name" with scenarios {
  with_trees(["ann/log=one", "bob/log=one two"], () => {
    put_source_on_another_disk()
    main_host().edit_disk(disk => disk.free_bytes = 2)
    expect run_command(merge_command).exit_code == 3
    expect entries() == ["ann/log=one", "bob/log=one two"]
  })
}

test "a busy file on another disk isn't copied" with scenarios {
  with_trees(["ann/log=one", each("bob/log=two", "bob/log=one two")], () => {
    put_source_on_another_disk()
    before = entries()
    if each(false, true) { main_host().edit_disk(disk => disk.free_bytes = 0) }
    writer = hold_open("bob/log")
    run = run_command(merge_command)
    expect entries() == before
    expect run.exit_code == 3 and run.stderr.contains("busy")
    main_host().run_function(() => writer.sync())
  })
}

test "a decision that's only partly carried out fails, and stays in the list" with scenarios {
  with_decision(["ann/x=1", "bob/x/large=too much", "bob/x/small="], "rename-source", () => {
    list = read_list()
    put_source_on_another_disk()
    main_host().edit_disk(disk => disk.free_bytes = 2)
    (command, advised) = each((apply_command, ""), (decided_command, advice))
    run = run_command(command)
    expect (run.exit_code, run.stdout) == (3, "{advised}Total: 1 failed.\n")
    expect run.stderr.starts_with(`pour: couldn't settle "x"`)
    expect entries() == ["ann/x (from bob)/small=", "ann/x=1", "bob/x/large=too much"]
    expect read_list() == list
  })
}

const folder_on_file: List<Text> = ["ann/art=1", "bob/art/a=2", "bob/art/b=3"]

test "a renamed folder with a busy file waits, and then crosses disks whole" with scenarios {
  with_trees(folder_on_file, () => {
    put_source_on_another_disk()
    var writers: List<io.File> = [hold_open("bob/art/b")]
    run = run_command("{merge_command} --ask nothing")
    expect entries() == folder_on_file
    expect run.exit_code == 3 and run.stderr.contains(`"bob/art/b"`)

    close_all(edit writers)
    expect run_command("{merge_command} --ask nothing").exit_code == 0
    expect entries() == ["ann/art (from bob)/a=2", "ann/art (from bob)/b=3", "ann/art=1"]
  })
}

test "a decision about a folder with a busy file is still good once that's closed" with scenarios {
  with_decision(folder_on_file, "rename-target", () => {
    put_source_on_another_disk()
    list = read_list()
    var writers: List<io.File> = [hold_open("bob/art/b")]
    expect run_command(apply_command).exit_code == 3
    expect entries() == folder_on_file and read_list() == list

    close_all(edit writers)
    expect run_command(apply_command).exit_code == 0
    expect entries() == ["ann/art (from ann)=1", "ann/art/a=2", "ann/art/b=3"]
  })
}

// Returns the command that keeps both sides of a clash, by itself or by either written decision.
fn command_to_keep_both() -> Text {
  if each(true, false) { return "{merge_command} --ask nothing" }
  list_afresh(each("rename-source", "rename-target"))
  deciding_command()
}

test "whatever can't go, and wherever it is, a clashing folder stays whole" with scenarios {
  run_as_written()
  files: List<Text> = ["bob/x/b=2", "bob/x/d/e/f=3", "bob/x/empty/", "bob/x/link -> b"]
  with_trees(files + [each("ann/x=1", "ann/x -> y")], () => {
    put_source_on_another_disk()
    (obstacle, path) = (each_stuck(), each("bob/x/a", "bob/x/d/e/z", "bob/x/z"))
    var writers = obstruct(obstacle, path)
    command = command_to_keep_both()
    (before, list) = (entries(), read_file("list"))
    target_before = main_host().run_function(() => io.stat("ann"))
    wait(1s)

    run = run_command(command)
    expect entries() == before and read_file("list") == list
    expect run.exit_code == 3 and run.stderr.contains("\"{path}\"")
    expect run.stderr.contains("--all-closed") == (obstacle is :colleagues_file)

    // The target's side hasn't been renamed even for a moment, in which a kill would void the list.
    expect main_host().run_function(() => io.stat("ann")) == target_before

    close_all(edit writers)
    expect run_command("{command} --all-closed").exit_code == if obstacle is :pipe { 3 } else { 0 }
  })
}

test "whichever call fails as a clashing folder crosses disks, the user is told what moved where"
    with scenarios {
  run_as_written()
  set_time_limit(120s)
  with_trees(["ann/x=1", "bob/x/a=2", "bob/x/b=3"], () => {
    put_source_on_another_disk()
    run = run_with_failing_call(command_to_keep_both(), 350)
    said = run.stdout + run.stderr
    for name in ["x (from bob)", "x (from ann)"] {
      if entries().any(entry => entry.starts_with("ann/{name}")) {
        expect said.contains("is now \"{name}\"") or said.contains("is in \"ann/{name}\"")
      }
    }

    is_under_own_name = entries().any(entry => entry.starts_with("ann/x/"))
    if not said.contains("kept both") { expect said.contains(`is in "ann/x"`) == is_under_own_name }
  })
}

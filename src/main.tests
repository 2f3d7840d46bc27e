// How a run starts and finishes. These tests run the real main on a simulated machine, and so do
// those in scenarios/, which has a file for each other subject.
import server/scenarios { CommandResult, check_concurrent, read_file, run_command, write_file }
import ./scenarios/helpers/commands { apply_command, decided_command, merge_command, plan_command }
import ./scenarios/helpers/lists { list_line, with_decision }
import ./scenarios/helpers/machine { entries, set_up }
import ./scenarios/helpers/sweeps { run_with_meddling }

// Sets up the entries on a new machine, and then runs `scene`. Each command starts `main` there.
pub fn with_trees(wanted: [Text], scene: fn()) {
  scenarios.run(main, autostart: false, () => {
    set_up(wanted)
    scene()
  })
}

test "folders that are missing or overlap are refused" with scenarios {
  with_trees(["bob/in/a=1", "bob/link -> in"], () => {
    folders = each("bob bob", "bob bob/in", "bob/in bob", "bob/link bob", "bob x", "bob/in/a ann")
    expect run_command("merge {folders} list").exit_code == 2
    expect entries() == ["bob/in/a=1", "bob/link -> in"]
  })
}

test "a plan refuses to start where a merge would" with scenarios {
  with_trees(["bob/in/a=1", "outside/taken=mine"], () => {
    operands = each(
      "bob bob list",
      "bob bob/in list",
      "bob x list",
      "bob ann ann/list",
      "bob ann bob/list",
      "bob ann outside/taken",
    )
    planned = run_command("plan {operands}")
    expect planned.exit_code == 2 and planned == run_command("merge {operands}")
    expect entries() == ["bob/in/a=1", "outside/taken=mine"]
  })
}

test "two runs at once act as if one ran after the other" with scenarios {
  with_trees(["ann/a=1", "bob/b=2"], () => {
    second = each(merge_command, "merge ann bob list")
    check_concurrent(merge_command, second, busy: ["another run is using"])
  })
}

test "a plan and a merge at once act as if one ran after the other" with scenarios {
  with_trees(["ann/a=1", "bob/a=1", "bob/b=2"], () => {
    check_concurrent(plan_command, merge_command, busy: ["another run is using"])
  })
}

test "--decided and another run at once act as if one ran after the other" with scenarios {
  with_decision(["ann/x=1", "bob/x=2"], "rename-source", () => {
    write_file("bob/y", "3")
    second = each(decided_command, apply_command, "{plan_command} --decided")
    check_concurrent(decided_command, second, busy: ["another run is using"])
  })
}

test "a file that arrives during the run isn't left behind in silence" with scenarios {
  with_trees(["bob/a=1"], () => {
    (run, was_early) = run_with_meddling(merge_command, 60, () => {
      write_file("bob/late", "2")
      read_file("bob/a") is not none
    })

    if was_early is some(true) {
      expect run.exit_code == if read_file("bob/late") is none { 0 } else { 3 }
    }
  })
}

test "apply doesn't say that it's finished if a file has arrived since the merge" with scenarios {
  with_decision(["ann/x=1", "bob/x=2"], "rename-source", () => {
    write_file("bob/late", "3")
    run = run_command(apply_command)
    expect entries() == ["ann/x (from bob)=2", "ann/x=1", "bob/late=3"]
    expect run.exit_code == 3 and run.stderr.starts_with("pour: couldn't finish")
    expect run_command(merge_command).exit_code == 0
  })
}

test "apply counts a source that isn't empty as a failure, beside what it applied" with scenarios {
  with_trees(["bob/d/x=1", "ann/d/x=2", "bob/late=3"], () => {
    write_file("list", list_line("rename-target", "d/x"))
    stdout = """
      applied    "d/x": kept both, and the target's is now "x (from ann)"
      Total: 1 applied, 1 failed.

      """
    stderr = "pour: couldn't finish: \"bob\": the folder isn't empty\n"
    expect run_command(apply_command) == CommandResult { exit_code: 3, stdout, stderr }
  })
}

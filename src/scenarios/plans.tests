// A plan changes nothing, and foresees what the merge does. Many tests of other subjects check
// that too, by `merge_as_planned`.
import server/scenarios { CommandResult, read_file, run_command, write_file }
import /src/main { with_trees }
import ./helpers/commands { merge_as_planned, only_a_plan, plan_command }
import ./helpers/lists { decide, list_line }
import ./helpers/machine { Layout, arrange, entries }
import ./helpers/obstacles { close_all, each_foreseen, obstruct }
import ./helpers/samples { one_of_each, two_projects }

test "a plan shows what a merge would do" with scenarios {
  with_trees(two_projects, () => {
    before = entries()
    stdout = """
      unsettled  "art": a file in the source, a folder in the target
      moved      "docs"
      extended   "log": kept the source's
      moved      "notes (from bob).txt"
      divergent  "notes.txt": kept both, and the source's is now "notes (from bob 2).txt"
      identical  "same": kept the target's
      Write your decisions in "list", and then run `pour merge --decided`.
      Total: 2 moved, 1 identical, 1 extended, 1 divergent, 1 unsettled.

      """
    expect run_command(plan_command) == CommandResult { exit_code: 1, stdout: stdout + only_a_plan }
    expect entries() == before
  })
}

test "a plan that's killed, or meets a failing disk, changes nothing" with scenarios {
  set_time_limit(120s)
  with_trees(one_of_each + ["bob/new=1", "ann/x=1", "bob/pour-aside~x=1"], () => {
    arrange(each(Layout.one_disk, Layout.two_disks))
    before = entries()
    _ = simulate(() => run_command(plan_command))
    expect entries() == before
  })
}

// Where an obstacle is. If it's a file, it holds "stuck".
table Spot        | path: Str        | others: List<Text> {
  alone           | "bob/x"          | []
  identical       | "bob/x"          | ["ann/x=stuck"]
  shorter         | "bob/x"          | ["ann/x=stuck fast"]
  longer          | "bob/x"          | ["ann/x=s"]
  divergent       | "bob/x"          | ["ann/x=free"]
  target_same     | "ann/x"          | ["bob/x=stuck"]
  target_shorter  | "ann/x"          | ["bob/x=stuck fast"]
  target_folder   | "ann/x/m"        | ["ann/x/", "bob/x=1"]
  in_a_branch     | "bob/x/m"        | ["bob/x/a=1", "bob/x/z=2"]
  all_of_a_clash  | "bob/x/d/m"      | ["bob/x/d/", "ann/x=1"]
  part_of_a_clash | "bob/x/d/m"      | ["bob/x/d/z/", "ann/x=1"]
  all_of_a_git    | "bob/x/p/.git/m" | ["bob/x/a=1", "bob/x/p/.git/"]
  part_of_a_git   | "bob/x/p/.git/m" | ["bob/x/p/.git/z -> m"]
  collapsing_git  | "bob/.git/m"     | ["bob/.git/", "ann/.git/m=stuck"]
}

test "a plan reports each failure that can be seen, wherever it is" with scenarios {
  run_as_written()
  set_time_limit(120s)
  spot = each(Spot.all)
  with_trees(spot.others, () => {
    arrange(each(Layout.one_disk, Layout.network_share, Layout.two_disks))
    var writers = obstruct(each_foreseen(), spot.path)
    _ = merge_as_planned("--ask {each("nothing", "kind")} {each("", "--all-closed")}")
    close_all(edit writers)
  })
}

test "a plan reports each failure of a decision that can be seen" with scenarios {
  run_as_written()
  set_time_limit(120s)
  spot = each(Spot.all)
  with_trees(spot.others, () => {
    arrange(each(Layout.one_disk, Layout.two_disks))
    var writers = obstruct(each_foreseen(), spot.path)

    // What can't be read can't be listed.
    _ = run_command("{plan_command} --ask extended")
    if read_file("list") is none { write_file("list", "\n" + list_line("later", "x")) }
    decide(each("rename-source", "rename-target", "keep-longer"))
    _ = merge_as_planned("--decided {each("", "--all-closed")}")
    close_all(edit writers)
  })
}

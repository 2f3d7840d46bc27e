// Decisions that choose the new name, with `as`.
import io
import server/scenarios { CommandResult, main_host, power_loss, read_file, run_command, write_file }
import /src/main { with_trees }
import ./helpers/commands {
  advice, apply_command, decided_command, deciding_command, follow_list, merge_as_planned,
  merge_command, only_a_plan, plan_command,
}
import ./helpers/lists {
  clash_lines, list_line, list_line_as, one_and_two, read_list, with_decision,
}
import ./helpers/machine {
  Layout, arrange, entries, expect_nothing_lost, put_source_on_another_disk,
}
import ./helpers/sweeps { expect_power_cuts_to_spare, run_with_failing_call, run_with_meddling }

// The fingerprints of a source that holds coffee, and a target that holds tea.
const coffee_and_tea = "d3542b25fcf5569cca4d9c0b322c4cc3:34eb8fd4714e1a139b026aff066a11b8"

test "a renamed version gets the name after as, in its own folder" with scenarios {
  with_trees(["bob/docs/report.txt=coffee", "ann/docs/report.txt=tea"], () => {
    arrange(each(Layout.all))
    line = "rename-source  \"docs/report.txt\" as \"draft.txt\"  (divergent)  {coffee_and_tea}\n"
    write_file("list", line)
    stdout = """
      applied    "docs/report.txt": kept both, and the source's is now "draft.txt"
      Total: 1 applied.

      """
    expect follow_list() == CommandResult { stdout }
    expect entries() == ["ann/docs/draft.txt=coffee", "ann/docs/report.txt=tea"]
  })
}

test "as goes with either side, and any kind of clash" with scenarios {
  files: List<Text> = ["bob/art=sketch", "ann/art/a=a", "bob/.git/HEAD=b", "ann/.git/HEAD=a"]
  with_trees(files + ["bob/n.txt=coffee", "ann/n.txt=tea", "bob/readme=r"], () => {
    arrange(each(Layout.all))
    list = """
      rename-target  "art"  as  "old art"  (a file in the source, a folder in the target)  0ec0ad62a1e8717ed21f0e7b2502b93e:2cd390289d1f54f4714961fcf9897833
      rename-source  ".git" as "bob.git"  (two repositories)  13340df05e7837cc0b005b27cc0fc5d3:7e5ec67e0bb7505010b84288e52d3d15
      rename-source  "n.txt"  (divergent)  {coffee_and_tea}

      """
    write_file("list", list)
    stdout = """
      applied    ".git": kept both, and the source's is now "bob.git"
      applied    "art": kept both, and the target's is now "old art"
      applied    "n.txt": kept both, and the source's is now "n (from bob).txt"
      moved      "readme"
      Total: 1 moved, 3 applied.

      """
    expect merge_as_planned("--decided") == CommandResult { stdout }
    expect read_file("list") is none
    expect entries() == [
      "ann/.git/HEAD=a",
      "ann/art=sketch",
      "ann/bob.git/HEAD=b",
      "ann/n (from bob).txt=coffee",
      "ann/n.txt=tea",
      "ann/old art/a=a",
      "ann/readme=r",
    ]

    names = [".git", "art", "bob.git", "n (from bob).txt", "n.txt", "old art", "readme"]
    moved = names.map(name => "moved      \"{name}\"\n").join("")
    expect run_command("plan ann bob list")
      == CommandResult { stdout: "{moved}Total: 7 moved.\n{only_a_plan}" }
  })
}

test "a line that's written afresh has no as" with scenarios {
  with_trees(["bob/a=1", "ann/a=2 more", "bob/b.txt=1", "ann/b.txt=2"], () => {
    expect run_command("{plan_command} --ask divergent").exit_code == 1
    afresh = clash_lines()[0]
    second = list_line_as("rename-target", "b.txt", `the \"old\" caf\xc3\xa9`)
    write_file("list", list_line_as("rename-source", "a", each("first", "b.txt")) + second)
    stdout = """
      refused    "a": the target's has changed since it was listed
      applied    "b.txt": kept both, and the target's is now "the \\"old\\" café"
      {advice}Total: 1 applied, 1 refused.

      """
    expect merge_as_planned("--decided") == CommandResult { exit_code: 1, stdout }
    expect read_list() == "{afresh}\n"
    expect entries() == ["ann/a=2 more", "ann/b.txt=1", `ann/the "old" café=2`, "bob/a=1"]
  })
}

test "a mistake about as stops every command before it does anything" with scenarios {
  with_trees(["bob/a=1", "ann/a=2", "bob/b=1", "ann/b=2"], () => {
    (list, number) = each(
      (
        list_line_as("rename-source", "a", "first") + list_line_as("rename-source", "b", "old/b"),
        2,
      ),
      (
        "# Monday\n" + list_line("rename-source", "a") + list_line_as("keep-longer", "b", "second"),
        3,
      ),
      ("rename-source  \"a\" as first  (divergent)  {one_and_two}\n", 1),
    )
    write_file("list", list)
    before = entries()
    run = run_command(each(apply_command, decided_command, "{plan_command} --decided"))
    expect (run.exit_code, run.stdout) == (2, "") and run.stderr.contains("line {number} ")
    expect entries() == before and read_list() == list
  })
}

test "a slip around as stops every command, and isn't applied under another name" with scenarios {
  with_trees(["bob/a=1", "ann/a=2", "bob/b=1", "ann/b=2"], () => {
    slip = each(
      `AS "draft"  (divergent)`,
      `"draft"  (divergent)`,
      `(divergent) as "draft"`,
      `as "12" single.txt"  (divergent)`,
    )
    first = "rename-source  \"a\" as \"first\"  (divergent; asked Bob)  {one_and_two}"
    list = "# Ann said \"keep both\"\n{first}\nrename-source  \"b\" {slip}  {one_and_two}\n"
    write_file("list", list)
    before = entries()
    run = run_command(each(apply_command, decided_command, "{plan_command} --decided"))
    expect (run.exit_code, run.stdout) == (2, "") and run.stderr.contains("line 3 ")
    expect entries() == before and read_list() == list
  })
}

test "a remark may have brackets inside it, but as between two remarks is a mistake"
    with scenarios {
  with_trees(["bob/a=1", "ann/a=2", "bob/b=1", "ann/b=2"], () => {
    first = "rename-source  \"a\"  (divergent (asked Bob))  {one_and_two}\n"
    write_file("list", "{first}rename-source  \"b\"  (one) as name (two)  {one_and_two}\n")
    run = run_command(apply_command)
    expect (run.exit_code, run.stdout) == (2, "") and run.stderr.contains("line 2 ")
  })
}

test "a name that either folder has is refused, and the line stays" with scenarios {
  run_as_written()
  name = each("a", "z")  // A merge reaches one before the clash, and one after it.
  holder = "{each("ann", "bob")}/d/{name}{each("=1", "=2", "=", "/", "/x=1", " -> nowhere")}"
  with_trees(["bob/d/m=1", "ann/d/m=2", holder], () => {
    arrange(each(Layout.one_disk, Layout.two_disks))
    line = list_line_as(each("rename-source", "rename-target"), "d/m", name)
    write_file("list", line)
    before = entries()
    run = follow_list()
    expect run.exit_code == 1 and read_list() == line
    expect run.stdout.contains("refused    \"d/m\": the name \"{name}\" is taken\n")

    poured = ["bob/d/m=1", "ann/d/m=2", holder.replace("bob/", "ann/")].sorted()
    expect entries() == if run.stdout.contains("moved") { poured } else { before }
  })
}

test "a clash's own name is taken, and so is another case of it where that's ignored"
    with scenarios {
  with_trees(["bob/x=1", "ann/x=2"], () => {
    name = each("x", "X")
    main_host().edit_disk(disk => disk.ignores_case = name == "X")
    write_file("list", list_line_as(each("rename-source", "rename-target"), "x", name))
    stdout = "refused    \"x\": the name \"{name}\" is taken\nTotal: 1 refused.\n"
    expect follow_list() == CommandResult { exit_code: 1, stdout }
    expect entries() == ["ann/x=2", "bob/x=1"]
  })
}

test "of two decisions that would use one name, the first gets it" with scenarios {
  with_trees(["bob/a=1", "ann/a=2", "bob/b=1", "ann/b=2", "bob/c=1", "ann/c=2"], () => {
    arrange(each(Layout.one_disk, Layout.two_disks))
    refused = list_line_as("rename-source", "c", each("b (from bob)", "b (from bob 2)"))
    first = list_line_as("rename-target", "a", "b (from bob)")
    write_file("list", first + list_line("rename-source", "b") + refused)
    expect follow_list().exit_code == 1 and read_list() == refused
    expect entries()
      == ["ann/a=1", "ann/b (from bob 2)=1", "ann/b (from bob)=2", "ann/b=2", "ann/c=2", "bob/c=1"]
  })
}

// Copying x to another disk clears away what has this name, as the remains of an earlier copy.
const unfinished_copy_of_x = ".x.af63f54c86021707.saving~"

test "a version isn't given a name that a later copy would clear away" with scenarios {
  with_trees(["bob/a=1", "ann/a=2", "bob/x=3"], () => {
    put_source_on_another_disk()
    line = list_line_as(each("rename-source", "rename-target"), "a", unfinished_copy_of_x)
    write_file("list", line)
    run = follow_list()
    _ = run_command(decided_command)
    expect entries() == ["ann/a=2", "ann/x=3", "bob/a=1"] and read_list() == line
    reason = "the name \"{unfinished_copy_of_x}\" is reserved for an unfinished copy"
    expect run.exit_code == 1 and run.stdout.starts_with("refused    \"a\": {reason}\n")
  })
}

test "of the two kinds of reserved name, only an unfinished copy's is refused" with scenarios {
  files: List<Text> = ["bob/a=1", "ann/a=2", "bob/b=1", "ann/b=2", "bob/c=1", "ann/c=2"]
  with_trees(files + ["bob/new=3"], () => {
    names = [("a", "new"), ("b", unfinished_copy_of_x), ("c", "pour-aside~z")]
    lines = names.map(((path, name)) => list_line_as("rename-source", path, name))
    write_file("list", lines.join(""))
    stdout = """
      refused    "a": the name "new" is taken
      refused    "b": the name "{unfinished_copy_of_x}" is reserved for an unfinished copy
      applied    "c": kept both, and the source's is now "pour-aside~z"
      Total: 1 applied, 2 refused.

      """
    expect run_command(apply_command) == CommandResult { exit_code: 1, stdout }
  })
}

table Named     | before: List<Text>       | word: Str       | after: List<Text> {
  source_file   | ["ann/x=1", "bob/x=2"]   | "rename-source" | ["ann/new=2", "ann/x=1"]
  source_folder | ["ann/x=1", "bob/x/a=2"] | "rename-source" | ["ann/new/a=2", "ann/x=1"]
  target_folder | ["ann/x/a=1", "bob/x=2"] | "rename-target" | ["ann/new/a=1", "ann/x=2"]
}

fn with_named(named: Named, scene: fn()) {
  with_decision(named.before, named.word, () => {
    write_file("list", read_list().replace(`"x"`, `"x" as "new"`))
    scene()
  })
}

test "a power cut after any change of a decision with as loses nothing" with scenarios {
  with_named(each(Named.all), () => {
    arrange(each(Layout.all))
    expect_power_cuts_to_spare(entries(), deciding_command())
  })
}

test "an interrupted decision with as is finished or refused, and never gets another name"
    with scenarios {
  set_time_limit(120s)
  named = each(Named.all)
  with_named(named, () => {
    layout = each(Layout.one_disk, Layout.two_disks)
    arrange(layout)
    before = entries()
    _ = simulate(() => run_command(decided_command))
    expect_nothing_lost(before)

    // A copy between disks stays aside if the disk fails as it's taken back, and again as it's
    // given its name back.
    extra = entries().filter(entry => {
      layout is :two_disks
        and entry.contains("pour-aside~")
        and named.after.has(entry.replace("pour-aside~", ""))
    })

    run = run_command(if read_file("list") is none { merge_command } else { decided_command })
    expect_nothing_lost(before)
    expect not entries().any(entry => entry.contains("(from"))
    if run.exit_code == 0 {
      expect entries().filter(entry => not entry.contains(".saving~"))
        == (named.after + extra).sorted()
    } else {
      expect run.exit_code == 1 and run.stdout.starts_with("refused")
      expect entries().any(entry => entry.starts_with("ann/new"))
    }
  })
}

test "whichever call fails, a decision with as is only reported as applied with its name"
    with scenarios {
  run_as_written()
  set_time_limit(120s)
  named = each(Named.all)
  with_named(named, () => {
    arrange(each(Layout.one_disk, Layout.two_disks))
    (before, list) = (entries(), read_list())
    run = run_with_failing_call(apply_command, 250)
    power_loss()
    expect_nothing_lost(before)
    expect if run.stdout.starts_with("applied") {
      entries() == named.after
    } else {
      read_list() == list
    }
  })
}

test "a chosen name that someone takes during the run is never written over" with scenarios {
  run_as_written()
  set_time_limit(120s)
  named = each(Named.all)
  with_named(named, () => {
    arrange(each(Layout.one_disk, Layout.two_disks))
    before = entries()
    (run, took) = run_with_meddling(apply_command, 250, () => {
      is_free = main_host().run_function(() => not io.exists("ann/new"))
      if is_free { write_file("ann/new", "mine") }
      is_free
    })

    if took is some(true) {
      expect entries() == (before + ["ann/new=mine"]).sorted()
      expect run.exit_code is 1 | 3 and not run.stdout.contains("applied")
    } else {
      expect entries() == named.after
    }
  })
}

// What `merge --decided` does with each line of the list.
import file_details
import server/scenarios { CommandResult, main_host, power_loss, read_file, run_command, write_file }
import /src/decisions
import /src/main { with_trees }
import ./helpers/commands { advice, decided_command, merge_as_planned, only_a_plan, plan_command }
import ./helpers/lists { list_line, read_list }
import ./helpers/machine { Layout, arrange, entries }
import ./helpers/samples { two_projects }

test "--decided carries out each decision as it reaches that path" with scenarios {
  files: List<Text> = ["ann/log=a", "bob/log=ab", "ann/n.txt=tea", "bob/n.txt=coffee"]
  with_trees(files + ["ann/p/.git/HEAD=a", "bob/p/.git/HEAD=b", "bob/p/readme=r"], () => {
    arrange(each(Layout.all))
    list = """
      # Agreed on Monday
      keep-longer  "log"  (extended, and the source's is longer)  e46c8b0110c518916d7bc34bf29390cf:98c64c8ae66ca1f50af31d7dec04a7f3
      rename-target  "p/.git"  (two repositories)  13340df05e7837cc0b005b27cc0fc5d3:7e5ec67e0bb7505010b84288e52d3d15
      rename-target  "n.txt"  (divergent)  d3542b25fcf5569cca4d9c0b322c4cc3:34eb8fd4714e1a139b026aff066a11b8

      """
    write_file("list", list)
    stdout = """
      applied    "log": kept the source's
      applied    "n.txt": kept both, and the target's is now "n (from ann).txt"
      applied    "p/.git": kept both, and the target's is now ".git (from ann)"
      moved      "p/readme"
      Total: 1 moved, 3 applied.

      """
    expect merge_as_planned("--decided") == CommandResult { stdout }

    power_loss()
    expect read_file("list") is none
    expect entries() == [
      "ann/log=ab",
      "ann/n (from ann).txt=tea",
      "ann/n.txt=coffee",
      "ann/p/.git (from ann)/HEAD=a",
      "ann/p/.git/HEAD=b",
      "ann/p/readme=r",
    ]
  })
}

test "a line that says later holds, whatever --ask says" with scenarios {
  with_trees(two_projects, () => {
    planned = run_command(plan_command)
    list = read_list()
    stdout = planned.stdout.replace("merge --decided", "apply").replace(only_a_plan, "")
    expect merge_as_planned("--decided --ask nothing") == CommandResult { exit_code: 1, stdout }
    expect read_list() == list and entries().has("bob/art=sketch\n")
  })
}

test "--decided lists afresh what has changed or is put off, and adds what's new" with scenarios {
  files: List<Text> = ["bob/a=1", "ann/a=2 more", "bob/b=1", "ann/b=2", "bob/c=12", "ann/c=1"]
  with_trees(files + ["bob/d=f", "ann/d/x=x", "bob/e=1", "ann/e=2"], () => {
    expect run_command("{plan_command} --ask extended").exit_code == 1
    [a, _, c, d, _] = read_list().replace(decisions.header(), "").lines() else panic("five clashes")
    b = list_line("keep-longer", "b")
    write_file("list", "{list_line("rename-target", "a")}# mine\n{b}{list_line("later", "c")}\n#")
    stdout = """
      refused    "a": the target's has changed since it was listed
      refused    "b": neither continues the other, so both have to be kept
      unsettled  "c": extended, and the source's is longer
      unsettled  "d": a file in the source, a folder in the target
      divergent  "e": kept both, and the source's is now "e (from bob)"
      {advice}Total: 1 divergent, 2 refused, 2 unsettled.

      """
    expect merge_as_planned("--decided") == CommandResult { exit_code: 1, stdout }
    expect read_list() == "{a}\n# mine\n{b}{c}\n\n#\n{d}\n"
  })
}

test "a line whose path no longer clashes is obsolete" with scenarios {
  with_trees(["bob/d/a=1", "bob/same=2", "ann/same=2", "ann/z=2", "ann/z (from bob)=1"], () => {
    word = "rename-source"
    write_file("list", list_line(word, "z") + list_line("later", "same") + list_line(word, "d/a"))
    stdout = """
      moved      "d"
      identical  "same": kept the target's
      obsolete   "z"
      obsolete   "same"
      obsolete   "d/a"
      Total: 1 moved, 1 identical, 3 obsolete.

      """
    expect merge_as_planned("--decided") == CommandResult { stdout }
    expect read_file("list") is none
  })
}

test "lines that a failure kept out of reach stay, and aren't called obsolete" with scenarios {
  with_trees(["ann/a/x=2", "bob/a/x=1", "ann/ab=2", "bob/ab=1"], () => {
    kept = "# mine\n" + list_line("rename-source", "a/x") + list_line("later", "a/gone")
    write_file("list", list_line("rename-source", "ab") + kept + list_line("later", "a b"))
    main_host().run_function(() => file_details.chmod("bob/a", 0o300))
    stdout = """
      applied    "ab": kept both, and the source's is now "ab (from bob)"
      obsolete   "a b"
      {advice}Total: 1 applied, 1 obsolete, 1 failed.

      """
    stderr = "pour: couldn't pour \"a\": \"bob/a\": access is denied\n"
    expect merge_as_planned("--decided") == CommandResult { exit_code: 3, stdout, stderr }
    expect read_list() == kept
  })
}

test "a folder that can't be removed keeps none of the lines below it" with scenarios {
  with_trees(["ann/d/x=2", "bob/d/x=1"], () => {
    write_file("list", list_line("rename-source", "d/x") + list_line("later", "d/gone"))
    main_host().run_function(() => file_details.chmod("bob", 0o555))
    run = run_command(decided_command)
    expect run.stdout.ends_with("Total: 1 applied, 1 obsolete, 1 failed.\n")
    expect read_file("list") is none
  })
}

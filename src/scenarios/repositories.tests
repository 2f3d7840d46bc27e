// Two .git folders are never mixed.
import server/scenarios { CommandResult, main_host, read_file, run_command, write_file }
import /src/main { with_trees }
import /src/model { Answer, Tree }
import ./helpers/against_model { expect_to_match_model }
import ./helpers/commands { apply_command, merge_as_planned, merge_command }
import ./helpers/lists { clash_lines, decide, list_line, path_in, read_list, with_decision }
import ./helpers/machine {
  Layout, arrange, empty_both_folders, entries, put_source_on_another_disk, set_up,
}
import ./helpers/obstacles { close_all, each_stuck, obstruct }
import ./helpers/samples { SampleEntry }
import ./helpers/sweeps { count_harms }

const anns_repository: List<Text> = ["ann/p/.git/HEAD=main", "ann/p/.git/logs/HEAD=a"]

const bobs_repository: List<Text> = [
  "bob/p/.git/HEAD=main", "bob/p/.git/logs/HEAD=ab", "bob/p/.git/objects/x=1",
]

test "two repositories are one clash, and a decision keeps both whole" with scenarios {
  files = anns_repository + bobs_repository
  with_trees(files + ["bob/p/readme=2"], () => {
    arrange(each(Layout.all))
    stdout = """
      unsettled  "p/.git": two repositories
      moved      "p/readme"
      Write your decisions in "list", and then run `pour apply`.
      Total: 1 moved, 1 unsettled.

      """
    expect run_command(merge_command) == CommandResult { exit_code: 1, stdout }
    expect entries() == anns_repository + ["ann/p/readme=2"] + bobs_repository
    list = read_list()
    expect list.count("\nlater") == 1
      and list.contains(`later  "p/.git"  (two repositories; source 7 bytes, `)

    decide("keep-longer")
    refused = run_command(apply_command)
    expect refused.exit_code == 1 and refused.stdout.starts_with("refused")

    write_file("list", list)
    decide("rename-source")
    expect run_command(apply_command).exit_code == 0
    renamed = bobs_repository.map(entry => entry.replace("bob/p/.git", "ann/p/.git (from bob)"))
    expect entries() == renamed + anns_repository + ["ann/p/readme=2"]
  })
}

test "a repository that adds nothing collapses" with scenarios {
  with_trees(["ann/.git/HEAD=main", "ann/.git/config=1", "bob/.git/HEAD=main"], () => {
    stdout = "identical  \".git/HEAD\": kept the target's\nTotal: 1 identical.\n"
    expect run_command(merge_command) == CommandResult { stdout }
    expect entries() == ["ann/.git/HEAD=main", "ann/.git/config=1"] and read_file("list") is none
  })
}

test "repositories of every two samples are poured as the model says" with scenarios {
  run_as_written()
  set_time_limit(120s)
  var trees = model.Trees { bob: Tree(), ann: Tree() }
  for one in SampleEntry.all {
    for name in ["only bob", "only ann"] {
      model.add(edit trees.bob, "{name}/{one.name}/.git/refs", :folder)
      model.add(edit trees.ann, "{name}/{one.name}/.git/refs", :folder)
    }

    model.add(edit trees.bob, "only bob/{one.name}/.git/x", one.entry)
    model.add(edit trees.ann, "only ann/{one.name}/.git/x", one.entry)
    for other in SampleEntry.all {
      model.add(edit trees.bob, "{one.name} on {other.name}/.git/refs/x", one.entry)
      model.add(edit trees.ann, "{one.name} on {other.name}/.git/refs/x", other.entry)
    }
  }

  for name in [".git", ".GIT", ".github", "bare.git"] {
    model.add(edit trees.bob, "{name}/x", :file("1"))
    model.add(edit trees.ann, "{name}/x", :file("2"))
  }

  layout = each(Layout.one_disk, Layout.two_disks)
  expect_to_match_model(trees, layout, each(model.Ask.all), each(Answer.all))
}

test "a repository isn't entered by another spelling, on a disk that ignores case" with scenarios {
  with_trees(["ann/.git/a=1", "bob/.GIT/b=2"], () => {
    main_host().edit_disk(disk => disk.ignores_case = true)
    expect run_command(merge_command).exit_code == 1
    expect entries() == ["ann/.git/a=1", "bob/.GIT/b=2"]
  })
}

// Earlier versions listed the clashes inside two repositories one by one.
test "a decision about something inside a repository is refused" with scenarios {
  (path, word) = (each("x", "refs/x"), each("rename-source", "rename-target", "keep-longer"))
  with_decision(["ann/p/git/{path}=1", "bob/p/git/{path}=12"], word, () => {
    empty_both_folders()
    set_up(["ann/p/.git/{path}=1", "bob/p/.git/{path}=12"])
    (before, list) = (entries(), read_list().replace("p/git", "p/.git"))
    write_file("list", list)
    run = run_command(apply_command)
    expect entries() == before and read_list() == list
    expect run.exit_code == 1 and run.stdout.starts_with("refused")
  })
}

test "a line about something inside a repository changes nothing there" with scenarios {
  with_trees(["ann/.git/x=2", "bob/.git/x=1"], () => {
    write_file("list", list_line(each("rename-source", "rename-target"), ".git/x"))
    expect merge_as_planned("--decided").stdout.contains(`obsolete   ".git/x"`)
    expect entries() == ["ann/.git/x=2", "bob/.git/x=1"]
    expect clash_lines().map(line => path_in(line)) == [".git"]
  })
}

test "nothing that's saved during a collapse reaches the target's repository" with scenarios {
  run_as_written()
  (path, written) = (each("bob/.git/refs/a", "bob/.git/refs/new"), each("12", "2"))
  with_trees([], () => {
    harms = count_harms(
      () => {
        empty_both_folders()
        set_up(["ann/.git/refs/a=1", "bob/.git/refs/a=1"])
        "{merge_command} --ask nothing"
      },
      () => if read_file("bob/.git/refs/a") is not none { write_file(path, written) },
      _ => entries().filter(entry => entry.starts_with("ann/.git/")) != ["ann/.git/refs/a=1"],
    )

    expect harms == 0
  })
}

test "a repository's collapse that's interrupted is finished by the next run" with scenarios {
  set_time_limit(120s)
  with_trees(["ann/.git/refs/a=1", "bob/.git/refs/a=1"], () => {
    _ = simulate(() => run_command(merge_command))
    expect run_command(merge_command).exit_code == 0
    expect entries() == ["ann/.git/refs/a=1"]
  })
}

// The next run would take the two parts for two repositories.
test "a repository that only the source has isn't split between disks" with scenarios {
  with_trees(["bob/p/.git/HEAD=main", "bob/p/.git/refs/", "bob/p/readme=1"], () => {
    put_source_on_another_disk()
    var writers = obstruct(each_stuck(), "bob/p/.git/index")
    repository = entries().filter(entry => entry.contains(".git"))
    expect run_command(merge_command).exit_code == 3
    expect entries() == ["ann/p/readme=1"] + repository
    close_all(edit writers)
  })
}

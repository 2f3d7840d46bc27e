// Carrying out written decisions, and refusing those whose sides have changed.
import file_details
import io
import server/scenarios {
  CommandResult, main_host, power_loss, read_file, remove_file, run_command, wait, write_file,
}
import /src/main { with_trees }
import ./helpers/commands { apply_command, decided_command, deciding_command, merge_command }
import ./helpers/lists { list_afresh, read_list, with_decision }
import ./helpers/machine { Layout, Writing, arrange, empty_both_folders, entries, set_up, write_as }
import ./helpers/samples { Decided }
import ./helpers/sweeps { count_harms }

test "each decision is carried out, and then the list and the emptied folders go" with scenarios {
  decided = each(Decided.all)
  with_decision(decided.before, decided.word, () => {
    arrange(each(Layout.all))
    expect run_command(deciding_command()).exit_code == 0
    expect entries() == decided.after and read_file("list") is none

    // A power cut can't undo what has left the list, or make the source look unfinished.
    power_loss()
    expect entries() == decided.after
  })
}

test "what's refused or put off stays in the list, and the rest is applied" with scenarios {
  with_decision(
    ["ann/a=1", "bob/a=2", "ann/b=1", "bob/b=12", "ann/c/", "bob/c=1"],
    "keep-longer",
    () => {
      list = read_list().replace(`keep-longer  "c"`, `later "c"`) + "# ask Bob\n"
      write_file("list", list)
      stdout = """
        refused    "a": neither continues the other, so both have to be kept
        applied    "b": kept the source's
        unsettled  "c"
        Total: 1 applied, 1 refused, 1 unsettled.

        """
      expect run_command(apply_command) == CommandResult { exit_code: 1, stdout }
      expect entries() == ["ann/a=1", "ann/b=12", "ann/c/", "bob/a=2", "bob/c=1"]
      expect read_list().lines() == list.lines().filter(line => not line.contains(`"b"`))
    },
  )
}

test "keep-longer is refused for two of different kinds, or two links" with scenarios {
  (one, other) = each(
    ("x=", "x/"),
    ("x=1", "x/a=12"),
    ("x=a", "x -> ab"),
    ("x -> a", "x/a=1"),
    ("x -> a", "x -> ab"),
  )
  (first, second) = each(("ann", "bob"), ("bob", "ann"))
  with_decision(["{first}/{one}", "{second}/{other}"], "keep-longer", () => {
    (before, list) = (entries(), read_file("list"))
    stdout = """
      refused    "x": neither continues the other, so both have to be kept
      Total: 1 refused.

      """
    expect run_command(apply_command) == CommandResult { exit_code: 1, stdout }
    expect entries() == before and read_file("list") == list
  })
}

test "a decision counts as applied even if its emptied folder can't be removed" with scenarios {
  with_decision(["ann/d/x=1", "bob/d/x=2"], "rename-source", () => {
    main_host().run_function(() => file_details.chmod("bob", 0o555))
    stdout = """
      applied    "d/x": kept both, and the source's is now "x (from bob)"
      Total: 1 applied, 1 failed.

      """
    stderr = "pour: couldn't remove an emptied folder: \"bob/d\": access is denied\n"
    expect run_command(apply_command) == CommandResult { exit_code: 3, stdout, stderr }
    expect entries() == ["ann/d/x (from bob)=2", "ann/d/x=1", "bob/d/"]
    expect read_file("list") is none
  })
}

test "a decision is refused if either side has changed" with scenarios {
  with_decision(["ann/d/x/a=1", "bob/d/x=2"], each("rename-source", "rename-target"), () => {
    (side, path) = each(("source", "bob/d/x"), ("target", "ann/d/x/a"), ("target", "ann/d/x/new"))
    if each(true, false) and read_file(path) is not none {
      remove_file(path)
    } else {
      write_file(path, "3")
    }

    (before, list) = (entries(), read_file("list"))
    stdout = "refused    \"d/x\": the {side}'s has changed since it was listed\nTotal: 1 refused.\n"
    expect run_command(apply_command) == CommandResult { exit_code: 1, stdout }
    expect entries() == before and read_file("list") == list
  })
}

table Rewritten  | listed: Str | now: Str {
  same_size      | "x=1"       | "x=2"
  grown          | "x=1"       | "x=12"
  link_text      | "x -> a"    | "x -> b"
  file_to_link   | "x=a"       | "x -> a"
  file_to_folder | "x="        | "x/"
  deep_file      | "x/a/b=1"   | "x/a/b=2"
  inner_name     | "x/a=1"     | "x/b=1"
  inner_link     | "x/a -> b"  | "x/a -> c"
  inner_folder   | "x/"        | "x/a/"
}

test "every choice is refused after any change of kind or contents, on either side" with scenarios {
  (changed, other, side) = each(("bob", "ann", "source"), ("ann", "bob", "target"))
  rewritten = each(Rewritten.all)
  word = each("rename-source", "rename-target", "keep-longer")
  with_decision(["{changed}/{rewritten.listed}", "{other}/x=123"], word, () => {
    main_host().run_function(() => io.Folder.open_to_edit(".").remove_tree("{changed}/x"))
    set_up(["{changed}/{rewritten.now}"])

    (before, list) = (entries(), read_file("list"))
    stdout = "refused    \"x\": the {side}'s has changed since it was listed\nTotal: 1 refused.\n"
    expect run_command(apply_command) == CommandResult { exit_code: 1, stdout }
    expect entries() == before and read_file("list") == list
  })
}

test "a decision is refused if the folders are given the other way round" with scenarios {
  with_decision(["ann/x=1", "bob/x=2"], "rename-source", () => {
    expect run_command("apply ann bob list").exit_code == 1
    expect entries() == ["ann/x=1", "bob/x=2"]
  })
}

test "a decision is refused if its folder has become a link" with scenarios {
  with_decision(["ann/d/x=1", "bob/d/x=2"], "rename-source", () => {
    main_host().run_function(() => io.rename("ann/d", "ann/moved"))
    set_up(["ann/d -> moved"])
    expect run_command(apply_command).stdout.contains("its folder has gone")
    expect entries() == ["ann/d -> moved", "ann/moved/x=1", "bob/d/x=2"]
  })
}

test "a new time or mode doesn't void a decision" with scenarios {
  with_decision(["ann/x/a=1", "bob/x=2"], "rename-source", () => {
    wait(1m)
    set_up(["ann/x/a=1", "bob/x=2"])
    main_host().run_function(() => file_details.chmod("bob/x", 0o400))
    expect run_command(apply_command).exit_code == 0
    expect entries() == ["ann/x (from bob)=2", "ann/x/a=1"]
  })
}

// Counts the points of a run at which a write to `changed` comes too late to refuse the decision.
fn count_late_points(
  command: Str,
  files: [Text],
  word: Str,
  changed: Str,
  writing: Writing,
) -> Int {
  count_harms(
    () => {
      empty_both_folders()
      set_up(files)
      list_afresh(word)
      command
    },
    () => write_as(writing, changed, "3"),
    _ => read_file("list") is none,
  )
}

// `changed` is written to during the run, and `slow` is read after it.
table Overtaken | changed: Str | slow: Str | others: List<Text> {
  source_file   | "bob/x"      | "ann/x"   | []
  by_a_folder   | "bob/x"      | "ann/x/z" | []
  in_the_source | "bob/x/a/b"  | "bob/x/z" | ["ann/x=2"]
  in_the_target | "ann/x/a/b"  | "ann/x/z" | ["bob/x=2"]
}

test "a longer read gives a change no more time to slip past a decision" with scenarios {
  run_as_written()
  set_time_limit(120s)
  (case, writing) = (each(Overtaken.all), each(Writing.all))
  (command, word) = each(
    (apply_command, "rename-source"),
    (apply_command, "rename-target"),
    (decided_command, "rename-source"),
  )

  with_trees([], () => {
    late_points = [1, 200_000].map(size => {
      files: List<Text> = ["{case.changed}=2", "{case.slow}={"1".repeat(size)}"]
      count_late_points(command, files + case.others, word, case.changed, writing)
    })

    expect late_points[1] == late_points[0]
  })
}

fn without_dates(list: Str) -> Text {
  parts = list.split_text(" UTC").list()
  parts[..parts.size - 1].map(part => part.cut_last(',').0).join("") + parts[parts.size - 1]
}

test "a file that's rewritten while it's listed never gets a fingerprint of both versions"
    with scenarios {
  run_as_written()
  (earlier, later) = ("1".repeat(200_000), "2".repeat(200_000))
  with_trees(["ann/x/"], () => {
    lists = [earlier, later].map(contents => {
      write_file("bob/x", contents)
      list_afresh("later")
      without_dates(read_list())
    })

    harms = count_harms(
      () => {
        write_file("bob/x", earlier)
        if read_file("list") is not none { remove_file("list") }
        merge_command
      },
      () => write_as(:in_place, "bob/x", later),
      _ => read_file("list") is some(list) and not lists.has(without_dates(list)),
    )

    expect harms == 0
  })
}

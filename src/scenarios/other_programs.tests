// Other programs that change the two folders during a run.
import file_details
import io
import server/scenarios { main_host, read_file, write_file }
import /src/main { with_trees }
import ./helpers/commands { apply_command, decided_command, merge_command }
import ./helpers/lists { list_afresh }
import ./helpers/machine {
  Layout, Writing, arrange, entries, expect_nothing_lost, set_up, write_as, write_in_place,
}
import ./helpers/samples { Risky }
import ./helpers/sweeps { count_harms, run_with_meddling }

test "a save that comes at any point of the run isn't lost" with scenarios {
  with_trees(["ann/a=old", each("bob/a=old", "bob/a=older")], () => {
    path = each("ann/a", "bob/a")
    (_, saved) = run_with_meddling(merge_command, 110, () => write_file(path, "new"))
    if saved is not none { expect entries().any(entry => entry.ends_with("=new")) }
  })
}

// The writer has the file open only for a moment, so all that shows is its new size or time.
test "a write during the last comparison keeps the copy from being dropped" with scenarios {
  run_as_written()
  written = each("old and new", "new")
  with_trees([], () => {
    losses = count_harms(
      () => {
        set_up(["ann/a=old", "bob/a=old"])
        merge_command
      },
      () => write_in_place("bob/pour-aside~a", written),
      wrote => wrote and read_file("bob/a") != written,
    )

    // Nothing can show a write that comes between the last look and the removal.
    expect losses == 1
  })
}

test "two files that stop extending each other during a run don't trade places" with scenarios {
  run_as_written()
  (command, writing) = (each(merge_command, apply_command, decided_command), each(Writing.all))

  // Nothing can show a write that comes between the last look at that file and the swap.
  (path, written, traded, unseen) = each(
    ("ann/log", "one ann", ("one two", "one ann"), 1),
    ("ann/log", "ann", ("one two", "ann"), 1),
    ("bob/log", "bob two", ("bob two", "one"), 2),
  )

  with_trees([], () => {
    harms = count_harms(
      () => {
        set_up(["ann/log=one", "bob/log=one two"])
        if command != merge_command { list_afresh("keep-longer") }
        command
      },
      () => write_as(writing, path, written),
      _ => read_file("ann/log") == traded.0 and read_file("bob/log") == traded.1,
    )

    expect harms == unseen
  })
}

test "a name that someone takes during the run is never written over" with scenarios {
  set_time_limit(120s)
  (files, name) = each(
    (Risky.divergent.files, "ann/x (from bob)"),
    (Risky.source_longer.files, "ann/x (from ann)"),
    (Risky.source_longer.files, "ann/x"),
    (Risky.branch.files, "ann/d/y"),
  )
  with_trees(files, () => {
    arrange(each(Layout.one_disk, Layout.two_disks))
    before = entries()
    (_, took) = run_with_meddling(merge_command, 200, () => {
      is_free = read_file(name) is none
      if is_free { write_file(name, "mine") }
      is_free
    })

    expect_nothing_lost(before)
    if took is some(true) { expect read_file(name) == "mine" }
  })
}

test "a folder that's swapped for a link during the run doesn't lead the run outside"
    with scenarios {
  set_time_limit(120s)
  outside: List<Text> = ["outside/x=1", "outside/y=2"]
  with_trees(outside + ["ann/d/x=12", "bob/d/x=1", "bob/d/y=3"], () => {
    arrange(each(Layout.one_disk, Layout.two_disks))
    top = each("ann", "bob")
    _ = run_with_meddling(merge_command, 200, () => main_host().run_function(() => {
      here = io.Folder.open_to_edit(".")
      if here.exists("{top}/d") {
        here.rename("{top}/d", "{top}/was d")
        file_details.make_symlink_below(here, "{top}/d", "../outside")
      }
    }))

    expect entries().filter(entry => entry.starts_with("outside/")) == outside
    expect_nothing_lost(["x=12", "y=3"])
  })
}

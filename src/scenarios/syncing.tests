// A copy is only dropped for a file that has reached the disk.
import file_details
import io
import system
import server/scenarios { main_host, power_loss, read_file, run_command, wait }
import /src/main { with_trees }
import /src/names { Labels }
import /src/syncing
import /src/trees { Pair, Start }
import ./helpers/commands { deciding_command, merge_command, plan_command }
import ./helpers/lists { list_afresh }
import ./helpers/machine {
  Layout, arrange, deny, expect_nothing_lost, try_both_ways_to_sync, write_unsynced,
}
import ./helpers/sweeps { expect_power_cuts_to_spare, run_with_meddling }

test "a duplicate isn't dropped for a file that hasn't reached the disk" with scenarios {
  with_trees(["bob/x=precious"], () => {
    try_both_ways_to_sync()
    main_host().run_function(() => io.save("ann/x", "precious", durable: false))
    _ = simulate(() => run_command(merge_command))
    power_loss()
    expect_nothing_lost(["x=precious"])
  })
}

// Returns the command that keeps the longer of two files, by itself or by a written decision.
fn command_to_keep_longer() -> Text {
  if each(true, false) { return merge_command }
  list_afresh("keep-longer")
  deciding_command()
}

test "a shorter file isn't dropped for a longer that hasn't reached the disk" with scenarios {
  (shorter, longer) = each(("ann/x", "bob/x"), ("bob/x", "ann/x"))
  with_trees(["{shorter}=one", "{longer}=one two"], () => {
    arrange(each(Layout.all))
    try_both_ways_to_sync()
    command = command_to_keep_longer()

    // The longer is made anew, so that there's no older version for a power cut to bring back.
    main_host().run_function(() => io.Folder.open_to_edit(".").remove(longer))
    write_unsynced(longer, "one two")
    wait(each(0s, 5s))
    expect_power_cuts_to_spare(["{shorter}=one"], command)
  })
}

test "a duplicate isn't dropped for an unsynced file on a disk below the target" with scenarios {
  // With this many files, only the target's own disk is synced at the start.
  others = List.filled_by(40, number => "ann/{number}=")
  with_trees(others + ["ann/d/", "bob/d/x=precious"], () => {
    main_host().edit_disk(disk => disk.mount("ann/d"))
    write_unsynced("ann/d/x", "precious")
    wait(5s)
    expect run_command(merge_command).exit_code == 0
    power_loss()
    expect read_file("ann/d/x") == "precious"
  })
}

test "a duplicate isn't dropped for an unsynced file that arrived during the run" with scenarios {
  with_trees(["bob/x=precious"], () => {
    _ = run_with_meddling(merge_command, 50, () => if read_file("ann/x") is none {
      write_unsynced("ann/x", "precious")

      // A copy that `cp -p` makes has the original's time.
      long_ago = system.FileTime.from_seconds(0)
      main_host().run_function(() => {
        file_details.set_metadata(io.Folder.open_to_edit("ann"), "x", modified: long_ago)
      })
    })

    power_loss()
    expect_nothing_lost(["x=precious"])
  })
}

// FAT keeps times in steps of 2 s, so a file that's written during a run can look older than it.
test "a file that looks a moment older than the run is synced all the same" with scenarios {
  with_trees([], () => {
    write_unsynced("ann/x", "precious")
    wait(1900ms)
    main_host().run_function(() => {
      (source, target) = (io.Folder.open_to_edit("bob"), io.Folder.open_to_edit("ann"))
      start = Start { time: Clock.now(), target_disk: file_details.metadata_of(target).device }
      syncing.sync_if_missed(Pair(source, target, start, Labels.of_paths("/bob", "/ann")), "x")
    })

    power_loss()
    expect read_file("ann/x") == "precious"
  })
}

test "whatever can't be read in the target, the rest is synced before a copy is dropped"
    with scenarios {
  others = List.filled_by(each(0, 40), number => "ann/other {number}=")
  private = each("ann/a", "ann/d/a", "ann/d/e/z", "ann/d/p")
  files: List<Text> = ["ann/a=1", "ann/d/a=1", "ann/d/e/z=1", "ann/d/p/a=1", "bob/d/e/x=precious"]
  with_trees(files + others, () => {
    try_both_ways_to_sync()
    write_unsynced("ann/d/e/x", "precious")
    wait(5s)
    deny([private])
    expect run_command(plan_command).exit_code == 0
    expect run_command(merge_command).exit_code == 0

    power_loss()
    deny([])
    expect read_file("ann/d/e/x") == "precious" and read_file("bob/d/e/x") is none
  })
}

test "what's poured into a target that has just been made survives a power cut" with scenarios {
  with_trees(["bob/x=1"], () => {
    arrange(each(Layout.all))
    try_both_ways_to_sync()
    main_host().run_function(() => io.make_folders("new", durable: false))
    expect run_command("merge bob {each("new", "new/", "new/.")} list").exit_code == 0
    power_loss()
    expect read_file("new/x") == "1"
  })
}

test "the new folders on the way to a target survive a power cut, however it's named"
    with scenarios {
  with_trees(["bob/x=1"], () => {
    arrange(each(Layout.all))
    main_host().run_function(() => {
      file_details.make_symlink("new/inner", "shortcut")
      io.make_folders("new/inner/below", durable: false)
    })

    target = each("new/inner", "new/inner/.", "new/inner/below/..", "shortcut")
    expect run_command("merge bob {target} list").exit_code == 0
    power_loss()
    expect read_file("new/inner/x") == "1"
  })
}

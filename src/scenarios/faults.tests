// Kills, power cuts and failing disks.
import server/scenarios { CommandResult, power_loss, read_file, run_command }
import /src/main { with_trees }
import ./helpers/commands { apply_command, decided_command, deciding_command, merge_command }
import ./helpers/lists { decide, read_list, with_decision }
import ./helpers/machine { Layout, arrange, entries, expect_nothing_lost }
import ./helpers/samples { Decided, Risky }
import ./helpers/sweeps { expect_power_cuts_to_spare, run_with_failing_call }

test "a kill, a power loss or a failing disk loses nothing, and a second run finishes"
    with scenarios {
  set_time_limit(120s)
  with_trees(each(Risky.all).files, () => {
    arrange(each(Layout.all))
    before = entries()
    code = simulate(() => run_command(merge_command).exit_code)
    expect_nothing_lost(before)
    if code == 0 { expect entries().all(entry => entry.starts_with("ann/")) }

    expect run_command(merge_command).exit_code == 0
    power_loss()
    expect_nothing_lost(before)
    expect entries().all(entry => entry.starts_with("ann/"))
  })
}

test "a merge that meets a failing call says so, unless it did everything" with scenarios {
  set_time_limit(120s)
  with_trees(each(Risky.all).files, () => {
    arrange(each(Layout.all))
    before = entries()
    code = run_with_failing_call(merge_command, 200).exit_code
    if code == 2 { expect entries() == before } else { expect code is 0 | 3 }
    power_loss()
    expect_nothing_lost(before)
    if code == 0 { expect entries().all(entry => entry.starts_with("ann/")) }
  })
}

test "a power cut after any change of a merge loses nothing" with scenarios {
  with_trees(each(Risky.all).files, () => {
    arrange(each(Layout.all))
    expect_power_cuts_to_spare(entries(), merge_command)
  })
}

test "a decision that's interrupted loses nothing" with scenarios {
  set_time_limit(120s)
  decided = each(Decided.all)
  with_decision(decided.before, decided.word, () => {
    arrange(each(Layout.one_disk, Layout.two_disks))
    before = entries()
    _ = simulate(() => run_command(apply_command))
    expect_nothing_lost(before)
  })
}

test "a power cut after any change of a decision loses nothing" with scenarios {
  decided = each(Decided.all)
  with_decision(decided.before, decided.word, () => {
    arrange(each(Layout.all))
    expect_power_cuts_to_spare(entries(), deciding_command())
  })
}

test "--decided can be given again after a kill, a power loss or a failing disk" with scenarios {
  set_time_limit(120s)
  decided = each(Decided.all)
  with_decision(decided.before, decided.word, () => {
    layout = each(Layout.one_disk, Layout.two_disks)
    arrange(layout)
    before = entries()
    _ = simulate(() => run_command(decided_command))
    expect_nothing_lost(before)

    // After a swap, each side has the other's contents, so the decision has to be written again.
    is_swapped = decided is :source_longer
      and read_file("ann/d/e/x") == "12"
      and entries().any(entry => entry.starts_with("bob/") and entry.ends_with("x=1"))
    if is_swapped {
      expect run_command(decided_command).stdout.starts_with("refused")
      decide(decided.word)
    }

    // The list goes with its last clash, even if the disk failed to remove an emptied folder.
    if read_file("list") is none {
      expect run_command(merge_command) == CommandResult { stdout: "Nothing to do.\n" }
    } else {
      expect run_command(decided_command).exit_code == 0
    }

    expect read_file("list") is none
    expect decided.after.all(entry => entries().has(entry))

    // A power cut after a failed sync can bring back the source's name, and so leave an extra copy.
    if layout is :one_disk {
      expect entries().filter(entry => entry != "ann/x (from bob 2)=2") == decided.after
    }
  })
}

test "whichever call fails, a decision leaves the list only if it was carried out" with scenarios {
  run_as_written()
  set_time_limit(120s)
  with_decision(["ann/d/x=1", "bob/d/x=2"], "rename-source", () => {
    list = read_list()
    code = run_with_failing_call(decided_command, 200).exit_code
    power_loss()
    expect code is 0 | 2 | 3
    if code == 0 { expect entries() == ["ann/d/x (from bob)=2", "ann/d/x=1"] }
    expect if read_file("list") is some(left) {
      left == list and code != 0
    } else {
      read_file("ann/d/x (from bob)") == "2"
    }
  })
}

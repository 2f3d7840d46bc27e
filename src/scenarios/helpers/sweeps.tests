// Makes something happen at each point of a run in turn.
import sim
import server/scenarios { main_host, run_command, wait }
import ./commands { merge_command }

// How many ways to lose what wasn't synced are tried at each power cut.
const ways_to_lose = 32

// Runs a command, and returns what a power cut after its first `changes` changes to the disk could
// have left: each file's bytes, by its path. If it makes fewer changes, the cut comes at its end.
fn left_by_power_cut(command: Str, changes: Int) -> List<Map<Text, List<u8>>> {
  main_host().edit_disk(disk => disk.snapshot_at = changes)
  expect run_command(command).exit_code == 0
  main_host().edit_disk(disk => List.filled_by(ways_to_lose, seed => {
    var restarted = disk.at_snapshot()
    restarted.restart(seed)
    restarted.files
  }))
}

fn was_cut_short() -> Bool { main_host().edit_disk(disk => disk.has_snapshot()) }

// Runs the command, and cuts the power after each of its changes in turn. Of the entries that were
// `durable` before, the target's contents have to be in the target, and the source's in either
// tree.
pub fn expect_power_cuts_to_spare(durable: [Text], command: Str) {
  changes = each(0..=40)
  for files in left_by_power_cut(command, changes) {
    for entry in durable {
      (path, some(contents)) = entry.cut('=') else continue
      tree = if path.starts_with("ann/") { "ann/" } else { "" }
      expect files.any((kept, bytes) => kept.starts_with(tree) and bytes.starts_with(contents))
    }
  }

  if changes == 40 { expect not was_cut_short() }  // So no change was left out.
}

// Runs a command once for each of its file operations, and calls `meddle` just before that one.
// `start` sets the scene and returns the command. Returns after how many runs `is_harmed` held.
pub fn count_harms(start: fn() -> Text, meddle: concurrent fn(), is_harmed: fn() -> Bool) -> Int {
  var harms = 0, operation = 0
  loop {
    operation += 1
    command = start()
    wait(1s)  // So that a write gives a file a new time.
    (_, meddled) =
      sim.pause_at_file_operation(operation, 1m, () => run_command(command), _ => meddle())
    if meddled is none { return harms }
    if is_harmed() { harms += 1 }
  }
}

// Runs a merge once for each of its file operations, and calls `meddle` just before that one.
// Returns what `meddle` did, or none if the merge had ended.
pub fn meddle_in_merge<T: Owned>(meddle: concurrent fn() -> T) -> T? {
  operation = each(1..=200)
  (_, result) =
    sim.pause_at_file_operation(operation, 1m, () => run_command(merge_command), _ => meddle())
  if operation == 200 { expect result is none }  // So no operation was left out.
  result
}

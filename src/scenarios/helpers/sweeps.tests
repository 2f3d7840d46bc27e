// Makes something happen at each point of a run in turn.
import sim
import server/scenarios { CommandResult, main_host, run_command, wait }

// How many ways to lose what wasn't synced are tried at each power cut.
const ways_to_lose = 32

// Runs a command, and returns what a power cut after its first `changes` changes to the disk could
// have left: each file's bytes, by its path. If it makes fewer changes, the cut comes at its end.
fn left_by_power_cut(command: Str, changes: Int) -> List<Map<Text, List<u8>>> {
  main_host().edit_disk(disk => disk.snapshot_at = changes)
  expect run_command(command).exit_code == 0
  main_host().edit_disk(disk => List.filled_by(ways_to_lose, seed => {
    var restarted = disk.at_snapshot()
    restarted.restart(seed)
    restarted.files
  }))
}

fn was_cut_short() -> Bool { main_host().edit_disk(disk => disk.has_snapshot()) }

// Runs the command, and cuts the power after each of its changes in turn. Of the entries that were
// `durable` before, the target's contents have to be in the target, and the source's in either
// tree.
pub fn expect_power_cuts_to_spare(durable: [Text], command: Str) {
  changes = each(0..=40)
  for files in left_by_power_cut(command, changes) {
    for entry in durable {
      (path, some(contents)) = entry.cut('=') else continue
      tree = if path.starts_with("ann/") { "ann/" } else { "" }
      expect files.any((kept, bytes) => kept.starts_with(tree) and bytes.starts_with(contents))
    }
  }

  if changes == 40 { expect not was_cut_short() }  // So no change was left out.
}

// Runs a command with one call to the disk failing, and repeats the test for each of them. It has
// to make no more than `limit` calls.
pub fn run_with_failing_call(command: Str, limit: Int) -> CommandResult {
  call = each(0..=limit)
  main_host().edit_disk(disk => disk.failing_calls = [call])
  run = run_command(command)
  was_reached = main_host().edit_disk(disk => replace(edit disk.failing_calls, []).is_empty())
  if call == limit { expect not was_reached }  // So no call was left out.
  run
}

// Runs a command, and calls `meddle` just before the file operation of this number. Also returns
// what `meddle` did, or none if the command had ended by then.
fn meddle_at<T: Owned>(
  operation: Int,
  command: Str,
  meddle: concurrent fn() -> T,
) -> (CommandResult, T?) {
  sim.pause_at_file_operation(operation, 1m, () => run_command(command), _ => meddle())
}

// Repeats the test with `meddle` before each file operation. There have to be fewer than `limit`.
pub fn run_with_meddling<T: Owned>(
  command: Str,
  limit: Int,
  meddle: concurrent fn() -> T,
) -> (CommandResult, T?) {
  operation = each(1..=limit)
  (run, meddled) = meddle_at(operation, command, meddle)
  if operation == limit { expect meddled is none }  // So no operation was left out.
  (run, meddled)
}

// Makes all of those runs within one test, so that it can count over them. `start` sets the scene
// for each and returns the command, and `inspect` sees how it ended.
pub fn meddle_in_turn<T: Owned>(
  start: fn() -> Text,
  meddle: concurrent fn() -> T,
  inspect: fn(CommandResult, T),
) {
  var operation = 0
  loop {
    operation += 1
    (run, some(meddled)) = meddle_at(operation, start(), meddle) else return
    inspect(run, meddled)
  }
}

// Meddles in turn, and returns after how many runs `is_harmed` held. It's told what `meddle` did.
pub fn count_harms<T: Owned>(
  start: fn() -> Text,
  meddle: concurrent fn() -> T,
  is_harmed: fn(T) -> Bool,
) -> Int {
  var harms = 0
  meddle_in_turn(
    () => {
      command = start()
      wait(1s)  // So that a write gives a file a new time.
      command
    },
    meddle,
    (_, meddled) => if is_harmed(meddled) { harms += 1 },
  )

  harms
}

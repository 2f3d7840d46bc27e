// The commands that the tests give, and the ways to run them.
import io
import server/scenarios { CommandResult, main_host, read_file, remove_file, run_command, wait }
import ./machine { all_metadata }

pub const plan_command = "plan bob ann list"
pub const merge_command = "merge bob ann list"
pub const decided_command = "merge bob ann list --decided"
pub const apply_command = "apply bob ann list"

pub const advice = "Write your decisions in \"list\", and then run `pour apply`.\n"
pub const only_a_plan = "This is only a plan: neither folder has changed.\n"

// Each of the commands that carry out decisions.
pub fn deciding_command() -> Text { each(apply_command, decided_command) }

// Plans and then merges, and returns the merge's result. The plan has to change nothing, and to
// give the merge's output, list and exit code. With --decided, it has to leave the list untouched.
pub fn merge_as_planned(options: Str = "") -> CommandResult {
  (before, list_before) = (all_metadata(), list_stat())
  is_decided = options.contains("--decided")
  wait(1s)  // So that any change would show in a time.
  planned = run_command("{plan_command} {options}")
  expect all_metadata() == before
  list = read_file("list")
  if is_decided {
    expect list_stat() == list_before
  } else if list is not none {
    remove_file("list")
  }

  run = run_command("{merge_command} {options}")
  stdout = run.stdout.replace("`pour apply`", "`pour merge --decided`") + only_a_plan
  expect planned == CommandResult { ..run, stdout }
  if not is_decided { expect read_file("list") == list }
  run
}

fn list_stat() -> io.Stat? { main_host().run_function(() => io.stat("list")) }

// Carries out the list by each command in turn, and leaves the advice out of what it printed.
pub fn follow_list() -> CommandResult {
  if each(true, false) { return run_command(apply_command) }
  run = merge_as_planned("--decided")
  CommandResult { ..run, stdout: run.stdout.replace(advice, "") }
}

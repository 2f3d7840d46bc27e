// Tells the user what happened to each path, and keeps count.
import io
import ./failures { Failure }
import ./quoting { quote }

pub table Outcome | label: Str  | leaves_work: Bool {
  moved           | "moved"     | false
  identical       | "identical" | false
  extended        | "extended"  | false
  divergent       | "divergent" | false
  different_kinds | "unlike"    | false
  applied         | "applied"   | false
  refused         | "refused"   | true
  unsettled       | "unsettled" | true
  obsolete        | "obsolete"  | false
}

pub type Report {
  counts: Map<Outcome, Int> = Map(),
  errors: Size = 0,
  needs_all_closed: Bool = false,
}

pub fn Report.new() -> Report { Report {} }

pub fn Report.add(edit self, outcome: Outcome, path: Str, detail: Str = "") {
  @counts.increment(outcome)
  line = "{outcome.label.pad_end(9)}  {quote(path)}"
  Console.print(if detail.is_empty() { line } else { "{line}: {detail}" })
}

// `task` says what couldn't be done, as in "save the list".
pub fn Report.add_failure(edit self, task: Str, failure: Failure) {
  @errors += 1
  if failure.needs_all_closed { @needs_all_closed = true }
  io.print_error("pour: couldn't {task}: {failure.message}")
}

// Prints the totals, and returns the exit code.
pub fn Report.finish(self) -> u8 {
  claim result == @exit_code()

  if @needs_all_closed {
    io.print_error("pour: have everyone close their files, and then run again with --all-closed")
  }

  var totals = List<Text>()
  for outcome in Outcome.all {
    if @counts.get(outcome) is some(count) { totals.push("{count} {outcome.label}") }
  }

  if @errors > 0 { totals.push("{@errors} failed") }
  Console.print(if totals.is_empty() { "Nothing to do." } else { "Total: {totals.join(", ")}." })
  @exit_code()
}

pub fn Report.exit_code(self) -> u8 {
  // It's finished exactly if nothing failed, was refused or is left to decide.
  claim (result == 0)
    == (@errors == 0 and not @counts.has(:refused) and not @counts.has(:unsettled))

  if @errors > 0 { 3 } else if @counts.any((outcome, _) => outcome.leaves_work) { 1 } else { 0 }
}

// Runs the commands, and compares what they leave with the model.
import server/scenarios { read_file, run_command, write_file }
import /src/main { with_trees }
import /src/model { Answer }
import ./commands { advice, apply_command, decided_command, merge_as_planned, plan_command }
import ./lists { after_quotes, clash_lines, decide, name_in, path_in }
import ./machine { Layout, arrange, empty_both_folders, entries, expect_nothing_lost, set_up }

// Merges, writes `answer` on every line of the list and applies it. After each command, the disk
// and the exit code have to be the model's, and what's outside the two folders has to be as it was.
pub fn expect_to_match_model(trees: model.Trees, layout: Layout, ask: model.Ask, answer: Answer) {
  outside: List<Text> = ["outside/a=x"]
  before = trees.written_out() + outside
  with_trees(before, () => {
    arrange(layout)
    merged = trees.poured(ask, :later)
    code = merge_as_planned("--ask {ask.name}").exit_code
    expect entries() == merged.written_out() + outside
    expect (code, read_file("list") is none)
      == if merged.bob.is_empty() { (0, true) } else { (1, false) }

    if code == 1 {
      decide(answer.word)
      applied = trees.poured(ask, answer)
      last_code = run_command(apply_command).exit_code
      expect entries() == applied.written_out() + outside
      expect (last_code, read_file("list") is none)
        == if applied.bob.is_empty() { (0, true) } else { (1, false) }
    }

    expect_nothing_lost(before)
  })
}

// Lists every clash of `earlier`, and writes the `answers` on its lines in turn, from the last line
// to the first. No answer takes that line out. A line that renames gets one of the `names` in the
// same way. Then the trees become those of `now`.
pub fn expect_decided_to_match_model(
  earlier: model.Trees,
  answers: [Answer?],
  now: model.Trees,
  layout: Layout,
  ask: model.Ask,
  names: List<Text?> = [none],
) {
  outside: List<Text> = ["outside/a=x"]
  (first, second) = (earlier.written_out(), now.written_out() + outside)
  with_trees(first, () => {
    _ = run_command("{plan_command} --ask extended")
    var listed = model.Listed { answers: Map(), names: Map(), trees: earlier }, list = ""
    for number, line in clash_lines().reversed() {
      answer = answers[number % answers.size] else continue
      path = path_in(line)
      listed.answers[path] = answer
      var naming = ""
      if answer is :rename_source | :rename_target and names[number % names.size] is some(name) {
        listed.names[path] = name
        naming = " as \"{name}\""
      }

      list.add("{answer.word}  \"{path}\"{naming}{after_quotes(line)}\n")
    }

    write_file("list", list)
    empty_both_folders()
    set_up(second)
    arrange(layout)

    run = merge_as_planned("--decided --ask {ask.name}")
    ending = now.poured_as_decided(ask, listed)
    expect entries() == ending.trees.written_out() + outside
    expect clash_lines().map(line => (path_in(line), Text(line.cut(' ').0), name_in(line)))
      == ending.lines.map(((path, answer, name)) => (path, Text(answer.word), name))
    expect run.stdout.lines()
        .filter(line => line.starts_with("obsolete"))
        .map(line => path_in(line))
      == ending.obsolete
    expect (run.exit_code, read_file("list") is none, run.stdout.contains(advice))
      == if ending.trees.bob.is_empty() { (0, true, false) } else { (1, false, true) }

    // A line that was written afresh is good for the sides as they are now.
    if run.exit_code == 1 {
      write_file(
        "list",
        clash_lines()
          .map(line => "rename-source \"{path_in(line)}\"{after_quotes(line)}\n")
          .join(""),
      )
      expect run_command(decided_command).exit_code == 0
    }

    expect_nothing_lost(second)
  })
}

const print: Text = "0123456789abcdef0123456789abcdef"

fn line_about(path: Str) -> Text { "rename-source  \"{path}\"  (mine)  {print}:{print}\n" }

fn later(path: Str) -> Decision {
  Decision { choice: :later, path, source: print, target: print }
}

fn afresh(path: Str) -> Text { "later  \"{path}\"  (new)  {print}:{print}\n" }

fn revision_of(paths: [Str]) -> Revision {
  Revision(decisions.parse("# mine\n" + paths.map(path => line_about(path)).join("")))
}

test "a line stays in its place, is written afresh there or goes, and a new one comes last" {
  var revision = revision_of(["z", "changed", "applied", "refused", "gone"])
  expect revision.decision_about("changed")?.choice is some(:rename_source)
  expect revision.decision_about("added") is none

  revision.list(later("added"), "new")
  revision.note_applied("applied")
  revision.list(later("changed"), "new")
  revision.note_refused("refused")
  expect revision.obsolete_paths() == ["z", "gone"]
  expect decisions.text_of(revision.lines_left())
    == "# mine\n" + afresh("changed") + line_about("refused") + afresh("added")
}

test "a failure keeps the lines at and below its path, unless that folder was gone through" {
  paths: List<Str> = ["d", "d/e/x", "d/ex", "dx"]
  var revision = revision_of(paths)
  (failed, kept) = each(("", paths), ("d", copy paths[..3]), ("d/e", copy paths[1..2]))
  was_entered = each(false, true)
  if was_entered { revision.note_entered(failed) }
  revision.note_failed(failed)

  left = revision.lines_left().filter_map(line => line.decision?.path)
  for path in paths {
    expect left.has(path) == (kept.has(path) and not was_entered)
    expect revision.obsolete_paths().has(path) == not left.has(path)
  }
}

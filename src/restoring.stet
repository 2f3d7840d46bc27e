// Picks up the spare copies that an interrupted run had set aside, and not yet removed.
import ./moving { rename }
import ./names
import ./source_view { SourceView, as_on_disk }
import ./trees { Pair }

// Gives their names back to those in the source folder.
pub fn restore_set_aside(pair: Pair) {
  for name in pair.source.list_names() {
    original = name_to_restore(pair, name) else continue
    rename(pair.in_source(name), pair.in_source(original))
  }
}

// Returns the name that the source's entry had, if it was set aside and that name is still free.
// Only files and links are set aside, and only for one that the target has.
pub fn name_to_restore(pair: Pair, name: Str, source: SourceView = as_on_disk) -> Str? {
  from name

  original = try names.before_aside(name)
  if pair.in_source(name).stat()?.kind is not some(:file | :link) { return none }
  if pair.target.exists(original) and not source.has(pair, original) { original } else { none }
}

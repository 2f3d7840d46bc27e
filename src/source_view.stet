// Answers "where does the source have this name?", for a merge and for a plan alike.
import ./trees { Pair, Place }

// The source as a merge would find it by now. A plan changes nothing on the disk, so it notes here
// each path that would differ: the name that its entry still has, or none if it would have gone.
pub type SourceView { differences: Map<Text, Text?> }

// The view of a run that really makes its changes.
pub const as_on_disk = SourceView { differences: Map() }

// Returns where to look for the source's `name`, or none if it would have gone.
pub fn SourceView.find(self, pair: Pair, name: Str) -> Place? {
  if @differences.is_empty() { return pair.in_source(name) }  // This saves making the path.
  match @differences.get(pair.path_of(name)) {
    none => pair.in_source(name)
    some(some(name_on_disk)) => pair.in_source(name_on_disk)
    some(none) => none
  }
}

pub fn SourceView.has(self, pair: Pair, name: Str) -> Bool {
  @find(pair, name) is some(place) and place.folder.exists(place.name)
}

// Returns the incoming entry that's called `name`, and the place of that name in the target.
pub fn SourceView.sides(self, pair: Pair, name: Str) -> (Place, Place) {
  incoming = @find(pair, name) else fail pair.source.error(name, :missing)
  (incoming, pair.in_target(name))
}

pub fn SourceView.note_renamed(edit self, pair: Pair, name: Str, new_name: Str) {
  @note_gone(pair, name)
  @differences[pair.path_of(new_name)] = some(name)
}

pub fn SourceView.note_gone(edit self, pair: Pair, name: Str) {
  @differences[pair.path_of(name)] = none
}

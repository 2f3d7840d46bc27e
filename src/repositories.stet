// Looks through .git folders, which break if two of them are mixed.
import io
import ./clashes
import ./names
import ./restoring
import ./trees { Pair, Place }

// Whether all that's in the source folder is also in the target, identical and at the same path.
pub fn adds_nothing(pair: Pair) -> Bool fails io.Error {
  for name in pair.source.list_names() {
    original = restoring.name_to_restore(pair, name) else name
    (incoming, existing) = (pair.in_source(name), pair.in_target(original))
    in_the_way = existing.stat() else return false
    is_same = if in_the_way.kind is :folder and incoming.existing().kind is :folder {
      adds_nothing(pair.below(name))
    } else {
      clashes.examine(incoming, existing) is :identical
    }

    if not is_same { return false }
  }

  true
}

// Whether this is a .git folder, or has one below it.
pub fn has_any(place: Place) -> Bool fails io.Error {
  if place.existing().kind is not :folder { return false }
  folder = place.folder.subfolder(place.name)
  place.name == names.git or folder.list_names().any(name => has_any(Place { folder, name }))
}

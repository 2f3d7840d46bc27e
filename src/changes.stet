// Every change that's made to the two trees.
import ./trees { Pair, Place }

// Moves a file, a link or a whole branch to a name that's free. It never replaces anything.
pub fn move(from: Place, to: Place) {
  from.folder.rename_new(from.name, to.name, durable: false, into: to.folder)
}

// Makes the moves between two folders durable. The target goes first, so that a power failure can't
// leave a file in neither.
pub fn sync(pair: Pair) {
  pair.target.sync()
  pair.source.sync()
}

// Removes a folder that has been poured out. If anything is still in it, it stays.
pub fn remove_if_empty(place: Place) {
  _ = place.folder.remove_folder_if_empty(place.name, durable: false)
}

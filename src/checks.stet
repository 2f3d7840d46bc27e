// Looks for what would stop a removal or a move between disks. It changes nothing, so a plan uses
// it too. Where Linux can't say whether a file has a writer, `all_closed` is whether to take it
// that there's none.
import io
import ./failures { Failure, attempt_each }
import ./trees { Place }

// Whether the latest look for a writer was at this file, and found none.
pub spec fn has_no_known_writer(folder: Str, name: Str) -> Bool {
  last io.Folder.is_open_for_writing(asked, path) returned answer
    and asked.name == folder
    and path == name
    and answer is not some(true)
}

// Whether Linux's latest answer about a writer was that this file has none.
pub spec fn is_known_to_be_closed(folder: Str, name: Str) -> Bool {
  last io.Folder.is_open_for_writing(asked, path) returned some(false)
    and asked.name == folder
    and path == name
}

// What a program goes on to write to a file that has been removed is lost.
pub fn refuse_if_being_written(place: Place, all_closed: Bool) {
  match place.folder.is_open_for_writing(place.name) {
    some(true) => fail place.folder.error(place.name, :busy)
    some(false) => {}
    // Linux has no answer for a link either, but nobody can write to one.
    none => if not all_closed and place.existing().kind is :file { fail unknown_writer(place) }
  }
}

pub fn unknown_writer(file: Place) -> Failure {
  message = "{file.quoted()}: Linux can't say whether it's being written"
  Failure { message, needs_all_closed: true }
}

// Fails if this, or anything below it, is known to be unable to cross to another disk.
pub fn refuse_if_stuck(place: Place, all_closed: Bool) fails io.Error | Failure {
  claim never uses files except [files.read]

  match place.existing().kind {
    :folder => {
      folder = place.folder.subfolder(place.name)
      attempt_each(folder, name => refuse_if_stuck(Place { folder, name }, all_closed))
    }
    :file => refuse_if_being_written(place, all_closed)
    :link => {}
    else => fail place.folder.error(place.name, :not_file)
  }
}

// Removes spare copies and emptied folders.
import io
import ./checks {
  has_no_known_writer, is_known_to_be_closed, refuse_if_being_written, unknown_writer,
}
import ./clashes
import ./failures { Failure }
import ./moving { rename }
import ./names
import ./trees { Place }

// Removes `spare`, provided that `keeper` has all of its content. `keeper` has to be durable.
pub fn discard(spare: Place, keeper: Place, all_closed: Bool) {
  claim before remove_spare(removed, kept, closed) {
    removed.is_at(spare.folder.name, spare.name)
      and kept.is_at(keeper.folder.name, keeper.name)
      and closed == all_closed
  }

  // A file that has to stay shouldn't lose its name, even for a moment.
  refuse_if_being_written(spare, all_closed)
  remove_spare(spare, keeper, all_closed)
}

// The copy is this run's own, so it's taken back even from a disk that can't report writers.
pub fn take_back(made: Place, original: Place) { remove_spare(made, original, all_closed: true) }

// Linux can't remove a file only if it's unchanged. So the spare copy is first set aside under a
// name that nobody else uses, and is compared there. An editor that saves it meanwhile makes a new
// file under the old name, which stays.
fn remove_spare(spare: Place, keeper: Place, all_closed: Bool) {
  claim before remove_if_covered(removed, kept, closed) {
    closed == all_closed
      and kept.is_at(keeper.folder.name, keeper.name)
      and last set_aside(place) returned name
      and place.is_at(spare.folder.name, spare.name)
      and removed.is_at(spare.folder.name, name)
  }

  aside_name = set_aside(spare)
  aside = Place { folder: spare.folder, name: aside_name }
  remove_if_covered(aside, keeper, all_closed) catch e {
    rename(aside, spare)
    match e {
      io.Error(error) => fail spare.folder.error(spare.name, error.reason)
      Failure(_) => fail unknown_writer(spare)
    }
  }
}

// Returns the name that the copy now has. An interrupted run may have left the usual one taken.
fn set_aside(spare: Place) -> Text {
  var name = names.aside(spare.name)
  loop {
    rename(spare, Place { folder: spare.folder, name }) catch e {
      next = names.aside(name)
      if e.reason is not :exists or next == name { fail e }
      name = next
      continue
    }

    return name
  }
}

fn remove_if_covered(spare: Place, keeper: Place, all_closed: Bool) {
  claim never uses files except [files.read, io.Folder.remove]

  // It removes only `spare`, and only if the latest comparison found all of it in `keeper`.
  claim before io.Folder.remove(folder, name) {
    folder.name == spare.folder.name
      and name == spare.name
      and last clashes.is_covered(one, other) returned true
      and one.name == spare.name
      and one.folder.name == spare.folder.name
      and other.name == keeper.name
      and other.folder.name == keeper.folder.name
  }

  // Without `all_closed`, a file is only removed after Linux has said that it has no writer.
  claim before io.Folder.remove(_, _) {
    all_closed
      or is_known_to_be_closed(spare.folder.name, spare.name)
      or (any io.Folder.stat(folder, name) returned some(stat) {
        spare.is_at(folder.name, name) and stat.kind is not :file
      })
  }

  // It had no known writer, and its details were the same before and after that comparison.
  claim before details(place) { place.is_at(spare.folder.name, spare.name) }
  claim before clashes.is_covered(_, _) { details returned _ }
  claim before io.Folder.remove(_, _) {
    has_no_known_writer(spare.folder.name, spare.name)
      and (after clashes.is_covered(_, _) returned _ { details returned _ })
      and (every details(_) returned one {
        every details(_) returned other { one == other }
      })
  }

  // Where Linux can't say whether a file has a writer, a write still shows in its size and time.
  stat_before = details(spare)
  refuse_if_being_written(spare, all_closed)
  if not clashes.is_covered(spare, keeper) or details(spare) != stat_before {
    fail spare.folder.error(spare.name, :changed)
  }

  spare.folder.remove(spare.name, durable: false)
}

// This has its own name so that a claim can tell these looks from those that a comparison makes.
fn details(place: Place) -> io.Stat {
  claim if succeeds {
    last io.Folder.stat(folder, name) returned some(found)
      and place.is_at(folder.name, name)
      and found == result
  }

  place.existing()
}

// Removes a folder that has been poured out. If anything is still in it, it stays.
pub fn remove_if_empty(place: Place, durable: Bool = false) {
  _ = place.folder.remove_folder_if_empty(place.name, durable: durable)
}

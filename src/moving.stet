// Moves entries, on one disk or between two, and makes two files trade places.
import io
import system { raw_name_bytes }
import unix { FileControl }
import ./checks { has_no_known_writer, refuse_if_being_written, refuse_if_stuck }
import ./copying
import ./failures { Failure, attempt, attempt_each }
import ./names
import ./removing { discard, remove_if_empty, take_back }
import ./repositories
import ./syncing { has_synced }
import ./trees { Place, Seen, look_at }

// Whether `made` is a finished copy of `original`.
spec fn is_copy(made: Place, original: Place) -> Bool {
  (any copying.copy_file(from, to) returned _ {
    from.is_at(original.folder.name, original.name) and to.is_at(made.folder.name, made.name)
  })
    or (any copying.copy_link(from, to) returned _ {
      from.is_at(original.folder.name, original.name) and to.is_at(made.folder.name, made.name)
    })
}

// Moves a file, a link or a whole branch to a name that's free. It never replaces anything.
// `whole` is for a folder whose parts a later run wouldn't bring together again.
pub fn move(from: Place, to: Place, all_closed: Bool, whole: Bool = false) {
  // Between disks, an original is only dropped for its finished copy, or that copy for it.
  claim before discard(spare, keeper, closed) { is_copy(keeper, spare) and closed == all_closed }
  claim before take_back(made, original) { is_copy(made, original) }

  rename(from, to) catch io.Error { reason: :cross_device, .. } {
    // An overlay may refuse even to rename a folder in place. Carrying one of the target's would
    // empty its repositories entry by entry.
    if from.folder.name == to.folder.name and repositories.has_any(from) {
      fail from.folder.error(from.name, :unsupported)
    }

    carry(from, to, all_closed, whole)
  }
}

pub fn rename(from: Place, to: Place) {
  from.folder.rename_new(from.name, to.name, durable: false, into: to.folder)
}

// Moves something to another disk. Once it's copied, the original is a spare copy like any other.
//
// If the original can't go, the copy is taken back, or each new attempt would leave another. One
// that can't be taken back is only an extra copy, so the first failure is the one to report.
fn carry(from: Place, to: Place, all_closed: Bool, whole: Bool = false) fails io.Error | Failure {
  claim before discard(spare, keeper, closed) { is_copy(keeper, spare) and closed == all_closed }

  match from.existing().kind {
    :folder => {
      // The two parts of a repository would clash in the next run.
      stays_whole = whole or from.name == names.git
      if stays_whole { refuse_if_stuck(from, all_closed) }
      return attempt(() => carry_folder(from, to, all_closed)) catch failure {
        (if from.stat() is not none { remove_if_empty(to) }) catch _ {}
        if not stays_whole or not may_exist(to) { fail failure }
        fail noting_moved_part(failure, to)
      }
    }
    :file => {
      refuse_if_being_written(from, all_closed)
      copying.copy_file(from, to)
    }
    :link => copying.copy_link(from, to)
    else => fail from.folder.error(from.name, :not_file)
  }

  discard(from, keeper: to, all_closed: all_closed) catch e {
    take_back(to, original: from) catch _ {}
    fail e
  }
}

// If the disk can't say whether anything has moved, the user is still told where to look.
fn may_exist(place: Place) -> Bool {
  place.folder.exists(place.name) catch _ { true }
}

pub fn noting_moved_part(failure: Failure, to: Place) -> Failure {
  failure.noting("the part that has moved is in {to.quoted()}")
}

// Carries all that it can, and then fails with the first error, if there was one.
fn carry_folder(from: Place, to: Place, all_closed: Bool) fails io.Error | Failure {
  claim before discard(spare, keeper, closed) { is_copy(keeper, spare) and closed == all_closed }

  modified = from.existing().modified
  original = from.folder.subfolder(from.name)
  made = copying.make_folder_like(original, to)
  attempt_each(original, name => {
    carry(Place { folder: original, name }, Place { folder: made, name }, all_closed)
  })

  copying.keep_time(made.handle, modified)
  remove_if_empty(from)
}

// Makes two files trade places in one durable step, so that the name in the target is never free.
// Returns false, and changes nothing, if they're on different disks or the disk can't do that.
// Fails if either has changed since it was `seen`, before the two were compared.
pub fn swap(incoming: Place, existing: Place, seen: Seen, all_closed: Bool) -> Bool {
  claim before FileControl.swap_in(_, _, _, _) {
    last look_at(one, other) returned now
      and one.is_at(incoming.folder.name, incoming.name)
      and other.is_at(existing.folder.name, existing.name)
      and now == seen
  }

  // The file that loses the name has no writer, and the one that takes it is on the disk.
  claim before FileControl.swap_in(_, _, _, _) {
    has_no_known_writer(existing.folder.name, existing.name)
      and has_synced(incoming.folder.name, incoming.name)
  }

  // Where there's no swap, the caller renames the files, and relies on the same two things.
  claim if succeeds {
    has_no_known_writer(existing.folder.name, existing.name)
      and has_synced(incoming.folder.name, incoming.name)
  }

  claim if succeeds {
    after FileControl.swap_in(_, _, _, _) returned :done { has_synced(existing.folder.name, "") }
  }

  refuse_if_being_written(existing, all_closed)
  incoming.folder.sync(incoming.name)

  // Two that have diverged would each end up in the other's tree, and be called the other's.
  latest = look_at(incoming, existing)
  if latest.incoming != seen.incoming { fail incoming.folder.error(incoming.name, :changed) }
  if latest.existing != seen.existing { fail existing.folder.error(existing.name, :changed) }

  (from, to) = (raw_name_bytes(incoming.name), raw_name_bytes(existing.name))
  match FileControl.swap_in(incoming.folder.handle, from, existing.folder.handle, to) {
    :done => {}
    :unsupported | :failed(:cross_device) => return false
    :failed(reason) => fail incoming.folder.error(incoming.name, reason)
  }

  existing.folder.sync()
  true
}

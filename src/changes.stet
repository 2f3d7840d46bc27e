// Every change that's made to the two trees. Where Linux can't say whether a file has a writer,
// `all_closed` is whether to take it that there's none.
import file_details
import io
import system { raw_name_bytes }
import unix { FileControl }
import ./clashes
import ./copying
import ./failures { Failure, attempt, attempt_each }
import ./names
import ./repositories
import ./source_view { SourceView, as_on_disk }
import ./trees { Pair, Place, Seen, look_at }

// Whether the file `name` in `folder` has been synced, or for "", the folder's names.
pub spec fn has_synced(folder: Str, name: Str) -> Bool {
  any io.Folder.sync(synced, path) returned _ { synced.name == folder and path == name }
}

// Whether the latest look for a writer was at this file, and found none.
spec fn has_no_known_writer(folder: Str, name: Str) -> Bool {
  last io.Folder.is_open_for_writing(asked, path) returned answer
    and asked.name == folder
    and path == name
    and answer is not some(true)
}

// Whether Linux's latest answer about a writer was that this file has none.
spec fn is_known_to_be_closed(folder: Str, name: Str) -> Bool {
  last io.Folder.is_open_for_writing(asked, path) returned some(false)
    and asked.name == folder
    and path == name
}

// Whether `made` is a finished copy of `original`.
spec fn is_copy(made: Place, original: Place) -> Bool {
  (any copying.copy_file(from, to) returned _ {
    from.is_at(original.folder.name, original.name) and to.is_at(made.folder.name, made.name)
  })
    or (any copying.copy_link(from, to) returned _ {
      from.is_at(original.folder.name, original.name) and to.is_at(made.folder.name, made.name)
    })
}

// Moves a file, a link or a whole branch to a name that's free. It never replaces anything.
// `whole` is for a folder whose parts a later run wouldn't bring together again.
pub fn move(from: Place, to: Place, all_closed: Bool, whole: Bool = false) {
  // Between disks, an original is only dropped for its finished copy, or that copy for it.
  claim before discard(spare, keeper, closed) { is_copy(keeper, spare) and closed == all_closed }
  claim before take_back(made, original) { is_copy(made, original) }

  rename(from, to) catch io.Error { reason: :cross_device, .. } {
    // An overlay may refuse even to rename a folder in place. Carrying one of the target's would
    // empty its repositories entry by entry.
    if from.folder.name == to.folder.name and repositories.has_any(from) {
      fail from.folder.error(from.name, :unsupported)
    }

    carry(from, to, all_closed, whole)
  }
}

fn rename(from: Place, to: Place) {
  from.folder.rename_new(from.name, to.name, durable: false, into: to.folder)
}

// Moves something to another disk. Once it's copied, the original is a spare copy like any other.
//
// If the original can't go, the copy is taken back, or each new attempt would leave another. One
// that can't be taken back is only an extra copy, so the first failure is the one to report.
fn carry(from: Place, to: Place, all_closed: Bool, whole: Bool = false) fails io.Error | Failure {
  claim before discard(spare, keeper, closed) { is_copy(keeper, spare) and closed == all_closed }

  match from.existing().kind {
    :folder => {
      // The two parts of a repository would clash in the next run.
      stays_whole = whole or from.name == names.git
      if stays_whole { refuse_if_stuck(from, all_closed) }
      return attempt(() => carry_folder(from, to, all_closed)) catch failure {
        (if from.stat() is not none { remove_if_empty(to) }) catch _ {}
        if not stays_whole or not may_exist(to) { fail failure }
        fail noting_moved_part(failure, to)
      }
    }
    :file => {
      refuse_if_being_written(from, all_closed)
      copying.copy_file(from, to)
    }
    :link => copying.copy_link(from, to)
    else => fail from.folder.error(from.name, :not_file)
  }

  discard(from, keeper: to, all_closed: all_closed) catch e {
    take_back(to, original: from) catch _ {}
    fail e
  }
}

// The copy is this run's own, so it's taken back even from a disk that can't report writers.
fn take_back(made: Place, original: Place) { remove_spare(made, original, all_closed: true) }

// If the disk can't say whether anything has moved, the user is still told where to look.
fn may_exist(place: Place) -> Bool {
  place.folder.exists(place.name) catch _ { true }
}

pub fn noting_moved_part(failure: Failure, to: Place) -> Failure {
  failure.noting("the part that has moved is in {to.quoted()}")
}

// Fails if this, or anything below it, is known to be unable to cross to another disk.
pub fn refuse_if_stuck(place: Place, all_closed: Bool) fails io.Error | Failure {
  claim never uses files except [files.read]

  match place.existing().kind {
    :folder => {
      folder = place.folder.subfolder(place.name)
      attempt_each(folder, name => refuse_if_stuck(Place { folder, name }, all_closed))
    }
    :file => refuse_if_being_written(place, all_closed)
    :link => {}
    else => fail place.folder.error(place.name, :not_file)
  }
}

// Carries all that it can, and then fails with the first error, if there was one.
fn carry_folder(from: Place, to: Place, all_closed: Bool) fails io.Error | Failure {
  claim before discard(spare, keeper, closed) { is_copy(keeper, spare) and closed == all_closed }

  modified = from.existing().modified
  original = from.folder.subfolder(from.name)
  made = copying.make_folder_like(original, to)
  attempt_each(original, name => {
    carry(Place { folder: original, name }, Place { folder: made, name }, all_closed)
  })

  copying.keep_time(made.handle, modified)
  remove_if_empty(from)
}

// Makes two files trade places in one durable step, so that the name in the target is never free.
// Returns false, and changes nothing, if they're on different disks or the disk can't do that.
// Fails if either has changed since it was `seen`, before the two were compared.
pub fn swap(incoming: Place, existing: Place, seen: Seen, all_closed: Bool) -> Bool {
  claim before FileControl.swap_in(_, _, _, _) {
    last look_at(one, other) returned now
      and one.is_at(incoming.folder.name, incoming.name)
      and other.is_at(existing.folder.name, existing.name)
      and now == seen
  }

  // The file that loses the name has no writer, and the one that takes it is on the disk.
  claim before FileControl.swap_in(_, _, _, _) {
    has_no_known_writer(existing.folder.name, existing.name)
      and has_synced(incoming.folder.name, incoming.name)
  }

  // Where there's no swap, the caller renames the files, and relies on the same two things.
  claim if succeeds {
    has_no_known_writer(existing.folder.name, existing.name)
      and has_synced(incoming.folder.name, incoming.name)
  }

  claim if succeeds {
    after FileControl.swap_in(_, _, _, _) returned :done { has_synced(existing.folder.name, "") }
  }

  refuse_if_being_written(existing, all_closed)
  incoming.folder.sync(incoming.name)

  // Two that have diverged would each end up in the other's tree, and be called the other's.
  latest = look_at(incoming, existing)
  if latest.incoming != seen.incoming { fail incoming.folder.error(incoming.name, :changed) }
  if latest.existing != seen.existing { fail existing.folder.error(existing.name, :changed) }

  (from, to) = (raw_name_bytes(incoming.name), raw_name_bytes(existing.name))
  match FileControl.swap_in(incoming.folder.handle, from, existing.folder.handle, to) {
    :done => {}
    :unsupported | :failed(:cross_device) => return false
    :failed(reason) => fail incoming.folder.error(incoming.name, reason)
  }

  existing.folder.sync()
  true
}

// Removes `spare`, provided that `keeper` has all of its content. `keeper` has to be durable.
pub fn discard(spare: Place, keeper: Place, all_closed: Bool) {
  claim before remove_spare(removed, kept, closed) {
    removed.is_at(spare.folder.name, spare.name)
      and kept.is_at(keeper.folder.name, keeper.name)
      and closed == all_closed
  }

  // A file that has to stay shouldn't lose its name, even for a moment.
  refuse_if_being_written(spare, all_closed)
  remove_spare(spare, keeper, all_closed)
}

// Linux can't remove a file only if it's unchanged. So the spare copy is first set aside under a
// name that nobody else uses, and is compared there. An editor that saves it meanwhile makes a new
// file under the old name, which stays.
fn remove_spare(spare: Place, keeper: Place, all_closed: Bool) {
  claim before remove_if_covered(removed, kept, closed) {
    closed == all_closed
      and kept.is_at(keeper.folder.name, keeper.name)
      and last set_aside(place) returned name
      and place.is_at(spare.folder.name, spare.name)
      and removed.is_at(spare.folder.name, name)
  }

  aside_name = set_aside(spare)
  aside = Place { folder: spare.folder, name: aside_name }
  remove_if_covered(aside, keeper, all_closed) catch e {
    rename(aside, spare)
    match e {
      io.Error(error) => fail spare.folder.error(spare.name, error.reason)
      Failure(_) => fail unknown_writer(spare)
    }
  }
}

// Returns the name that the copy now has. An interrupted run may have left the usual one taken.
fn set_aside(spare: Place) -> Text {
  var name = names.aside(spare.name)
  loop {
    rename(spare, Place { folder: spare.folder, name }) catch e {
      next = names.aside(name)
      if e.reason is not :exists or next == name { fail e }
      name = next
      continue
    }

    return name
  }
}

fn remove_if_covered(spare: Place, keeper: Place, all_closed: Bool) {
  claim never uses files except [files.read, io.Folder.remove]

  // It removes only `spare`, and only if the latest comparison found all of it in `keeper`.
  claim before io.Folder.remove(folder, name) {
    folder.name == spare.folder.name
      and name == spare.name
      and last clashes.is_covered(one, other) returned true
      and one.name == spare.name
      and one.folder.name == spare.folder.name
      and other.name == keeper.name
      and other.folder.name == keeper.folder.name
  }

  // Without `all_closed`, a file is only removed after Linux has said that it has no writer.
  claim before io.Folder.remove(_, _) {
    all_closed
      or is_known_to_be_closed(spare.folder.name, spare.name)
      or (any io.Folder.stat(folder, name) returned some(stat) {
        spare.is_at(folder.name, name) and stat.kind is not :file
      })
  }

  // It had no known writer, and its details were the same before and after that comparison.
  claim before details(place) { place.is_at(spare.folder.name, spare.name) }
  claim before clashes.is_covered(_, _) { details returned _ }
  claim before io.Folder.remove(_, _) {
    has_no_known_writer(spare.folder.name, spare.name)
      and (after clashes.is_covered(_, _) returned _ { details returned _ })
      and (every details(_) returned one {
        every details(_) returned other { one == other }
      })
  }

  // Where Linux can't say whether a file has a writer, a write still shows in its size and time.
  stat_before = details(spare)
  refuse_if_being_written(spare, all_closed)
  if not clashes.is_covered(spare, keeper) or details(spare) != stat_before {
    fail spare.folder.error(spare.name, :changed)
  }

  spare.folder.remove(spare.name, durable: false)
}

// This has its own name so that a claim can tell these looks from those that a comparison makes.
fn details(place: Place) -> io.Stat {
  claim if succeeds {
    last io.Folder.stat(folder, name) returned some(found)
      and place.is_at(folder.name, name)
      and found == result
  }

  place.existing()
}

// What a program goes on to write to a file that has been removed is lost.
pub fn refuse_if_being_written(place: Place, all_closed: Bool) {
  match place.folder.is_open_for_writing(place.name) {
    some(true) => fail place.folder.error(place.name, :busy)
    some(false) => {}
    // Linux has no answer for a link either, but nobody can write to one.
    none => if not all_closed and place.existing().kind is :file { fail unknown_writer(place) }
  }
}

fn unknown_writer(file: Place) -> Failure {
  message = "{file.quoted()}: Linux can't say whether it's being written"
  Failure { message, needs_all_closed: true }
}

// Gives their names back to the spare copies that an interrupted run had set aside.
pub fn restore_set_aside(pair: Pair) {
  for name in pair.source.list_names() {
    original = name_to_restore(pair, name) else continue
    rename(pair.in_source(name), pair.in_source(original))
  }
}

// Returns the name that the source's entry had, if it was set aside and that name is still free.
// Only files and links are set aside, and only for one that the target has.
pub fn name_to_restore(pair: Pair, name: Str, source: SourceView = as_on_disk) -> Str? {
  from name

  original = try names.before_aside(name)
  if pair.in_source(name).stat()?.kind is not some(:file | :link) { return none }
  if pair.target.exists(original) and not source.has(pair, original) { original } else { none }
}

// Makes all that's in the target durable, since a spare copy may be removed on the strength of it.
// That includes the way to it, whose folders may only just have been made. It may leave out what
// can't be read, since nothing can be compared with that.
pub fn prepare(top: Pair, target: Path) {
  // The target is synced as a tree. If that's denied, its disk is, or else each entry in turn.
  claim if succeeds {
    (any io.Folder.sync_tree(folder, path) returned _ {
      folder.name == top.target.name and path == ""
    })
      or (any FileControl.sync_filesystem(on) returned :done { identical(on, top.target.handle) })
      or (any sync_readable(folder) returned _ { folder.name == top.target.name })
  }

  // Those folders are outside the program's limits, so only a sync of the whole disk reaches them.
  // A disk such as FAT or a share has none, and there just the target's own name is synced.
  is_disk_synced = match FileControl.sync_filesystem(top.target.handle) {
    :done => true
    :failed(:invalid) => false
    :failed(reason) => fail top.target.error("", reason)
    :timed_out | :canceled | :malformed => fail top.target.error("", :other)
  }

  // This can stop at the first of a colleague's private files.
  top.target.sync_tree() catch io.Error { reason: :denied, .. } {
    if not is_disk_synced { sync_readable(top.target) }
  }

  io.sync_parent(target)
}

fn sync_readable(folder: io.Folder) fails io.Error {
  for name in folder.list_names() {
    match folder.stat(name)?.kind {
      some(:file) => folder.sync(name)
      some(:folder) => sync_readable(folder.subfolder(name))
      else => {}
    } catch io.Error { reason: :denied, .. } {}
  }

  folder.sync()
}

// The coarsest file times are FAT's, so a file can look this much older than it is.
const file_time_step = 2s

// Makes the target's `name` durable if `prepare` may have missed it, because it has changed since
// then or is on a disk that's mounted below the target. Syncing every file would be much slower.
pub fn sync_if_missed(pair: Pair, name: Str) {
  // Unless it's older than the run and on the target's own disk, its name and bytes get synced.
  claim if succeeds {
    any file_details.metadata_in(folder, path) returned some(found) {
      is_old = found.changed.moment() < pair.start.time and found.device == pair.start.target_disk
      is_synced = has_synced(pair.target.name, "")
        and (found.kind is not :file or has_synced(pair.target.name, name))
      folder.name == pair.target.name and path == name and (is_old or is_synced)
    }
  }

  metadata = pair.in_target(name).metadata()
  is_prepared = metadata.device == pair.start.target_disk
    and metadata.changed.moment() < pair.start.time - file_time_step
  if is_prepared { return }

  if metadata.kind is :file { pair.target.sync(name) }
  pair.target.sync()
}

// Makes the moves between two folders durable. The target goes first, so that a power failure can't
// leave a file in neither.
pub fn sync(pair: Pair) {
  claim before io.Folder.sync(folder, _) {
    folder.name == pair.target.name or has_synced(pair.target.name, "")
  }

  claim if succeeds {
    has_synced(pair.target.name, "") and has_synced(pair.source.name, "")
  }

  pair.target.sync()
  pair.source.sync()
}

// Removes a folder that has been poured out. If anything is still in it, it stays.
pub fn remove_if_empty(place: Place, durable: Bool = false) {
  _ = place.folder.remove_folder_if_empty(place.name, durable: durable)
}

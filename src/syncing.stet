// Writes what's in the trees to the disk, so that a power failure can't take it back.
import file_details
import io
import unix { FileControl }
import ./trees { Pair }

// Whether the file `name` in `folder` has been synced, or for "", the folder's names.
pub spec fn has_synced(folder: Str, name: Str) -> Bool {
  any io.Folder.sync(synced, path) returned _ { synced.name == folder and path == name }
}

// Makes all that's in the target durable, since a spare copy may be removed on the strength of it.
// That includes the way to it, whose folders may only just have been made. It may leave out what
// can't be read, since nothing can be compared with that.
pub fn sync_target(top: Pair, target: Path) {
  // The target is synced as a tree. If that's denied, its disk is, or else each entry in turn.
  claim if succeeds {
    (any io.Folder.sync_tree(folder, path) returned _ {
      folder.name == top.target.name and path == ""
    })
      or (any FileControl.sync_filesystem(on) returned :done { identical(on, top.target.handle) })
      or (any sync_readable(folder) returned _ { folder.name == top.target.name })
  }

  // Those folders are outside the program's limits, so only a sync of the whole disk reaches them.
  // A disk such as FAT or a share has none, and there just the target's own name is synced.
  is_disk_synced = match FileControl.sync_filesystem(top.target.handle) {
    :done => true
    :failed(:invalid) => false
    :failed(reason) => fail top.target.error("", reason)
    :timed_out | :canceled | :malformed => fail top.target.error("", :other)
  }

  // This can stop at the first of a colleague's private files.
  top.target.sync_tree() catch io.Error { reason: :denied, .. } {
    if not is_disk_synced { sync_readable(top.target) }
  }

  io.sync_parent(target)
}

fn sync_readable(folder: io.Folder) fails io.Error {
  for name in folder.list_names() {
    match folder.stat(name)?.kind {
      some(:file) => folder.sync(name)
      some(:folder) => sync_readable(folder.subfolder(name))
      else => {}
    } catch io.Error { reason: :denied, .. } {}
  }

  folder.sync()
}

// The coarsest file times are FAT's, so a file can look this much older than it is.
const file_time_step = 2s

// Makes the target's `name` durable if `sync_target` may have missed it, because it has changed
// since then or is on a disk that's mounted below the target. Syncing every file would be much
// slower.
pub fn sync_if_missed(pair: Pair, name: Str) {
  // Unless it's older than the run and on the target's own disk, its name and bytes get synced.
  claim if succeeds {
    any file_details.metadata_in(folder, path) returned some(found) {
      is_old = found.changed.moment() < pair.start.time and found.device == pair.start.target_disk
      is_synced = has_synced(pair.target.name, "")
        and (found.kind is not :file or has_synced(pair.target.name, name))
      folder.name == pair.target.name and path == name and (is_old or is_synced)
    }
  }

  metadata = pair.in_target(name).metadata()
  was_synced = metadata.device == pair.start.target_disk
    and metadata.changed.moment() < pair.start.time - file_time_step
  if was_synced { return }

  if metadata.kind is :file { pair.target.sync(name) }
  pair.target.sync()
}

// Makes the moves between two folders durable. The target goes first, so that a power failure can't
// leave a file in neither.
pub fn sync_moves(pair: Pair) {
  claim before io.Folder.sync(folder, _) {
    folder.name == pair.target.name or has_synced(pair.target.name, "")
  }

  claim if succeeds {
    has_synced(pair.target.name, "") and has_synced(pair.source.name, "")
  }

  pair.target.sync()
  pair.source.sync()
}

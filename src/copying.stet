// Copies for a move to another disk. Each is durable when it returns, and replaces nothing.
import file_changes { SaveOptions }
import file_details
import io
import system { OpenFile, raw_name_bytes }
import unix { FileControl }
import ./clashes
import ./syncing
import ./trees { Place }

// The copy only gets its name once it's whole.
pub fn copy_file(from: Place, to: Place) {
  // It writes only to its own new file, which can't take a name that's in use.
  claim never uses files except [
    files.read,
    file_changes.with_uncommitted_file_in,
    file_changes.PendingFile.commit,
    OpenFile.write_at,
    keep_permissions,
    keep_time,
  ]
  claim before file_changes.with_uncommitted_file_in(_, _, options, _) {
    options.overwrite is :nothing
  }

  claim if succeeds { file_changes.PendingFile.commit returned _ }

  original = from.folder.open(from.name)
  metadata = file_details.metadata_of(original)
  options = SaveOptions { mode: (metadata.mode & 0o777) | 0o600, overwrite: :nothing }
  file_changes.with_uncommitted_file_in(to.folder, to.name, options, pending => {
    var at = 0
    original.fail_if_changed(() => original.read_with(chunk => {
      pending.file.write_at(at, chunk) catch reason { fail to.folder.error(to.name, reason) }
      at += chunk.size
    }))

    keep_permissions(original.handle, pending.file)
    keep_time(pending.file, metadata.modified)
    pending.commit()
  })
}

// The new link has exactly the old one's text, as it would after a rename.
pub fn copy_link(from: Place, to: Place) {
  claim if succeeds {
    FileControl.any_link_in returned :done
      and (after FileControl.any_link_in(_, _, _) returned _ {
        syncing.has_synced(to.folder.name, "")
      })
  }

  made = FileControl.any_link_in(clashes.link_text(from), to.folder.handle, raw_name_bytes(to.name))
  if made is :failed(reason) { fail to.folder.error(to.name, reason) }
  to.folder.sync()
}

// Makes an empty folder with the permissions of `original`, and opens it.
pub fn make_folder_like(original: io.Folder, at: Place) -> io.Folder {
  at.folder.make_folders(at.name, mode: (file_details.metadata_of(original).mode & 0o777) | 0o700)
  folder = at.folder.subfolder(at.name)
  keep_permissions(original.handle, folder.handle)
  folder
}

// A disk such as FAT has no owners or modes to set, and some shares refuse times. The content
// matters more, so the move goes on.
fn keep_permissions(original: OpenFile, made: OpenFile) {
  _ = file_details.copy_permissions(original, made) catch io.Error {
    reason: :denied | :unsupported,
    ..,
  } {
    false
  }
}

pub fn keep_time(made: OpenFile, modified: system.FileTime) {
  file_details.set_metadata(made, modified: modified) catch io.Error {
    reason: :denied | :unsupported,
    ..,
  } {}
}

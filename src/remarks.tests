import file_details
import io
import system { FakeDisk, FileTime }

with Fs, Disk, FileInfo, FileControl = FakeDisk.new()

fn set_time(folder: io.Folder, path: Str, written: Str) {
  moment = time.parse(written) else panic("it's a time")
  file_details.set_metadata(folder, path, modified: FileTime.of(moment))
}

test "only plain files count toward a size, or toward a folder's date" {
  for path in ["full/a", "full/deep/b", "full/z"] { Fs.files[path] = copy "tea".bytes }
  folder = io.Folder.open_to_edit(".")
  folder.make_folders("full/bare/inner")
  file_details.make_symlink_below(folder, "full/bare/link", "inner")
  file_details.make_pipe("full/bare/pipe", 0o600)
  set_time(folder, "full/a", "1969-12-31T23:59:59Z")
  set_time(folder, "full/deep/b", "2001-02-03T04:05:59Z")
  set_time(folder, "full/z", "2000-01-01T00:00:00Z")
  set_time(folder, "full/bare", "2010-01-01T00:00:00Z")
  set_time(folder, "full/bare/link", "2011-01-01T13:00:00Z")
  set_time(folder, "full/bare/pipe", "2200-01-01T00:00:00Z")

  (name, expected) = each(
    ("full", "9 bytes, 2001-02-03 04:05 UTC"),
    ("full/a", "3 bytes, 1969-12-31 23:59 UTC"),
    ("full/bare", "0 bytes, 2010-01-01 00:00 UTC"),
    ("full/bare/link", "0 bytes, 2011-01-01 13:00 UTC"),
    ("full/bare/pipe", "0 bytes, 2200-01-01 00:00 UTC"),
  )
  expect size_and_date(Place { folder, name }) == expected
}

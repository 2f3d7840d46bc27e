import file_details
import io
import system { FakeDisk }

with Fs, Disk, FileInfo, FileControl = FakeDisk.new()

test "only entries of the same kind and contents share a fingerprint" {
  files: [(Str, Str)] = [
    ("empty", ""),
    ("file", "x"),
    ("other", "y"),
    ("twin/a", "x"),
    ("one/a", "x"),
    ("renamed/b", "x"),
    ("capital/A", "x"),
    ("edited/a", "y"),
    ("deeper/a/a", "x"),
    ("two/a", "x"),
    ("two/b", ""),
  ]
  for (path, contents) in files { Fs.files[path] = copy contents.bytes }
  folder = io.Folder.open_to_edit(".")
  folder.make_folders("bare")
  file_details.make_symlink_below(folder, "link", "x")
  file_details.make_symlink_below(folder, "other link", "y")
  file_details.make_pipe("pipe", 0o600)

  prints = Map.of(folder.list_names(), name => (name, fingerprint(Place { folder, name })))
  expect prints.get("twin") == prints.get("one")
  expect Set.of(prints.values()).size == prints.size - 1
}

test "the last byte of a file that's read in many pieces counts" {
  for ending in ["a", "b"] {
    Fs.files[ending] = concat([List.filled(300_000, u8(0)), ending])
  }

  folder = io.Folder.open_to_read(".")
  expect fingerprint(Place { folder, name: "a" }) != fingerprint(Place { folder, name: "b" })
}

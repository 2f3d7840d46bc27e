import system { FakeDisk }

test "a folder is never paired with itself" with Fs, Disk, FileInfo, FileControl = FakeDisk.new() {
  labels = Labels { source: "bob", target: "ann" }
  expect Pair(io.Folder.open_to_edit("."), io.Folder.open_to_edit("."), labels) fails io.Error {
    reason: :invalid,
    ..,
  }
}

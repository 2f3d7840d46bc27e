import system { FakeDisk }

test "a folder is never paired with itself" with Fs, Disk, FileInfo, FileControl = FakeDisk.new() {
  labels = Labels { source: "bob", target: "ann" }
  start = Start { time: Moment.epoch(), target_disk: 0 }
  expect Pair(
    io.Folder.open_to_edit("."),
    io.Folder.open_to_edit("."),
    start,
    labels,
  ) fails io.Error { reason: :invalid, .. }
}

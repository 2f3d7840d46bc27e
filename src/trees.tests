import system { FakeDisk }

test "a folder is never paired with itself" with Fs, Disk, FileInfo, FileControl = FakeDisk.new() {
  labels = Labels { source: "bob", target: "ann" }
  start = Start { time: Moment.epoch(), target_disk: 0 }
  expect Pair(
    io.Folder.open_to_edit("."),
    io.Folder.open_to_edit("."),
    start,
    labels,
  ) fails io.Error { reason: :invalid, .. }
}

test "two mounts of one disk count as two disks"
    with Fs, Disk, FileInfo, FileControl = FakeDisk.new() {
  start = Start { time: Moment.epoch(), target_disk: 0 }
  (source, target) = (io.Folder.open_or_create("bob"), io.Folder.open_or_create("ann"))
  pair = Pair(source, target, start, Labels { source: "bob", target: "ann" })
  expect not pair.is_on_two_disks()

  mount = each(1, 2)
  FileInfo.id_of.answer_next(:ok(unix.FileIdentity { mount: 1, created: 1 }))
  FileInfo.id_of.answer_next(:ok(unix.FileIdentity { mount, created: 2 }))
  expect pair.is_on_two_disks() == (mount == 2)
}

import system { FakeDisk }

with Fs, Disk, FileInfo, FileControl = FakeDisk.new()

test "a folder that the disk won't rename in place is copied, unless it has a repository" {
  path = each(".git/HEAD", "a/b/.git/HEAD", "a/b/.git")
  Fs.files[path] = []
  (name, some(below)) = path.cut('/') else panic("it's in a folder")
  folder = io.Folder.open_to_edit(".")
  FileControl.rename_new_in.answer_next(:failed(:cross_device))
  move(Place { folder, name }, Place { folder, name: "new" }, all_closed: false) catch _ {}
  expect Fs.files.keys() == [if path.contains(".git/") { Text(path) } else { "new/{below}" }]
}

test "the run's own copy is taken back from a disk that can't report writers" {
  Fs.files["bob/x"] = []
  io.make_folders("ann")
  Fs.mount("ann")
  (source, target) = (io.Folder.open_to_edit("bob"), io.Folder.open_to_edit("ann"))
  (from, to) = (Place { folder: source, name: "x" }, Place { folder: target, name: "x" })

  // Someone opens the original while it's copied. The last answer is about the copy.
  FileInfo.has_writer_in.answer_next(:no)
  FileInfo.has_writer_in.answer_next(:yes)
  FileInfo.has_writer_in.answer_next(:unknown)
  expect move(from, to, all_closed: false) fails io.Error { reason: :busy, .. }
  expect FileInfo.has_writer_in.calls.size == 3 and Fs.files.keys() == ["bob/x"]
}

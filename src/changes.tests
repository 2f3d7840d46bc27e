import system { FakeDisk }

with Fs, Disk, FileInfo, FileControl = FakeDisk.new()

test "a folder that the disk won't rename in place is copied, unless it has a repository" {
  path = each(".git/HEAD", "a/b/.git/HEAD", "a/b/.git")
  Fs.files[path] = []
  (name, some(below)) = path.cut('/') else panic("it's in a folder")
  folder = io.Folder.open_to_edit(".")
  FileControl.rename_new_in.answer_next(:failed(:cross_device))
  move(Place { folder, name }, Place { folder, name: "new" }, all_closed: false) catch _ {}
  expect Fs.files.keys() == [if path.contains(".git/") { Text(path) } else { "new/{below}" }]
}

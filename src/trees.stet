// Positions in the two trees. Everything is reached through an open folder, so no link is followed
// and a path can be of any length.
import io

// One name in an open folder.
pub data Place { folder: read io.Folder, name: Str }

// Describes what has this name, and a link as itself. Returns none if the name is free.
pub fn Place.stat(self) -> io.Stat? { @folder.stat(@name) }

// Like `stat`, for something that has to be there.
pub fn Place.existing(self) -> io.Stat { @stat() else fail @folder.error(@name, :missing) }

// Two folders that have the same path, one in each tree. At the top, `path` is empty.
pub type Pair { pub readonly source: io.Folder, pub readonly target: io.Folder, path: Text }

pub fn Pair.new(take source: io.Folder, take target: io.Folder, path: Str = "") -> Pair {
  // A bind mount can show one folder in both trees. Each of its files would look like a duplicate.
  if source.stat() is some(one) and target.stat() is some(other) and one.is_same_file(other) {
    fail source.error("", :invalid)
  }

  Pair { source, target, path }
}

// Opens the two folders at `path`, which is relative to these.
pub fn Pair.below(self, path: Str) -> Pair {
  Pair(@source.subfolder(path), @target.subfolder(path), @path_of(path))
}

// Returns the path of `name` from the top of either tree.
pub fn Pair.path_of(self, name: Str) -> Text {
  if @path.is_empty() { name } else { "{@path}/{name}" }
}

pub fn Pair.in_source(self, name: Str) -> Place { Place { folder: @source, name } }
pub fn Pair.in_target(self, name: Str) -> Place { Place { folder: @target, name } }

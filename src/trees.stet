// Positions in the two trees. Everything is reached through an open folder, so no link is followed
// and a path can be of any length.
import file_details
import io
import unix { FileInfo, Metadata }
import ./databases
import ./names { Labels }
import ./quoting { quote }

pub type Side = source | target

// One name in an open folder.
pub data Place { folder: read io.Folder, name: Str }

// Describes what has this name, and a link as itself. Returns none if the name is free.
pub fn Place.stat(self) -> io.Stat? { @folder.stat(@name) }

// Like `stat`, for something that has to be there.
pub fn Place.existing(self) -> io.Stat { @stat() else fail @folder.error(@name, :missing) }

pub fn Place.metadata(self) -> Metadata {
  file_details.metadata_in(@folder, @name) else fail @folder.error(@name, :missing)
}

// The whole path, for a message.
pub fn Place.quoted(self) -> Text { quote(@folder.name_of(@name)) }

// The stats of what has this name and of all that's below it, which are quick to get.
pub fn Place.all_stats(self) -> List<io.Stat> {
  stat = @stat() else return []
  var stats: List<io.Stat> = [stat]
  if stat.kind is :folder {
    folder = @folder.subfolder(@name)
    for name in folder.list_names() { stats.append(Place { folder, name }.all_stats()) }
  }

  stats
}

pub spec fn Place.is_at(self, folder: Str, name: Str) -> Bool {
  @folder.name == folder and @name == name
}

// The two sides of a clash at one moment. It differs once either has been written or replaced.
pub data Seen { incoming: io.Stat?, existing: io.Stat? }

pub fn look_at(incoming: Place, existing: Place) -> Seen {
  Seen { incoming: incoming.stat(), existing: existing.stat() }
}

// When the run began, which disk the top of the target is on, and whether it has --all-closed.
pub data Start { time: Moment, target_disk: Int, all_closed: Bool = false }

// Two folders that have the same path, one in each tree. At the top, `path` is empty.
// `is_in_repository` is whether the target's is a .git folder below the top, or is inside one.
pub type Pair {
  pub readonly source: io.Folder,
  pub readonly target: io.Folder,
  pub readonly start: Start,
  pub readonly is_in_repository: Bool,
  pub readonly path: Text,
  labels: Labels,
}

pub fn Pair.new(
  take source: io.Folder,
  take target: io.Folder,
  start: Start,
  labels: Labels,
  path: Str = "",
  is_in_repository: Bool = false,
) -> Pair {
  // A bind mount can show one folder in both trees. Each of its files would look like a duplicate.
  if source.stat() is some(one) and target.stat() is some(other) and one.is_same_file(other) {
    fail source.error("", :invalid)
  }

  Pair { source, target, start, is_in_repository, labels, path }
}

// Opens the two tops again, so that the runtime denies any change below them.
pub fn Pair.only_to_read(self, source: Path, target: Path) -> Pair {
  Pair(io.Folder.open_to_read(source), io.Folder.open_to_read(target), @start, @labels)
}

// Opens the two folders at `path`, which is relative to these.
pub fn Pair.below(self, path: Str) -> Pair {
  (source, target) = (@source.subfolder(path), @target.subfolder(path))
  is_in_repository = @is_in_repository or enters_repository(@target, path)
  Pair(source, target, @start, @labels, @path_of(path), is_in_repository)
}

fn enters_repository(top: io.Folder, path: Str) -> Bool {
  var rest = path
  while not rest.is_empty() {
    (parent, name) = split_path(rest)
    if name == names.git { return true }

    // On a disk that ignores case, another spelling leads there too.
    if name.equals_no_case_ascii(names.git) {
      listed = top.list_names(parent)
      if listed.has(names.git) and not listed.has(name) { return true }
    }

    rest = parent
  }

  false
}

// Returns the folder, which is empty at the top, and the last name.
pub fn split_path(path: Str) -> (Str, Str) {
  (parent, some(name)) = path.cut_last('/') else return ("", path)
  (parent, name)
}

// Two mounts of one disk count as two, since nothing can be renamed between those either.
pub fn Pair.is_on_two_disks(self) -> Bool {
  @source.stat()?.device != @target.stat()?.device or mount_of(@source) != mount_of(@target)
}

// Linux only says which it is from version 5.8.
fn mount_of(folder: io.Folder) -> Int? {
  match FileInfo.id_of(folder.handle) {
    :ok(identity) => identity.mount
    :unsupported => none
    :failed(reason) => fail folder.error("", reason)
  }
}

// Returns the path of `name` from the top of either tree.
pub fn Pair.path_of(self, name: Str) -> Text {
  if @path.is_empty() { name } else { "{@path}/{name}" }
}

pub fn Pair.in_source(self, name: Str) -> Place { Place { folder: @source, name } }
pub fn Pair.in_target(self, name: Str) -> Place { Place { folder: @target, name } }

// An incoming name is either still in the source or already in the target, so a name that neither
// has is safe to give. Asking the disk, and not a listing, also covers one that ignores case.
// A database also takes the names of its journals.
pub fn Pair.is_taken(self, name: Str) -> Bool {
  @source.exists(name) or @target.exists(name) or databases.is_reserved(self, name)
}

// Invents a name for one side's version of `name`.
pub fn Pair.invent_name(self, name: Str, side: Side) -> Text {
  // Both folders have said that they don't have the name.
  claim never uses files except [files.read]
  claim if succeeds {
    (any io.Folder.exists(folder, asked) returned false {
      folder.name == @source.name and asked == result
    })
      and (any io.Folder.exists(folder, asked) returned false {
        folder.name == @target.name and asked == result
      })
  }

  place = if side is :source { @in_source(name) } else { @in_target(name) }
  is_folder = place.existing().kind is :folder
  var attempt = 1
  loop {
    invented = @candidate(name, is_folder, side, attempt)
    if not @is_taken(invented) { return invented }
    attempt += 1
  }
}

pub fn Pair.candidate(self, name: Str, is_folder: Bool, side: Side, attempt: Int) -> Text {
  label = if side is :source { @labels.source } else { @labels.target }
  names.candidate(name, is_folder, label, attempt)
}

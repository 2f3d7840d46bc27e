// Sets up and inspects the simulated machine. Every test pours the folder bob into the folder ann.
import file_details
import io
import system
import unix
import server/scenarios { main_host, read_file, write_file }

// Makes both folders and the entries, which are written as `entries` gives them.
pub fn set_up(wanted: [Text]) {
  main_host().run_function(() => {
    for top in ["ann", "bob"] { io.make_folders("./{top}") }
    for entry in wanted { make(entry) }
    io.sync_tree(".")
  })
}

pub fn empty_both_folders() {
  main_host().run_function(() => for top in ["ann", "bob"] { io.remove_tree("./{top}") })
  set_up([])
}

// Writes a file as most programs do, with neither its bytes nor its name on the disk yet.
pub fn write_unsynced(path: Str, contents: Str) {
  main_host().run_function(() => io.Folder.open_to_edit(".").save(path, contents, durable: false))
}

// Writes over the beginning of a file, if it's there, and returns whether it was.
pub fn write_in_place(path: Str, contents: Str) -> Bool {
  main_host().run_function(() => {
    here = io.Folder.open_to_edit(".")
    if not here.exists(path) { return false }
    here.open_to_write(path).write_at(0, contents)
    true
  })
}

fn make(entry: Str) {
  here = io.Folder.open_to_edit(".")
  (path, contents) = entry.cut('=')
  (link, points_to) = path.cut_text(" -> ")
  (parent, _) = link.cut_last('/')
  here.make_folders(parent)
  if points_to is some(text) { file_details.make_symlink_below(here, link, text) }
  if contents is some(text) { here.save(path, text) }
}

// Lists what's in both folders and in one called outside, sorted: a file as `path=contents`, a link
// as `path -> text`, a pipe as `path|` and an empty folder as `path/`.
pub fn entries() -> List<Text> {
  main_host().run_function(() => {
    here = io.Folder.open_to_read(".")
    var found = List<Text>()
    for entry in here.walk(enter: path => path is "ann" | "bob" | "outside" or path.has('/')) {
      path = entry.name
      if not path.has('/') { continue }
      match entry.stat.kind {
        :folder => if here.list_names(path).is_empty() { found.push("{path}/") }
        :link => {
          text = system.decode_file_name(file_details.link_target_in(here, path))
          found.push("{path} -> {text}")
        }
        :pipe => found.push("{path}|")
        else => found.push("{path}={here.read_text(path)}")
      }
    }

    found.sorted()
  })
}

// All that the disk knows of both folders and what's in them, but for when each was last read.
pub fn all_metadata() -> List<(Text, unix.Metadata)> {
  main_host().run_function(() => {
    here = io.Folder.open_to_read(".")
    paths = here.walk(enter: _ => true, on_failure: (_, _) => {}).map(entry => entry.name)
    paths.filter(path => path.cut('/').0 is "ann" | "bob").map(path => {
      metadata = file_details.metadata_in(here, path) else panic("it was just listed")
      (path, unix.Metadata { ..metadata, accessed: system.FileTime.from_seconds(0) })
    })
  })
}

fn contents_of(files: [Text]) -> List<Text> {
  files.filter_map(file => file.cut('=').1.map(text => Text(text)))
}

pub fn expect_nothing_lost(before: [Text]) {
  kept = contents_of(entries())
  for content in contents_of(before) { expect kept.any(whole => whole.starts_with(content)) }
}

pub fn set_mode(path: Str, mode: Int) {
  main_host().run_function(() => {
    file_details.set_metadata(io.Folder.open_to_edit("."), path, mode: mode)
  })
}

pub fn mode_of(path: Str) -> Int? {
  main_host().run_function(() => file_details.metadata_in(io.Folder.open_to_read("."), path)?.mode)
}

// Refuses to open a path, as Linux does a colleague's private file or folder.
pub fn deny(paths: List<Text>) { main_host().edit_disk(disk => disk.denied = copy paths) }

pub type Layout = one_disk | no_swaps | network_share | two_disks

pub fn arrange(layout: Layout) {
  match layout {
    :one_disk => {}
    :no_swaps => main_host().edit_disk(disk => disk.supports_swaps = false)
    // There a rename that mustn't replace anything takes two steps: a hard link and a removal.
    :network_share => main_host().edit_disk(disk => {
      disk.supports_swaps = false
      disk.supports_new_renames = false
    })
    :two_disks => put_source_on_another_disk()
  }
}

pub fn put_source_on_another_disk() { main_host().edit_disk(disk => disk.mount("bob")) }

// Where the whole disk is synced at the start, that would hide a sync that's missing later.
pub fn try_both_ways_to_sync() {
  fuse = 0x6573_5546
  if each(false, true) { main_host().edit_disk(disk => disk.file_system = fuse) }
}

pub type Writing = saved_anew | in_place

// Changes a file, unless the run has already moved it.
pub fn write_as(writing: Writing, path: Str, contents: Str) {
  if read_file(path) is none { return }
  match writing {
    :saved_anew => write_file(path, contents)
    :in_place => _ = write_in_place(path, contents)
  }
}

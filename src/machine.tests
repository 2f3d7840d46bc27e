// Sets up and inspects the simulated machine. Every test pours the folder bob into the folder ann.
import file_details
import io
import system
import unix
import server/scenarios { main_host, read_file, run_command, write_file }

pub const plan_command = "plan bob ann list"
pub const merge_command = "merge bob ann list"
pub const decided_command = "merge bob ann list --decided"
pub const apply_command = "apply bob ann list"

// Makes both folders and the entries, which are written as `entries` gives them.
pub fn set_up(wanted: [Text]) {
  main_host().run_function(() => {
    for top in ["ann", "bob"] { io.make_folders("./{top}") }
    for entry in wanted { make(entry) }
    io.sync_tree(".")
  })
}

pub fn empty_both_folders() {
  main_host().run_function(() => for top in ["ann", "bob"] { io.remove_tree("./{top}") })
  set_up([])
}

// Writes a file as most programs do, with neither its bytes nor its name on the disk yet.
pub fn write_unsynced(path: Str, contents: Str) {
  main_host().run_function(() => io.Folder.open_to_edit(".").save(path, contents, durable: false))
}

// Writes over the beginning of a file, if it's there, and returns whether it was.
pub fn write_in_place(path: Str, contents: Str) -> Bool {
  main_host().run_function(() => {
    here = io.Folder.open_to_edit(".")
    if not here.exists(path) { return false }
    here.open_to_write(path).write_at(0, contents)
    true
  })
}

// Opens a file for writing, as another program would, until the result is dropped.
pub fn hold_open(path: Str) -> io.File {
  main_host().run_function(() => io.Folder.open_to_edit(".").open_to_write(path))
}

// Gives files to another user, and runs the program as someone other than root. Linux then can't
// say whether those files have writers.
pub fn give_to_colleague(paths: [Text]) {
  (me, colleague) = (1000, 1001)
  main_host().run_function(() => {
    here = io.Folder.open_to_edit(".")
    file_details.set_metadata(here, user: me)
    for entry in here.walk(enter: _ => true) {
      user = if paths.has(entry.name) { colleague } else { me }
      file_details.set_metadata(here, entry.name, user: user)
    }
  })

  main_host().edit_disk(disk => disk.user = me)
  main_host().run_function(
    () => for path in paths {
      expect io.Folder.open_to_read(".").is_open_for_writing(path) is none
    }
  )
}

// How many ways to lose what wasn't synced are tried at each power cut.
const ways_to_lose = 32

// Runs a command, and returns what a power cut after its first `changes` changes to the disk could
// have left: each file's bytes, by its path. If it makes fewer changes, the cut comes at its end.
pub fn left_by_power_cut(command: Str, changes: Int) -> List<Map<Text, List<u8>>> {
  main_host().edit_disk(disk => disk.snapshot_at = changes)
  expect run_command(command).exit_code == 0
  main_host().edit_disk(disk => List.filled_by(ways_to_lose, seed => {
    var restarted = disk.at_snapshot()
    restarted.restart(seed)
    restarted.files
  }))
}

pub fn was_cut_short() -> Bool { main_host().edit_disk(disk => disk.has_snapshot()) }

pub fn read_list() -> Text { read_file("list") else panic("there's no list") }

// Writes the same decision on every line of the list.
pub fn decide(word: Str) {
  write_file("list", read_list().replace("\nlater", "\n{word}"))
}

fn make(entry: Str) {
  here = io.Folder.open_to_edit(".")
  (path, contents) = entry.cut('=')
  (link, points_to) = path.cut_text(" -> ")
  (parent, _) = link.cut_last('/')
  here.make_folders(parent)
  if points_to is some(text) { file_details.make_symlink_below(here, link, text) }
  if contents is some(text) { here.save(path, text) }
}

// Lists what's in both folders and in one called outside, sorted: a file as `path=contents`, a link
// as `path -> text`, a pipe as `path|` and an empty folder as `path/`.
pub fn entries() -> List<Text> {
  main_host().run_function(() => {
    here = io.Folder.open_to_read(".")
    var found = List<Text>()
    for entry in here.walk(enter: path => path is "ann" | "bob" | "outside" or path.has('/')) {
      path = entry.name
      if not path.has('/') { continue }
      match entry.stat.kind {
        :folder => if here.list_names(path).is_empty() { found.push("{path}/") }
        :link => {
          text = system.decode_file_name(file_details.link_target_in(here, path))
          found.push("{path} -> {text}")
        }
        :pipe => found.push("{path}|")
        else => found.push("{path}={here.read_text(path)}")
      }
    }

    found.sorted()
  })
}

// All that the disk knows of both folders and what's in them, but for when each was last read.
pub fn all_metadata() -> List<(Text, unix.Metadata)> {
  main_host().run_function(() => {
    here = io.Folder.open_to_read(".")
    paths = here.walk(enter: _ => true, on_failure: (_, _) => {}).map(entry => entry.name)
    paths.filter(path => path.cut('/').0 is "ann" | "bob").map(path => {
      metadata = file_details.metadata_in(here, path) else panic("it was just listed")
      (path, unix.Metadata { ..metadata, accessed: system.FileTime.from_seconds(0) })
    })
  })
}

// Sets up and inspects the simulated machine. Every test pours the folder bob into the folder ann.
import file_details
import io
import system
import server/scenarios { main_host, read_file, write_file }

pub const merge_command = "merge bob ann list"
pub const apply_command = "apply bob ann list"

// Makes both folders and the entries, which are written as `entries` gives them.
pub fn set_up(wanted: [Str]) {
  main_host().run_function(() => {
    for top in ["ann", "bob"] { io.make_folders("./{top}") }
    for entry in wanted { make(entry) }
    io.sync_tree(".")
  })
}

pub fn read_list() -> Text { read_file("list") else panic("there's no list") }

// Writes the same decision on every line of the list.
pub fn decide(word: Str) {
  write_file("list", read_list().replace("\nlater", "\n{word}"))
}

fn make(entry: Str) {
  here = io.Folder.open_to_edit(".")
  (path, contents) = entry.cut('=')
  (link, points_to) = path.cut_text(" -> ")
  (parent, _) = link.cut_last('/')
  here.make_folders(parent)
  if points_to is some(text) { file_details.make_symlink_below(here, link, text) }
  if contents is some(text) { here.save(path, text) }
}

// Lists what's in both folders, sorted: a file as `path=contents`, a link as `path -> text` and an
// empty folder as `path/`.
pub fn entries() -> List<Text> {
  main_host().run_function(() => {
    here = io.Folder.open_to_read(".")
    var found = List<Text>()
    for entry in here.walk(enter: path => path is "ann" | "bob" or path.has('/')) {
      path = entry.name
      if not path.has('/') { continue }
      match entry.stat.kind {
        :folder => if here.list_names(path).is_empty() { found.push("{path}/") }
        :link => {
          text = system.decode_file_name(file_details.link_target_in(here, path))
          found.push("{path} -> {text}")
        }
        else => found.push("{path}={here.read_text(path)}")
      }
    }

    found.sorted()
  })
}

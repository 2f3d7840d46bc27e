// The names that this program makes up, or gives a meaning to.
import file_trees
import system { decode_file_name, raw_name_bytes }

// The folder that holds a repository.
pub const git = ".git"

// Linux's limit on one name.
const max_name_bytes = 255

// Whether one entry of a folder can be called this.
pub fn is_valid(name: Str) -> Bool {
  name is not "" | "." | ".."
    and not name.has('/')
    and not name.has(0)
    and raw_name_bytes(name).size <= max_name_bytes
}

// A longer label is cut, and a longer ending isn't taken for an extension. That leaves room for
// most of the file's own name.
const max_label_bytes = 64
const max_extension_bytes = 16

pub type Label = Text where it.size <= max_label_bytes

// What to call each tree in an invented name.
pub data Labels { source: Label, target: Label }

// Takes the last names in which two absolute paths differ, so that /home/bob/project and
// /home/ann/project are called bob and ann.
pub fn Labels.of_paths(source: Str, target: Str) -> Labels {
  var source_names = source.split('/').list(), target_names = target.split('/').list()
  while source_names.pop() is some(one) and target_names.pop() is some(other) {
    if one != other and not one.is_empty() and not other.is_empty() {
      return Labels {
        source: one.first_bytes(max_label_bytes),
        target: other.first_bytes(max_label_bytes),
      }
    }
  }

  Labels { source: "source", target: "target" }
}

// Returns "notes (from bob).txt" on the first attempt, then "notes (from bob 2).txt", and so on.
// A name that would be too long is shortened before the brackets.
pub fn candidate(name: Str, is_folder: Bool, label: Label, attempt: Int) -> Text {
  claim raw_name_bytes(result).size <= 255

  stem = if is_folder { name } else { without_extension(name) }
  number = if attempt == 1 { "" } else { " {attempt}" }
  ending = " (from {label}{number}){name[stem.size..]}"
  join_to_fit(stem, ending)
}

// Cuts `start` if the two are too long for a name. It counts the bytes that Linux gets, since one
// that isn't UTF-8 takes four in a Text.
fn join_to_fit(start: Str, ending: Str) -> Text {
  (head, tail) = (raw_name_bytes(start), raw_name_bytes(ending))
  room = max_name_bytes - tail.size
  kept = if head.size <= room { head[..] } else { head[..room].trim_partial_char() }
  decode_file_name(concat([kept, tail]))
}

fn without_extension(name: Str) -> Str {
  (before_dot, some(_)) = name.cut_last('.') else return name
  stem = before_dot.trim_suffix(".tar")
  if stem.is_empty() or name.size - stem.size > max_extension_bytes { name } else { stem }
}

const aside_prefix = "pour-aside~"

// The name that a spare copy has while it's checked for the last time.
pub fn aside(name: Str) -> Text { join_to_fit("{aside_prefix}{name}", "") }

// Undoes `aside`. Returns none for any other name.
pub fn before_aside(name: Str) -> Str? {
  original = try name.strip_prefix(aside_prefix)
  if original is "" | "." | ".." { none } else { original }
}

// Whether a copy between disks could take this for one that was interrupted, and remove it.
pub fn is_for_unfinished_copy(name: Str) -> Bool {
  name.lower_ascii().ends_with(".saving~") and file_trees.is_unfinished(raw_name_bytes(name))
}

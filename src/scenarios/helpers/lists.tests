// Writes and reads the decision list, which is the file called list.
import server/scenarios { read_file, remove_file, run_command, write_file }
import /src/main { with_trees }
import ./commands { merge_command }

pub fn read_list() -> Text { read_file("list") else panic("there's no list") }

// Writes the same decision on every line of the list.
pub fn decide(word: Str) {
  write_file("list", read_list().replace("\nlater", "\n{word}"))
}

// Runs the first command so that it lists every clash, and writes one decision for them all.
pub fn list_afresh(word: Str) {
  if read_file("list") is not none { remove_file("list") }
  expect run_command("{merge_command} --ask extended").exit_code == 1
  decide(word)
}

pub fn with_decision(wanted: [Text], word: Str, scene: fn()) {
  with_trees(wanted, () => {
    list_afresh(word)
    scene()
  })
}

// The fingerprints of a source that holds 1, and a target that holds 2.
pub const one_and_two = "98ca502505246cd9f24ff3d21b2a7286:b50726ca891c3e79a1f0cee7cf67df76"

// A line about a source that holds 1 and a target that holds 2.
pub fn list_line(word: Str, path: Str) -> Text {
  "{word}  \"{path}\"  (divergent)  {one_and_two}\n"
}

// Like `list_line`, with `as`. `name` is written as it's given.
pub fn list_line_as(word: Str, path: Str, name: Str) -> Text {
  "{word}  \"{path}\" as \"{name}\"  (divergent)  {one_and_two}\n"
}

pub fn clash_lines() -> List<Text> {
  list = read_file("list") else return []
  list.lines().filter(line => line.has('"') and not line.starts_with("#")).map(line => Text(line))
}

pub fn path_in(line: Str) -> Text { line.split('"').get(1) else panic("it has a path") }

pub fn name_in(line: Str) -> Text? { try line.split('"').get(3) }

pub fn after_quotes(line: Str) -> Text { line.cut_last('"').1 else panic("it has a path") }

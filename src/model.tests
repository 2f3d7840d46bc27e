// A slow and plain version of a merge that leaves nothing unsettled. It calls none of the program.

// Each file's contents, by its path from the top of the tree.
pub type Tree = Map<Text, Text>

fn has_folder(tree: Tree, path: Str) -> Bool { tree.any((file, _) => file.starts_with("{path}/")) }

fn folders_above(path: Str) -> List<Text> {
  var folders = List<Text>()
  for at, byte in path.bytes {
    if byte == '/' { folders.push(path[..at]) }
  }

  folders
}

// Whether a file can be put at `path`.
pub fn has_room(tree: Tree, path: Str) -> Bool {
  not has_folder(tree, path) and not folders_above(path).any(folder => tree.has(folder))
}

// This is only right for names with no extension.
fn new_name(path: Str, source: Tree, target: Tree) -> Text {
  var name = "{path} (from bob)", number = 1
  while source.has(name)
      or target.has(name)
      or has_folder(source, name)
      or has_folder(target, name) {
    number += 1
    name = "{path} (from bob {number})"
  }

  name
}

pub fn merged(source: Tree, target: Tree) -> Tree {
  var result = target
  for path, contents in source {
    if folders_above(path).first_where(folder => target.has(folder)) is some(folder) {
      result[new_name(folder, source, target) + path[folder.size..]] = contents
    } else if has_folder(target, path) {
      result[new_name(path, source, target)] = contents
    } else if target.get(path) is some(existing) and not contents.starts_with(existing) {
      if not existing.starts_with(contents) { result[new_name(path, source, target)] = contents }
    } else {
      result[path] = contents
    }
  }

  result
}

// A slow and plain version of the commands. It calls none of the program.

pub type Entry = file(contents: Text) | link(text: Text) | folder

// Every entry, by its path from the top of the tree. Each folder has an entry of its own.
pub type Tree = Map<Text, Entry>

pub data Trees { bob: Tree, ann: Tree }

// What follows --ask. A higher rank lists more clashes.
pub table Ask | rank: Int {
  nothing     | 0
  kind        | 1
  divergent   | 2
  extended    | 3
}

// What the user writes on a line of the list.
pub table Answer | word: Str {
  later          | "later"
  rename_source  | "rename-source"
  rename_target  | "rename-target"
  keep_longer    | "keep-longer"
}

table Clash | listed_from: Int {
  unlike    | 1
  divergent | 2
  extended  | 3
  identical | 4
}

fn folders_above(path: Str) -> List<Text> {
  var folders = List<Text>()
  for at, byte in path.bytes {
    if byte == '/' { folders.push(path[..at]) }
  }

  folders
}

// Adds an entry and the folders above it, unless something is in the way.
pub fn add(edit tree: Tree, path: Str, entry: Entry) {
  above = folders_above(path)
  if tree.has(path) or above.any(folder => tree.get(folder) is some(:file(_) | :link(_))) { return }
  for folder in above { tree[folder] = :folder }
  tree[path] = entry
}

fn is_empty_folder(tree: Tree, path: Str) -> Bool {
  tree.get(path) is some(:folder) and not tree.any((other, _) => other.starts_with("{path}/"))
}

// Spells both trees as `machine.entries` does.
pub fn Trees.written_out(self) -> List<Text> {
  (tree_written_out("ann", @ann) + tree_written_out("bob", @bob)).sorted()
}

fn tree_written_out(top: Str, tree: Tree) -> List<Text> {
  var lines = List<Text>()
  for path, entry in tree {
    match entry {
      :file(contents) => lines.push("{top}/{path}={contents}")
      :link(text) => lines.push("{top}/{path} -> {text}")
      :folder => if is_empty_folder(tree, path) { lines.push("{top}/{path}/") }
    }
  }

  lines
}

// Takes an entry and all that's below it out of a tree, and gives them a new path.
fn cut_branch(edit tree: Tree, path: Str, new_path: Str) -> Tree {
  var branch = Tree()
  for old_path in tree.keys() {
    if old_path == path or old_path.starts_with("{path}/") {
      branch[new_path + old_path[path.size..]] = tree.swap_remove(old_path) else panic("it's a key")
    }
  }

  branch
}

fn Trees.add_to_ann(edit self, branch: Tree) {
  for path, entry in branch {
    expect not @ann.has(path)
    @ann[path] = entry
  }
}

const extensions: [Str] = [".tar.gz", ".txt", ".db", ".db-wal", ".db-journal", ".db-shm"]

// Where an extension begins, in the names that the tests use. None of those is long enough to cut.
fn extension_of(path: Str) -> Str {
  extensions.first_where(extension => path.ends_with(extension)) else ""
}

// Where each renamed version goes, by the path of its clash.
type NewPaths = Map<Text, Text>

fn Trees.is_taken(self, path: Str, given: NewPaths) -> Bool {
  @bob.has(path) or @ann.has(path) or given.any((_, other) => other == path)
}

fn Trees.new_name(self, path: Str, owner: Str, given: NewPaths) -> Text {
  entry = if owner == "bob" { @bob.get(path) } else { @ann.get(path) }
  extension = if entry is some(:folder) { "" } else { extension_of(path) }
  stem = path[..path.size - extension.size]
  var name = "{stem} (from {owner}){extension}", number = 1
  while @is_taken(name, given) {
    number += 1
    name = "{stem} (from {owner} {number}){extension}"
  }

  name
}

// `chosen` has the names after `as`. A clash whose chosen name is taken is left out.
fn Trees.new_paths(self, chosen: Map<Text, Text>, choose: fn(Str, Clash) -> Answer) -> NewPaths {
  var given = NewPaths()
  for path, clash in @clashes() {
    answer = choose(path, clash)
    if answer is :later | :keep_longer { continue }
    new_path = if chosen.get(path) is some(name) {
      if folders_above(path).last() is some(folder) { "{folder}/{name}" } else { name }
    } else {
      @new_name(path, if answer is :rename_source { "bob" } else { "ann" }, given)
    }

    if not @is_taken(new_path, given) { given[path] = new_path }
  }

  given
}

fn clash_of(incoming: Entry, existing: Entry) -> Clash {
  if incoming is :folder { return :unlike }  // Two repositories are like a clash of kinds.
  if incoming == existing { return :identical }
  match (incoming, existing) {
    (:file(one), :file(other)) if one.starts_with(other) or other.starts_with(one) => :extended
    (:file(_), :file(_)) | (:link(_), :link(_)) => :divergent
    else => :unlike
  }
}

// Whether both have a folder at `path`, and those are poured together. Two called .git only are if
// bob's has nothing of its own.
fn Trees.are_merged(self, path: Str) -> Bool {
  if @bob.get(path) is not some(:folder) or @ann.get(path) is not some(:folder) { return false }
  if not "/{path}".ends_with("/.git") { return true }
  @bob.all((below, entry) => not below.starts_with("{path}/") or @ann.get(below) == entry)
}

// Returns the trees after a merge, and after `answer` has been applied to all that it listed.
pub fn Trees.poured(self, ask: Ask, answer: Answer) -> Trees {
  @poured_by(Map(), (_, clash) => if ask.rank >= clash.listed_from { answer } else { usual(clash) })
}

fn usual(clash: Clash) -> Answer {
  if clash is :identical | :extended { :keep_longer } else { :rename_source }
}

// Anything else is inside a branch that moves or stays as a whole.
fn Trees.reached(self) -> Tree {
  var reached = copy @bob
  reached.retain((path, _) => folders_above(path).all(folder => @are_merged(folder)))
  reached
}

// Every clash, in the order of a walk that takes each folder's names in order.
fn Trees.clashes(self) -> Map<Text, Clash> {
  var clashes = Map<Text, Clash>()
  reached = @reached()
  for path in reached.keys().sorted_by(path => path.replace("/", "\u{0}")) {
    if (reached.get(path), @ann.get(path)) is (some(incoming), some(existing))
        and not @are_merged(path) {
      clashes[path] = clash_of(incoming, existing)
    }
  }

  clashes
}

fn Trees.poured_by(self, chosen: Map<Text, Text>, choose: fn(Str, Clash) -> Answer) -> Trees {
  var after = copy self
  (reached, new_paths) = (@reached(), @new_paths(chosen, choose))
  for path, incoming in reached { after.pour_entry(path, incoming, self, new_paths, choose) }

  // A folder that both had goes once it's empty. In reverse order, the inner ones come first.
  for path in reached.keys().sorted().reversed() {
    if @are_merged(path) and is_empty_folder(after.bob, path) { _ = after.bob.swap_remove(path) }
  }

  after
}

fn Trees.pour_entry(
  edit self,
  path: Str,
  incoming: Entry,
  before: Trees,
  new_paths: NewPaths,
  choose: fn(Str, Clash) -> Answer,
) {
  existing = before.ann.get(path) else return @add_to_ann(cut_branch(edit @bob, path, path))
  if before.are_merged(path) { return }

  clash = clash_of(incoming, existing)
  is_covered = clash is :identical | :extended
  match choose(path, clash) {
    :later => {}
    :rename_source => if new_paths.get(path) is some(new_path) {
      @add_to_ann(cut_branch(edit @bob, path, new_path))
    }
    :rename_target => if new_paths.get(path) is some(new_path) {
      @add_to_ann(cut_branch(edit @ann, path, new_path))
      @add_to_ann(cut_branch(edit @bob, path, path))
    }
    :keep_longer => if is_covered {
      _ = @bob.swap_remove(path)
      if (incoming, existing) is (:file(one), :file(other)) and one.size > other.size {
        @ann[path] = incoming
      }
    }
  }
}

pub data Listed {
  answers: Map<Text, Answer>,  // by their paths, in the list's order
  names: Map<Text, Text>,      // what follows `as`, for the paths that have one
  trees: Trees,                // what the list was made from
}

// What `merge --decided` leaves, and the paths that it reports as obsolete.
pub data Ending { trees: Trees, lines: List<(Text, Answer, Text?)>, obsolete: List<Text> }

pub fn Trees.poured_as_decided(self, ask: Ask, listed: Listed) -> Ending {
  var open = @clashes()
  open.retain((_, clash) => clash is not :identical)
  new_paths = @new_paths(listed.names, (path, clash) => @answer_to(path, clash, ask, listed))
  var ending = Ending {
    trees: @poured_by(listed.names, (path, clash) => @answer_to(path, clash, ask, listed)),
    lines: [],
    obsolete: listed.answers.keys().filter(path => not open.has(path)),
  }

  for path in listed.answers.keys() + open.keys().filter(path => not listed.answers.has(path)) {
    clash = open.get(path) else continue
    answer = @answer_to(path, clash, ask, listed)
    match answer {
      :later => ending.lines.push((path, answer, none))
      :keep_longer => if clash is not :extended { ending.lines.push((path, answer, none)) }
      :rename_source | :rename_target => if not new_paths.has(path) {
        ending.lines.push((path, answer, listed.names.get(path)))
      }
    }
  }

  ending
}

fn Trees.answer_to(self, path: Str, clash: Clash, ask: Ask, listed: Listed) -> Answer {
  if clash is not :identical and listed.answers.get(path) is some(written) {
    return if @branches_at(path) == listed.trees.branches_at(path) { written } else { :later }
  }

  if ask.rank >= clash.listed_from { :later } else { usual(clash) }
}

fn Trees.branches_at(self, path: Str) -> Trees {
  var rest = copy self
  Trees { bob: cut_branch(edit rest.bob, path, path), ann: cut_branch(edit rest.ann, path, path) }
}

// Takes away what's at a path, and puts any new entry there.
pub fn change(edit tree: Tree, path: Str, entry: Entry?) {
  _ = cut_branch(edit tree, path, path)
  if entry is some(new) { add(edit tree, path, new) }
}

// Whether both have a database at `path` that has to stay, with the files that belong to it.
pub fn Trees.holds_back(self, path: Str) -> Bool {
  (some(:file(bobs)), some(:file(anns))) = (@bob.get(path), @ann.get(path)) else return false
  journals = [@bob, @ann].flat_map(tree => {
    ["-wal", "-journal"].filter_map(ending => copy tree.get("{path}{ending}"))
  })

  [bobs, anns].any(contents => contents.starts_with("SQLite format 3"))
    and journals.any(journal => journal is :file(contents) and not contents.is_empty())
}

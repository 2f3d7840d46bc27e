// Trees that the tests of several subjects start from.
import /src/model { Entry, Tree }

pub const one_of_each: List<Text> = [
  "ann/differs.txt=tea", "bob/differs.txt=coffee",
  "ann/grew=one", "bob/grew=one two",
  "ann/kind/inside=x", "bob/kind=y",
  "ann/same=hello", "bob/same=hello",
  "ann/shrank=one two", "bob/shrank=one",
]

pub const two_projects: List<Text> = [
  "ann/art/a=a\n",
  "bob/art=sketch\n",
  "bob/docs/d=d\n",
  "ann/log=one\n",
  "bob/log=one\ntwo\n",
  "ann/notes.txt=tea\n",
  "bob/notes.txt=coffee\n",
  "bob/notes (from bob).txt=old\n",
  "ann/same=s\n",
  "bob/same=s\n",
]

// Each is small, so that the simulation reaches every one of its file operations.
pub table Risky | files: List<Text> {
  branch        | ["ann/d/", "bob/d/e/x=1", "bob/d/y=2"]
  identical     | ["ann/d/x=1", "bob/d/x=1"]
  source_longer | ["ann/x=1", "bob/x=12"]
  divergent     | ["ann/x=1", "bob/x=2"]
}

pub table Decided | before: List<Text>                           | word: Str       | after: List<Text> {
  file_aside      | ["ann/x/a=1", "bob/x=2"]                     | "rename-source" | ["ann/x (from bob)=2", "ann/x/a=1"]
  folder_aside    | ["ann/x/a=1", "bob/x=2"]                     | "rename-target" | ["ann/x (from ann)/a=1", "ann/x=2"]
  taken_name      | ["ann/x=1", "bob/x=2", "bob/x (from ann)=3"] | "rename-target" | ["ann/x (from ann 2)=1", "ann/x (from ann)=3", "ann/x=2"]
  source_longer   | ["ann/d/e/x=1", "bob/d/e/x=12"]              | "keep-longer"   | ["ann/d/e/x=12"]
  target_longer   | ["ann/x=12", "bob/x=1"]                      | "keep-longer"   | ["ann/x=12"]
}

// There are few of these, so that generated trees often clash.
pub table SamplePath | text: Str {
  a                  | "a"
  a_inside           | "a/a"
  a_deeper           | "a/a/a"
  taken              | "a (from bob)"
  taken_by_folder    | "a (from bob 2)/a"
  taken_inside       | "a/a (from bob)"
  taken_for_ann      | "a (from ann)"
  dotted             | "a.txt"
  dotted_folder      | "a.txt/a"
  taken_dotted       | "a (from bob).txt"
  archive            | "a/a.tar.gz"
  aside_folder       | "pour-aside~a/a"
  aside_inside       | "a/pour-aside~a/a"
  git                | ".git"
  in_git             | ".git/a"
  deep_in_git        | "a/.git/a/a"
}

pub table SampleEntry | entry: Entry {
  empty               | :file("")
  short               | :file("x")
  long                | :file("xy")
  other               | :file("xz")
  folder              | :folder
  short_link          | :link("x")
  long_link           | :link("xy")
  link_out            | :link("../outside")
}

pub fn tree_of(samples: [(SamplePath, SampleEntry)]) -> Tree {
  var tree = Tree()
  for (path, sample) in samples { model.add(edit tree, path.text, sample.entry) }
  tree
}

// Has each sample alone, and against each other sample, in the folder d.
pub fn every_pair_of_samples() -> model.Trees {
  var trees = model.Trees { bob: Tree(), ann: Tree() }
  for one in SampleEntry.all {
    model.add(edit trees.bob, "d/{one.name} alone", one.entry)
    for other in SampleEntry.all {
      model.add(edit trees.bob, "d/{one.name} on {other.name}", one.entry)
      model.add(edit trees.ann, "d/{one.name} on {other.name}", other.entry)
    }
  }

  trees
}

import system

test "each tree is called by the last name that tells it from the other" {
  expect Labels.of_paths("/work/new", "/work/old") == Labels { source: "new", target: "old" }
  expect Labels.of_paths("/home/bob/site", "/ann/site") == Labels { source: "bob", target: "ann" }
  expect Labels.of_paths("/mnt/site", "/site") == Labels { source: "source", target: "target" }
}

test "a tree with a long name gets a shorter label" {
  (one, other) = ("x".repeat(255), "y".repeat(255))
  expect Labels.of_paths("/{one}", "/{other}") == Labels { source: one[..64], target: other[..64] }
}

test "an invented name keeps a file's extension" {
  expect candidate("notes.txt", false, "bob", 1) == "notes (from bob).txt"
  expect candidate("notes.txt", false, "bob", 2) == "notes (from bob 2).txt"
  expect candidate("all.tar.gz", false, "bob", 1) == "all (from bob).tar.gz"
  expect candidate("Makefile", false, "bob", 1) == "Makefile (from bob)"
  expect candidate(".profile", false, "bob", 1) == ".profile (from bob)"
  expect candidate("v1.2", true, "bob", 1) == "v1.2 (from bob)"
}

test "the longest names still fit" {
  long = "x".repeat(251)
  expect candidate("{long}.txt", false, "bob", 1) == "{long[..240]} (from bob).txt"
  expect candidate("a.{long}", false, "bob", 1) == "a.{long[..242]} (from bob)"
  expect aside("é".repeat(127)).size == 255
}

test "a name that isn't UTF-8 is still a name once it's cut" (bytes: List<u8>, padding: u8) {
  name = "x".repeat(padding) + system.decode_file_name(bytes)
  expect system.encode_file_name(candidate(name, false, "bob", 1)) is some(raw) and raw.size <= 255
}

test "a name in an older encoding isn't cut while it fits" {
  name = system.decode_file_name(List.filled(90, u8(0xe0)))
  expect candidate("{name}.doc", false, "bob", 1) == "{name} (from bob).doc"
  expect before_aside(aside(name)) == name
}

test "a name keeps as much as fits, whatever its bytes" (bytes: List<u8>, padding: u8) {
  raw = List.filled(padding, each(u8('x'), u8(0xe0))) + bytes
  name = system.decode_file_name(raw)

  // Each of the two adds 11 bytes. A cut may drop three more, so as not to split a character.
  invented = system.raw_name_bytes(candidate(name, true, "bob", 1)).strip_suffix(" (from bob)")
  set_aside = system.raw_name_bytes(aside(name)).strip_prefix("pour-aside~")
  for kept in [invented, set_aside] {
    expect kept is some(part)
      and raw.starts_with(part)
      and if raw.size <= 244 { part == raw } else { 241 <= part.size <= 244 }
  }
}

test "only a name that was set aside is restored" {
  expect before_aside(aside("a.txt")) == "a.txt"
  expect before_aside("a.txt") is none and before_aside(aside("..")) is none
}

test "only the whole form of an unfinished copy's name is reserved" {
  expect is_for_unfinished_copy(each(".x.af63f54c86021707.saving~", ".X.AF63F54C86021707.SAVING~"))
  expect not is_for_unfinished_copy(each("x.saving~", ".x.saving~", ".partial-tree-of-site"))
}

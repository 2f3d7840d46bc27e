import system

const one: Fingerprint = "0123456789abcdef0123456789abcdef"
const other: Fingerprint = "ffffffffffffffffffffffffffffffff"
const prints: Text = "{one}:{other}"

fn decisions_in(list: Str) -> List<Decision> { parse(list).filter_map(line => line.decision) }

test "a decision about any name reads back" (choice: Choice, bytes: List<u8>) {
  name = system.decode_file_name(bytes.filter(byte => byte is not 0 | '/'))
  decision = Decision { choice, path: "docs/a{name}", source: one, target: other }
  expect decisions_in(header() + text_of([decision.line("divergent")])) == [decision]
}

test "what an editor may add is accepted" {
  expect decisions_in("\u{feff}# mine\r\n\r\n  keep-longer\t\"a # b\" {prints} \r\n")
    == [Decision { choice: :keep_longer, path: "a # b", source: one, target: other }]
}

test "a mistake is reported with its line" {
  expect parse("\nkeep \"a\" {prints}") fails BadLine { number: 2, mistake: :unknown_choice }
  expect parse("later \"a\" {prints}\nrename-source \"\\x61\" {prints}") fails BadLine {
    number: 2,
    mistake: :repeated_path,
  }

  for ending in ["", "{one}", "{one}:", "{prints}0", "{prints} more"] {
    expect parse("later \"a\" {ending}") fails BadLine { number: 1, mistake: :bad_fingerprints }
  }
}

test "a path can't lead out of the folders" {
  path = each("a", `""`, `"/a"`, `"a/"`, `"../a"`, `"a/./b"`, `"\x2e\x2e/a"`, `"a\x00"`)
  expect parse("later {path} {prints}") fails BadLine { number: 1, mistake: :bad_path }
}

test "a damaged line is read or refused, and never panics" (position: u8, new_byte: u8?) {
  var line = copy "later \"é\\\"\\x0a\" (divergent) {prints}".bytes
  at = Int(position) % line.size
  if new_byte is some(byte) { line[at] = byte } else { line.truncate(at) }
  _ = parse(line.utf8_lossy()) catch e {
    expect e.number <= 2
    return
  }
}

import system

const one: Fingerprint = "0123456789abcdef0123456789abcdef"
const other: Fingerprint = "ffffffffffffffffffffffffffffffff"
const prints: Text = "{one}:{other}"

fn decisions_in(list: Str) -> List<Decision> { parse(list).filter_map(line => line.decision) }

test "a decision about any name reads back" (choice: Choice, bytes: List<u8>) {
  name = system.decode_file_name(bytes.filter(byte => byte is not 0 | '/'))
  decision = Decision { choice, path: "docs/a{name}", source: one, target: other }
  expect decisions_in(header() + text_of([decision.line("divergent")])) == [decision]
}

test "what an editor may add is accepted" {
  expect decisions_in("\u{feff}# mine\r\n\r\n  keep-longer\t\"a # b\" {prints} \r\n")
    == [Decision { choice: :keep_longer, path: "a # b", source: one, target: other }]
}

test "a mistake is reported with its line" {
  expect parse("\nkeep \"a\" {prints}") fails BadLine { number: 2, mistake: :unknown_choice }
  expect parse("later \"a\" {prints}\nrename-source \"\\x61\" {prints}") fails BadLine {
    number: 2,
    mistake: :repeated_path,
  }

  for ending in ["", "{one}", "{one}:", "{prints}0", "{prints} more"] {
    expect parse("later \"a\" {ending}") fails BadLine { number: 1, mistake: :bad_fingerprints }
  }
}

test "a path can't lead out of the folders" {
  path = each("a", `""`, `"/a"`, `"a/"`, `"../a"`, `"a/./b"`, `"\x2e\x2e/a"`, `"a\x00"`)
  expect parse("later {path} {prints}") fails BadLine { number: 1, mistake: :bad_path }
}

fn new_name_in(between: Str) -> Text? {
  decisions_in("rename-source \"d/a\"{between}{prints}")[0].new_name
}

test "any new name reads back" (bytes: List<u8>) {
  raw = bytes.filter(byte => byte is not 0 | '/')
  new_name = "a" + system.decode_file_name(raw.first_items(254))
  choice = each(Choice.rename_source, Choice.rename_target)
  decision = Decision { choice, path: "docs/a", new_name, source: one, target: other }
  expect decisions_in(text_of([decision.line("divergent")])) == [decision]
}

test "a new name can be spaced in any way" {
  expect new_name_in(each(` as "b" `, `as"b"(divergent) `, "\tas\t\"b\"\t", ` as "\x62" `)) == "b"
}

test "what's neither a new name nor one remark is a mistake" {
  stray = each(`(as "b")`, `(divergent) as "b"`, `ask "b"`, "as-is", `"b"`, "(a) as b (c)", "(a")
  expect new_name_in(" {stray} ") fails BadLine { number: 1, mistake: :stray_text }
}

test "only a choice that renames can have a new name" {
  line = "{each("later", "keep-longer")} \"a\" as {each(`"b"`, "b")} {prints}"
  expect parse(line) fails BadLine { number: 1, mistake: :needless_name }
}

test "all of a new name has to be in quotes" {
  naming = each("as", "as b", "as'b'", "as “b”", `as "b`, `as "b".txt`, `as "a "b" c"`, `as "\b"`)
  expect new_name_in(" {naming} (divergent) ") fails BadLine { number: 1, mistake: :missing_name }
}

test "a new name has to be one name" {
  name = each("", ".", "..", `\x2e\x2e`, "a/b", "/", "a/", `a\x2fb`, `a\x00`, "a\u{0}")
  expect new_name_in(" as \"{name}\" ") fails BadLine { number: 1, mistake: :bad_name }
}

test "a new name can have 255 bytes, however they're written" {
  longest = each("x".repeat(255), `\xff`.repeat(255), `\"`.repeat(255), "€".repeat(85))
  expect new_name_in(" as \"{longest}\" ") is not none
  expect new_name_in(" as \"{longest}x\" ") fails BadLine { number: 1, mistake: :bad_name }
}

test "a damaged line is read or refused, and never panics" (position: u8, new_byte: u8?) {
  start = each(`later "é\"\x0a"`, `rename-source "a" as "é\"\x0a"`)
  var line = copy "{start} (divergent) {prints}".bytes
  at = Int(position) % line.size
  if new_byte is some(byte) { line[at] = byte } else { line.truncate(at) }
  _ = parse(line.utf8_lossy()) catch e {
    expect e.number <= 2
    return
  }
}

table Piece | text: Str {
  space     | " "
  tab       | "\t"
  form_feed | "\u{c}"
  no_break  | "\u{a0}"
  as_word   | "as"
  capitals  | "AS"
  name      | `"b"`
  quote     | `"`
  open      | "("
  close     | ")"
  remark    | "(divergent)"
  naming    | ` as "b" `
}

// Whatever is read of a line accounts for all of it, but for blanks and a remark with no quote.
fn expect_nothing_ignored(pieces: [Piece]) {
  between = pieces.map(piece => piece.text).join("")
  new_name = new_name_in("{between} ") catch e {
    expect e.number == 1
    return
  }

  naming = if new_name is some(name) { "as\"{name}\"" } else { "" }
  unread = without_blanks(between).strip_prefix(without_blanks(naming)).map(rest => Text(rest))
  expect unread is some(rest)
    and (rest.is_empty() or (rest.starts_with("(") and rest.ends_with(")") and not rest.has('"')))
}

fn without_blanks(text: Str) -> Text { text.replace(" ", "").replace("\t", "") }

test "nothing in a line is ignored but its remark" (pieces: List<Piece>) {
  expect_nothing_ignored(pieces)
}

test "nothing is ignored among any four pieces of a line" {
  expect_nothing_ignored([each(Piece.all), each(Piece.all), each(Piece.all), each(Piece.all)])
}

test "any remark without a double quote is accepted" (words: Text) {
  plain = words.replace("\"", "").replace("\n", "").replace("(", "")
  remark = each("", "({plain})", "(as b ({plain}) c)")
  expect new_name_in("\t{remark} ") is none and new_name_in(" as \"b\" {remark}\t") == "b"
}

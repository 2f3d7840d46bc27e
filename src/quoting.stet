// Spells a file's path so that it fits on one line, is safe to print, and keeps every byte.
import codec
import system

// Returns the path in double quotes. A quote or a backslash gets a backslash before it. Each byte
// of a control character, and each byte that isn't UTF-8, is written as \xNN.
pub fn quote(path: Str) -> Text {
  var quoted = "\""
  for char in path.chars {
    if char.is_unsafe_to_print() {
      for byte in system.raw_name_bytes("{char}") { quoted.add("\\x{Int(byte).hex(2)}") }
    } else {
      if char is '"' | '\\' { quoted.push('\\') }
      quoted.push_char(char)
    }
  }

  quoted + "\""
}

// Reads the quoted path that `text` begins with. Returns it, and the text that follows it.
pub fn unquote(text: Str) -> (Text, Str)? {
  if not text.starts_with("\"") { return none }
  var bytes = List<u8>(), at = 1
  loop {
    match text.bytes[at..] {
      ['"', ..] => return (system.decode_file_name(bytes), text[at + 1..])
      ['\\', '"' | '\\', ..] => {
        bytes.push(text[at + 1])
        at += 2
      }
      ['\\', 'x', high, low, ..] => {
        bytes.extend(try codec.from_hex([high, low]))
        at += 4
      }
      [] | ['\\', ..] => return none
      [byte, ..] => {
        bytes.push(byte)
        at += 1
      }
    }
  }
}

expect quote("docs/café 1.txt") == `"docs/café 1.txt"`
expect quote("a\"b\\c\nd") == `"a\"b\\c\x0ad"`
expect quote(system.decode_file_name(['a', 0xff])) == `"a\xff"`
expect unquote(each("a", `"a`, `"a\"`, `"\n"`, `"\x4"`, `"\xzz"`)) is none

test "any bytes read back" (bytes: List<u8>, text: Text, rest: Text) {
  path = system.decode_file_name(bytes + text.bytes)
  expect unquote(quote(path) + rest) is some((read_back, left))
    and read_back == path
    and left == rest
  expect not quote(path).chars.any(char => char.is_unsafe_to_print())
}

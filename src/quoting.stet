// Spells a file's path so that it fits on one line, is safe to print, and keeps every byte.
import system

// Returns the path in double quotes. A quote or a backslash gets a backslash before it. Each byte
// of a control character, and each byte that isn't UTF-8, is written as \xNN.
pub fn quote(path: Str) -> Text {
  var quoted = "\""
  for char in path.chars {
    if char.is_unsafe_to_print() {
      for byte in system.raw_name_bytes("{char}") { quoted.add("\\x{Int(byte).hex(2)}") }
    } else {
      if char is '"' | '\\' { quoted.push('\\') }
      quoted.push_char(char)
    }
  }

  quoted + "\""
}

expect quote("docs/café 1.txt") == `"docs/café 1.txt"`
expect quote("a\"b\\c\nd") == `"a\"b\\c\x0ad"`
expect quote(system.decode_file_name(['a', 0xff])) == `"a\xff"`

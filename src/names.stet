// The names that this program makes up.

// Linux's limit on one name.
const max_name_bytes = 255

const aside_prefix = "pour-aside~"

// The name that a spare copy has while it's checked for the last time.
pub fn aside(name: Str) -> Text { "{aside_prefix}{name}".first_bytes(max_name_bytes) }

// Undoes `aside`. Returns none for any other name.
pub fn before_aside(name: Str) -> Str? {
  original = try name.strip_prefix(aside_prefix)
  if original is "" | "." | ".." { none } else { original }
}

expect before_aside(aside("a.txt")) == "a.txt"
expect before_aside("a.txt") is none and before_aside(aside("..")) is none
expect aside("é".repeat(127)).size == 255

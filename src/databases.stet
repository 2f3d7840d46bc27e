// Recognizes a SQLite database that both folders have. Its latest rows may be in a journal beside
// it, and it takes whatever file has that name for its own.
import io
import ./failures { Failure }
import ./quoting { quote }
import ./source_view { SourceView, as_on_disk }
import ./trees { Pair, Place }

const header = "SQLite format 3"
const journal_endings: [Str] = ["-wal", "-journal"]
const endings: [Str] = ["-wal", "-journal", "-shm"]

// Fails if `name` is, or belongs to, a database that both have and that has a journal.
pub fn refuse_if_held(pair: Pair, name: Str, source: SourceView = as_on_disk) {
  refuse_database(pair, name, source)
  if owner_of(name) is some(database) { refuse_database(pair, database, source) }
}

// Whether a file that was given this name would belong to a database that both have.
pub fn is_reserved(pair: Pair, name: Str, source: SourceView = as_on_disk) -> Bool {
  database = owner_of(name) else return false
  incoming = source.find(pair, database) else return false
  are_files(pair, database, incoming) and is_either_a_database(pair, database, incoming)
}

fn owner_of(name: Str) -> Str? {
  name.strip_suffix(try endings.first_where(ending => name.ends_with(ending)))
}

fn refuse_database(pair: Pair, name: Str, source: SourceView) {
  incoming = source.find(pair, name) else return
  if are_files(pair, name, incoming)
      and has_journal(pair, name, source)
      and is_either_a_database(pair, name, incoming) {
    database = "the database {quote(pair.path_of(name))}"
    fail Failure { message: "both have {database}, and it has a journal: open and close it first" }
  }
}

fn are_files(pair: Pair, name: Str, incoming: Place) -> Bool {
  file_size(pair.in_target(name)) is not none and file_size(incoming) is not none
}

fn has_journal(pair: Pair, name: Str, source: SourceView) -> Bool {
  journal_endings.any(ending => {
    journal = "{name}{ending}"
    has_bytes(pair.in_target(journal))
      or (source.find(pair, journal) is some(incoming) and has_bytes(incoming))
  })
}

fn has_bytes(place: Place) -> Bool { file_size(place) is some(size) and size > 0 }

// Returns none for anything but a plain file. Adding or cutting an ending can give a name that
// nothing could have, such as one that's too long.
fn file_size(place: Place) -> Int? {
  stat = try (place.stat() catch io.Error { reason: :invalid, .. } { none })
  if stat.kind is :file { stat.size } else { none }
}

// Fails if a side that can't be read might be one.
fn is_either_a_database(pair: Pair, name: Str, incoming: Place) -> Bool {
  is_incoming_one = has_header(incoming) catch e {
    if has_header(pair.in_target(name)) { return true }
    fail pair.source.error(name, e.reason)
  }

  is_incoming_one or has_header(pair.in_target(name))
}

fn has_header(file: Place) -> Bool {
  file.folder.open(file.name).read_exact(0, header.size) is some(start) and start == header.bytes
}

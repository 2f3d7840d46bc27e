// The text of the decision list.
import ./fingerprints { Fingerprint }
import ./names
import ./quoting { quote, unquote }

pub table Choice | word: Str       | meaning: Str {
  later          | "later"         | "leave both where they are for now"
  rename_source  | "rename-source" | "keep both, and give the source's a new name"
  rename_target  | "rename-target" | "keep both, and give the target's a new name"
  keep_longer    | "keep-longer"   | "keep just the longer, if the other is its exact beginning"
}

// What to do about one clash, and what its two sides were when it was listed.
pub data Decision {
  choice: Choice,
  path: Text,
  new_name: Text? = none,  // what follows `as`
  source: Fingerprint,
  target: Fingerprint,
}

// `remark` is only for the reader.
pub fn Decision.line(self, remark: Str) -> Line {
  naming = if @new_name is some(name) { " as {quote(name)}" } else { "" }
  text = "{@choice.word}  {quote(@path)}{naming}  ({remark})  {@source}:{@target}"
  Line { text, decision: self }
}

// The comment at the top of a list, which says how to fill it in.
pub fn header() -> Text {
  var text = "# Each line below is a clash. Change its first word to one of these:\n#\n"
  for choice in Choice.all {
    text.add("#   {choice.word.pad_end(13)}  {choice.meaning}\n")
  }

  text + """
    #
    # To choose the new name, write it straight after the path:
    #
    #   rename-source  "docs/report.txt" as "draft.txt"  (...
    #
    # Leave the rest of the line as it is. Then run one of these:
    #
    #   pour apply SOURCE TARGET LIST            to carry out just these decisions
    #   pour merge --decided SOURCE TARGET LIST  to pour everything else too, as after a plan


    """
}

pub table Mistake  | message: LogLine {
  unknown_choice   | "the first word has to be later, rename-source, rename-target or keep-longer"
  bad_path         | "expected a path below the two folders, in double quotes"
  needless_name    | "`as` only goes with rename-source or rename-target"
  missing_name     | "expected a name in double quotes after `as`"
  bad_name         | "a name has 1 to 255 bytes, has no slash or zero byte, and isn't . or .."
  stray_text       | "after the path and any `as \"NAME\"`, a line may only have a remark in round brackets with no double quote in it, and the fingerprints"
  bad_fingerprints | "expected two fingerprints at the end of the line"
  repeated_path    | "an earlier line has the same path"
}

pub data BadLine { number: Int, mistake: Mistake }

BadLine is Shown {
  fn text(self) -> LogLine { "line {@number} of the list: {@mistake.message}" }
}

// A line as the user left it. A comment or a blank line has no decision.
pub data Line { text: Text, decision: Decision? }

pub fn text_of(lines: [Line]) -> Text { lines.map(line => "{line.text}\n").join("") }
pub fn has_clashes(lines: [Line]) -> Bool { lines.any(line => line.decision is not none) }

// Reads a whole list, so that a slip of the keyboard is found before anything is done.
pub fn parse(list: Str) -> List<Line> {
  var lines = List<Line>(), paths = Set<Text>()
  for index, text in list.lines() {
    decision = parse_line(text.trim_start()) catch mistake {
      fail BadLine { number: index + 1, mistake }
    }

    if decision is some(found) {
      if paths.has(found.path) { fail BadLine { number: index + 1, mistake: :repeated_path } }
      paths.add(found.path)
    }

    lines.push(Line { text, decision })
  }

  lines
}

const blanks = ascii_set(" \t")

fn parse_line(line: Str) -> Decision? {
  word = line.words().first() else return none
  if word.starts_with("#") { return none }

  choice = Choice.all.first_where(choice => choice.word == word) else fail Mistake.unknown_choice
  (path, after_path) = unquote(line[word.size..].trim_start()) else fail Mistake.bad_path
  if not is_below(path) { fail Mistake.bad_path }

  (new_name, rest) = parse_new_name(choice, after_path.trim_chars(blanks))
  last_word = rest.split_in(blanks).last() else fail Mistake.bad_fingerprints
  (source, target) = parse_fingerprints(last_word) else fail Mistake.bad_fingerprints

  remark = rest[..rest.size - last_word.size].trim_chars(blanks)
  if not remark.is_empty() and not is_remark(remark) { fail Mistake.stray_text }
  Decision { choice, path, new_name, source, target }
}

// Reads the `as "NAME"` that `text` may begin with. Returns the name, and the text that follows.
fn parse_new_name(choice: Choice, text: Str) -> (Text?, Str) {
  after_as = text.strip_prefix("as") else return (none, text)
  is_longer_word = after_as.get(0) is some('a'..='z' | 'A'..='Z' | '0'..='9' | '-' | '_')
  if is_longer_word { return (none, text) }
  if choice is :later | :keep_longer { fail Mistake.needless_name }

  (name, rest) = unquote(after_as.trim_chars(blanks)) else fail Mistake.missing_name

  // In "draft".txt or "the "old" one", only a part of the name would have been read.
  if rest.get(0) is some(next) and not next.is_space() and next != '(' { fail Mistake.missing_name }
  if not names.is_valid(name) { fail Mistake.bad_name }
  (name, rest)
}

// A remark may have brackets of its own. But in `(one) as name (two)`, the name is outside them.
fn is_remark(text: Str) -> Bool {
  var depth = 0
  for at, byte in text.bytes {
    if byte == '(' and at > 0 and depth <= 0 { return false }
    if byte == '(' { depth += 1 }
    if byte == ')' { depth -= 1 }
  }

  text.starts_with("(") and text.ends_with(")") and not text.has('"')
}

fn is_below(path: Str) -> Bool {
  not path.has(0) and path.split('/').all(name => name is not "" | "." | "..")
}

fn parse_fingerprints(word: Str) -> (Fingerprint, Fingerprint)? {
  (source, target) = word.cut(':')
  (try Fingerprint.of(source), try Fingerprint.of(try target))
}

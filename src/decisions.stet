// The text of the decision list.
import ./fingerprints { Fingerprint }
import ./quoting { quote }

pub table Choice | word: Str       | meaning: Str {
  later          | "later"         | "leave both where they are for now"
  rename_source  | "rename-source" | "keep both, and give the source's a new name"
  rename_target  | "rename-target" | "keep both, and give the target's a new name"
  keep_longer    | "keep-longer"   | "keep just the longer, if the other is its exact beginning"
}

// What to do about one clash, and what its two sides were when it was listed.
pub data Decision { choice: Choice, path: Text, source: Fingerprint, target: Fingerprint }

// `remark` is only for the reader.
pub fn Decision.line(self, remark: Str) -> Text {
  "{@choice.word}  {quote(@path)}  ({remark})  {@source}:{@target}\n"
}

// The comment at the top of a list, which says how to fill it in.
pub fn header() -> Text {
  var text = "# Each line below is a clash. Change its first word to one of these:\n#\n"
  for choice in Choice.all {
    text.add("#   {choice.word.pad_end(13)}  {choice.meaning}\n")
  }

  text + "#\n# Leave the rest of the line as it is. Then run: pour apply SOURCE TARGET LIST\n\n"
}

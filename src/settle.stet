// The ways to settle a clash. None of them loses any content.
import ./changes
import ./quoting { quote }
import ./trees { Pair }

pub type Action =
  | drop_source    // The target's has all that the source's has.
  | rename_source  // Both are kept, and the target's keeps the name.

// Carries out the action, and returns what to tell the user.
pub fn settle(pair: Pair, name: Str, action: Action) -> Text {
  (incoming, existing) = (pair.in_source(name), pair.in_target(name))
  match action {
    :drop_source => {
      changes.discard(incoming, keeper: existing)
      "kept the target's"
    }
    :rename_source => {
      invented = pair.invent_name(name, :source)
      changes.move(incoming, pair.in_target(invented))
      "kept both, and the source's is now {quote(invented)}"
    }
  }
}

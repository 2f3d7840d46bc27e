// The second run, which carries out the decisions in a list.
import io
import ./clashes
import ./databases
import ./decisions { Decision, Line }
import ./failures { Failure }
import ./fingerprints { Fingerprint, fingerprint }
import ./names
import ./quoting { quote }
import ./removing
import ./report { Report }
import ./settle { Action, keeps_all, settle }
import ./syncing
import ./trees { Pair, Place, Side, look_at, split_path }

// Why a decision isn't carried out.
pub type Refusal =
  | changed(Side)
  | loses_content
  | folder_gone
  | in_repository
  | name_taken(Text)
  | name_reserved(Text)

pub fn Refusal.reason(self) -> Text {
  match self {
    :changed(side) => "the {side.name}'s has changed since it was listed"
    :loses_content => "neither continues the other, so both have to be kept"
    :folder_gone => "its folder has gone since it was listed"
    :in_repository => "it's inside a repository, which can't be mixed"
    :name_taken(name) => "the name {quote(name)} is taken"
    :name_reserved(name) => "the name {quote(name)} is reserved for an unfinished copy"
  }
}

// Returns the lines that belong in the list afterward, which are all but the applied decisions.
pub fn apply_all(top: Pair, lines: [Line], edit report: Report) -> List<Line> {
  claim never uses settle except [apply_in]

  var left = List<Line>()
  for line in lines {
    if line.decision is some(decision) and apply_and_report(top, decision, edit report) { continue }
    left.push(line)
  }

  left
}

// Returns whether the decision was applied.
fn apply_and_report(top: Pair, decision: Decision, edit report: Report) -> Bool {
  // It counts as applied exactly if it was carried out, whatever fails afterward.
  claim result == (apply_in returned _)

  if decision.choice is :later {
    report.add(:unsettled, decision.path)
    return false
  }

  detail = apply(top, decision) catch e {
    task = "settle {quote(decision.path)}"
    match e {
      Refusal(refusal) => report.add(:refused, decision.path, refusal.reason())
      io.Error(error) => report.add_failure(task, Failure.of(error))
      Failure(failure) => report.add_failure(task, failure)
    }

    return false
  }

  report.add(:applied, decision.path, detail)
  remove_emptied_folders(top, split_path(decision.path).0) catch e {
    report.add_failure("remove an emptied folder", Failure.of(e))
  }

  true
}

fn apply(top: Pair, decision: Decision) -> Text {
  (parent, name) = split_path(decision.path)
  if parent.is_empty() { return apply_in(top, name, decision) }

  pair = top.below(parent) catch io.Error { reason: :missing | :not_folder | :link, .. } {
    fail Refusal.folder_gone
  }

  apply_in(pair, name, decision)
}

spec fn has_fingerprint(folder: Str, name: Str, listed: Str) -> Bool {
  any fingerprint(place) returned found {
    place.folder.name == folder and place.name == name and found == listed
  }
}

spec fn is_missing(folder: Str, name: Str) -> Bool {
  any io.Folder.exists(asked, path) returned false { asked.name == folder and path == name }
}

// Carries out a decision about `name`, and returns what to tell the user.
pub fn apply_in(pair: Pair, name: Str, decision: Decision) -> Text {
  require decision.choice is not :later

  // Nothing is settled until both sides have been found to have the listed fingerprints.
  claim before settle(settled_in, settled) {
    settled == name
      and settled_in.source.name == pair.source.name
      and settled_in.target.name == pair.target.name
      and has_fingerprint(pair.source.name, name, decision.source)
      and has_fingerprint(pair.target.name, name, decision.target)
  }

  // A rename is of the side that was decided, and to the name after `as`, if there is one.
  claim if succeeds { settle returned _ }
  claim before settle(_, _, action) {
    match decision.choice {
      :rename_source => action is :rename_source(chosen) and chosen == decision.new_name
      :rename_target => action is :rename_target(chosen) and chosen == decision.new_name
      :keep_longer | :later => action is :drop_source | :drop_target
    }
  }

  // That name isn't an existing or an incoming one: both folders have said that they don't have it.
  claim before settle(_, _) {
    if decision.new_name is some(chosen) {
      is_missing(pair.source.name, chosen) and is_missing(pair.target.name, chosen)
    }
  }

  // An earlier version may have listed such a path.
  if pair.is_in_repository { fail Refusal.in_repository }
  databases.refuse_if_held(pair, name)

  (incoming, existing) = (pair.in_source(name), pair.in_target(name))
  seen = look_at(incoming, existing)
  action = judge(decision, incoming, existing, new_name => pair.is_taken(new_name))
  detail = settle(pair, name, action, seen)
  syncing.sync_moves(pair) catch e { fail Failure.of(e).noting(detail) }
  detail
}

// Returns the action that carries out a decision, unless that's refused. It only reads.
pub fn judge(
  decision: Decision,
  incoming: Place,
  existing: Place,
  is_taken: fn(Str) -> Bool fails io.Error,
) -> Action {
  require decision.choice is not :later

  (source_stats, target_stats) = (incoming.all_stats(), existing.all_stats())
  if not is_as_listed(incoming, decision.source) { fail Refusal.changed(:source) }
  if not is_as_listed(existing, decision.target) { fail Refusal.changed(:target) }

  action = action_for(decision, incoming, existing) else fail Refusal.loses_content

  // All that reading can take minutes, in which a file that was read early may have changed.
  if incoming.all_stats() != source_stats { fail Refusal.changed(:source) }
  if existing.all_stats() != target_stats { fail Refusal.changed(:target) }

  if decision.new_name is some(name) {
    if names.is_for_unfinished_copy(name) { fail Refusal.name_reserved(name) }
    if is_taken(name) { fail Refusal.name_taken(name) }
  }

  action
}

fn is_as_listed(place: Place, listed: Fingerprint) -> Bool {
  place.stat() is not none and fingerprint(place) == listed
}

// Returns none if the choice would lose content.
fn action_for(decision: Decision, incoming: Place, existing: Place) -> Action? {
  require decision.choice is not :later

  // The user gets what they chose, and keep-longer is refused unless one side has all of the other.
  claim if succeeds {
    match decision.choice {
      :rename_source => result is some(:rename_source(chosen)) and chosen == decision.new_name
      :rename_target => result is some(:rename_target(chosen)) and chosen == decision.new_name
      :keep_longer | :later => last clashes.examine(one, other) returned clash
        and one.is_at(incoming.folder.name, incoming.name)
        and other.is_at(existing.folder.name, existing.name)
        and match result {
          some(action) => action is :drop_source | :drop_target and keeps_all(action, clash)
          none => clash is :divergent | :different_kinds(_, _)
        }
    }
  }

  if decision.choice is :rename_source { return :rename_source(decision.new_name) }
  if decision.choice is :rename_target { return :rename_target(decision.new_name) }
  match clashes.examine(incoming, existing) {
    :identical | :extended(:target) => :drop_source
    :extended(:source) => :drop_target
    :divergent | :different_kinds(_, _) | :repositories => none
  }
}

fn remove_emptied_folders(top: Pair, deepest: Str) {
  var path = deepest
  while not path.is_empty() {
    removing.remove_if_empty(top.in_source(path), durable: true)
    path = split_path(path).0
  }
}

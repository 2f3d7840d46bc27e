// The first run, which walks the folders that both trees have.
import ./changes
import ./clashes { Clash }
import ./report { Outcome, Report }
import ./settle { Action, settle }
import ./trees { Pair }

pub data Merge { report: Report = Report() }

// Pours each entry of the source folder into the target. One that fails doesn't stop the rest.
pub fn Merge.pour_folder(edit self, pair: Pair) {
  changes.restore_set_aside(pair)
  for name in pair.source.list_names() {
    @pour_entry(pair, name) catch e { @report.add_error(pair.path_of(name), e) }
  }

  changes.sync(pair)
}

fn Merge.pour_entry(edit self, pair: Pair, name: Str) {
  (incoming, existing) = (pair.in_source(name), pair.in_target(name))
  in_the_way = existing.stat() else {
    changes.move(incoming, existing)
    return @report.add(:moved, pair.path_of(name))
  }

  if in_the_way.kind is :folder and incoming.existing().kind is :folder {
    @pour_folder(pair.below(name))
    return changes.remove_if_empty(incoming)
  }

  path = pair.path_of(name)
  clash = clashes.examine(incoming, existing)
  (outcome, action) =
    usual_settlement(clash) else return @report.add(:unsettled, path, clash.describe())

  @report.add(outcome, path, settle(pair, name, action))
}

table usual_settlement(clash: Clash) -> (Outcome, Action)? {
  :identical         => (:identical, :drop_source)
  :extended(:target) => (:extended, :drop_source)
  :extended(:source) => (:extended, :drop_target)
  :divergent         => (:divergent, :rename_source)
  else               => none
}

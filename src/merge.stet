// The first run, which walks the folders that both trees have.
import ./changes
import ./clashes
import ./report { Report }
import ./trees { Pair }

pub data Merge { report: Report = Report() }

// Pours each entry of the source folder into the target. One that fails doesn't stop the rest.
pub fn Merge.pour_folder(edit self, pair: Pair) {
  changes.restore_set_aside(pair)
  for name in pair.source.list_names() {
    @pour_entry(pair, name) catch e { @report.add_error(pair.path_of(name), e) }
  }

  changes.sync(pair)
}

fn Merge.pour_entry(edit self, pair: Pair, name: Str) {
  (incoming, existing) = (pair.in_source(name), pair.in_target(name))
  in_the_way = existing.stat() else {
    changes.move(incoming, existing)
    return @report.add(:moved, pair.path_of(name))
  }

  if in_the_way.kind is :folder and incoming.existing().kind is :folder {
    @pour_folder(pair.below(name))
    return changes.remove_if_empty(incoming)
  }

  path = pair.path_of(name)
  match clashes.examine(incoming, existing) {
    :identical => {
      changes.discard(incoming, keeper: existing)
      @report.add(:identical, path)
    }
    :extended(:target) => {
      changes.discard(incoming, keeper: existing)
      @report.add(:extended, path, "kept the target's, which is longer")
    }
    clash => @report.add(:unsettled, path, clash.describe())
  }
}

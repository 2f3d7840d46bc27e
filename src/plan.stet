// Stands in for the changes that a merge makes. By looking alone, each method gives the answer that
// the change would, or its failure.
import ./changes
import ./settle { Action }
import ./trees { Pair, Side }

// What the merge would have done by now, as far as it bears on the paths that are still to come.
pub type Plan { invented: Set<Text> = Set() }

pub fn Plan.new() -> Plan { Plan {} }

// Follows `settle.settle`.
pub fn Plan.settle(edit self, pair: Pair, name: Str, action: Action) -> Text {
  (incoming, existing) = (pair.in_source(name), pair.in_target(name))
  all_closed = pair.start.all_closed
  match action {
    :drop_source => {
      changes.refuse_if_being_written(incoming, all_closed)
      settle.kept_one(:target)
    }
    :drop_target => {
      changes.refuse_if_being_written(existing, all_closed)
      settle.kept_one(:source)
    }
    :rename_source => {
      invented = @invent_name(pair, name, :source)
      @invented.add(pair.path_of(invented))
      settle.kept_both(:source, invented)
    }
    :rename_target => {
      invented = @invent_name(pair, name, :target)
      @invented.add(pair.path_of(invented))
      settle.kept_both(:target, invented)
    }
  }
}

// Follows `Pair.invent_name`. Two long names can be cut to the same one.
fn Plan.invent_name(self, pair: Pair, name: Str, side: Side) -> Text {
  place = if side is :source { pair.in_source(name) } else { pair.in_target(name) }
  is_folder = place.existing().kind is :folder
  var attempt = 1
  loop {
    invented = pair.candidate(name, is_folder, side, attempt)
    is_taken = pair.source.exists(invented)
      or pair.target.exists(invented)
      or @invented.has(pair.path_of(invented))
    if not is_taken { return invented }
    attempt += 1
  }
}

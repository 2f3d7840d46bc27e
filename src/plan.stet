// Stands in for the changes that a merge makes. By looking alone, each function gives the answer
// that the change would, or its failure.
import io
import ./changes
import ./failures { Failure, fail_with_first }
import ./names
import ./settle { Action }
import ./trees { Pair, Place, Side }

// What the merge would have done by now, as far as it bears on the paths that are still to come.
pub type Plan { invented: Set<Text> = Set() }

pub fn Plan.new() -> Plan { Plan {} }

// Follows `merge.move_in`.
pub fn move_in(pair: Pair, name: Str) {
  var trial = Trial { all_closed: pair.start.all_closed }
  trial.move(pair, pair.in_source(name), name)
}

// Follows `settle.settle`.
pub fn Plan.settle(edit self, pair: Pair, name: Str, action: Action) -> Text {
  (incoming, existing) = (pair.in_source(name), pair.in_target(name))
  all_closed = pair.start.all_closed
  match action {
    :drop_source => {
      changes.refuse_if_being_written(incoming, all_closed)
      settle.kept_one(:target)
    }
    :drop_target => {
      changes.refuse_if_being_written(existing, all_closed)
      if pair.is_on_two_disks() { changes.refuse_if_stuck(incoming, all_closed) }
      settle.kept_one(:source)
    }
    :rename_source => {
      invented = @invent_name(pair, name, :source)
      var trial = Trial { all_closed }
      trial.move(pair, incoming, invented, whole: true) catch e {
        if trial.arrivals > 0 { @invented.add(pair.path_of(invented)) }
        fail e
      }

      @invented.add(pair.path_of(invented))
      settle.kept_both(:source, invented)
    }
    :rename_target => {
      if pair.is_on_two_disks() { changes.refuse_if_stuck(incoming, all_closed) }
      invented = @invent_name(pair, name, :target)
      var trial = Trial { all_closed }
      trial.move(pair, incoming, name, whole: true) catch e {
        if trial.arrivals == 0 { fail e }
        @invented.add(pair.path_of(invented))
        fail settle.noting_new_name(Failure.from(() => fail e), invented)
      }

      @invented.add(pair.path_of(invented))
      settle.kept_both(:target, invented)
    }
  }
}

// Follows `Pair.invent_name`. Two long names can be cut to the same one.
fn Plan.invent_name(self, pair: Pair, name: Str, side: Side) -> Text {
  place = if side is :source { pair.in_source(name) } else { pair.in_target(name) }
  is_folder = place.existing().kind is :folder
  var attempt = 1
  loop {
    invented = pair.candidate(name, is_folder, side, attempt)
    is_taken = pair.source.exists(invented)
      or pair.target.exists(invented)
      or @invented.has(pair.path_of(invented))
    if not is_taken { return invented }
    attempt += 1
  }
}

// One move. `arrivals` counts the entries that would have crossed to another disk, and that would
// stay there if the rest failed.
type Trial { all_closed: Bool, arrivals: Int = 0 }

// Follows `changes.move`, to `name` in the target. On one disk, nothing is read or removed.
fn Trial.move(edit self, pair: Pair, from: Place, name: Str, whole: Bool = false) {
  if pair.is_on_two_disks() { @carry(from, pair.in_target(name), whole) }
}

// Follows `changes.carry`.
fn Trial.carry(edit self, from: Place, to: Place, whole: Bool = false) fails io.Error | Failure {
  match from.existing().kind {
    :folder => {
      stays_whole = whole or from.name == names.git
      if stays_whole { changes.refuse_if_stuck(from, @all_closed) }
      earlier = @arrivals
      @carry_folder(from, to) catch e {
        if not stays_whole or @arrivals == earlier { fail e }
        fail changes.noting_moved_part(Failure.from(() => fail e), to)
      }
    }
    :file => {
      changes.refuse_if_being_written(from, @all_closed)
      _ = from.folder.open(from.name)
    }
    else => changes.refuse_if_stuck(from, @all_closed)
  }

  @arrivals += 1
}

fn Trial.carry_folder(edit self, from: Place, to: Place) fails io.Error | Failure {
  folder = from.folder.subfolder(from.name)
  var failures = List<Failure>()
  for name in folder.list_names() {
    below = "{to.name}/{name}"
    @carry(Place { folder, name }, Place { folder: to.folder, name: below }) catch e {
      failures.push(Failure.from(() => fail e))
    }
  }

  fail_with_first(failures)
}

// Stands in for the changes that a merge makes. By looking alone, each function gives the answer
// that the change would, or its failure.
import io
import ./apply
import ./checks
import ./databases
import ./decisions { Decision }
import ./failures { Failure, attempt, attempt_each }
import ./moving
import ./names
import ./restoring
import ./settle { Action }
import ./source_view { SourceView, as_on_disk }
import ./trees { Pair, Place, Side }

// What the merge would have done by now, as far as it bears on the paths that are still to come.
pub type Plan {
  pub readonly source: SourceView = as_on_disk,
  given: Set<Text> = Set(),  // the paths that renamed versions would have got
}

pub fn Plan.new() -> Plan { Plan {} }

// Follows `restoring.restore_set_aside`, and returns the names that the source folder would then
// have.
pub fn Plan.restore_set_aside(edit self, pair: Pair) -> List<Text> {
  var listing = List<Text>()
  for name in pair.source.list_names() {
    if restoring.name_to_restore(pair, name, @source) is some(original) {
      @source.note_renamed(pair, name, original)
      listing.push(original)
    } else {
      listing.push(name)
    }
  }

  listing.sort()
  listing
}

// Has a failure of the entry at `name` call it by that name, as the merge's would.
pub fn Plan.reword(self, failure: Failure, pair: Pair, name: Str) -> Failure {
  incoming = @source.find(pair, name) else return failure
  message = failure.message.replace(incoming.quoted(), pair.in_source(name).quoted())
  Failure { ..failure, message }
}

// Follows `merge.move_in`.
pub fn move_in(pair: Pair, name: Str) {
  var trial = Trial { all_closed: pair.start.all_closed }
  trial.move(pair, pair.in_source(name), name)
}

// Follows `apply.apply_in`, outside a repository.
pub fn Plan.apply_in(edit self, pair: Pair, name: Str, decision: Decision) -> Text {
  (incoming, existing) = @source.sides(pair, name)
  action = apply.judge(decision, incoming, existing, new_name => @is_taken(pair, new_name))
  @settle(pair, name, action)
}

// Follows `settle.settle`.
pub fn Plan.settle(edit self, pair: Pair, name: Str, action: Action) -> Text {
  (incoming, existing) = @source.sides(pair, name)
  all_closed = pair.start.all_closed
  detail = match action {
    :drop_source => {
      checks.refuse_if_being_written(incoming, all_closed)
      settle.kept_one(:target)
    }
    :drop_target => {
      settle.refuse_if_more_readable(incoming, existing)
      checks.refuse_if_being_written(existing, all_closed)
      if pair.is_on_two_disks() { checks.refuse_if_stuck(incoming, all_closed) }
      settle.kept_one(:source)
    }
    :rename_source(chosen) => {
      new_name = chosen else @invent_name(pair, name, :source, incoming)
      var trial = Trial { all_closed }
      trial.move(pair, incoming, new_name, whole: true) catch e {
        if trial.arrivals > 0 { @given.add(pair.path_of(new_name)) }
        fail e
      }

      @given.add(pair.path_of(new_name))
      settle.kept_both(:source, new_name)
    }
    :rename_target(chosen) => {
      if pair.is_on_two_disks() { checks.refuse_if_stuck(incoming, all_closed) }
      new_name = chosen else @invent_name(pair, name, :target, existing)
      var trial = Trial { all_closed }
      attempt(() => trial.move(pair, incoming, name, whole: true)) catch failure {
        if trial.arrivals == 0 { fail failure }
        @given.add(pair.path_of(new_name))
        fail settle.noting_new_name(failure, new_name)
      }

      @given.add(pair.path_of(new_name))
      settle.kept_both(:target, new_name)
    }
  }

  @source.note_gone(pair, name)
  detail
}

// Follows `Pair.is_taken`.
fn Plan.is_taken(self, pair: Pair, name: Str) -> Bool {
  @source.has(pair, name)
    or pair.target.exists(name)
    or @given.has(pair.path_of(name))
    or databases.is_reserved(pair, name, @source)
}

// Follows `Pair.invent_name`. Two long names can be cut to the same one.
fn Plan.invent_name(self, pair: Pair, name: Str, side: Side, version: Place) -> Text {
  is_folder = version.existing().kind is :folder
  var attempt = 1
  loop {
    invented = pair.candidate(name, is_folder, side, attempt)
    if not @is_taken(pair, invented) { return invented }
    attempt += 1
  }
}

// One move. `arrivals` counts the entries that would have crossed to another disk, and that would
// stay there if the rest failed.
type Trial { all_closed: Bool, arrivals: Int = 0 }

// Follows `moving.move`, to `name` in the target. On one disk, nothing is read or removed.
fn Trial.move(edit self, pair: Pair, from: Place, name: Str, whole: Bool = false) {
  if pair.is_on_two_disks() { @carry(from, pair.in_target(name), whole) }
}

// Follows `moving.carry`.
fn Trial.carry(edit self, from: Place, to: Place, whole: Bool = false) fails io.Error | Failure {
  match from.existing().kind {
    :folder => {
      stays_whole = whole or from.name == names.git
      if stays_whole { checks.refuse_if_stuck(from, @all_closed) }
      earlier = @arrivals
      attempt(() => @carry_folder(from, to)) catch failure {
        if not stays_whole or @arrivals == earlier { fail failure }
        fail moving.noting_moved_part(failure, to)
      }
    }
    :file => {
      checks.refuse_if_being_written(from, @all_closed)
      _ = from.folder.open(from.name)
    }
    else => checks.refuse_if_stuck(from, @all_closed)
  }

  @arrivals += 1
}

fn Trial.carry_folder(edit self, from: Place, to: Place) fails io.Error | Failure {
  folder = from.folder.subfolder(from.name)
  attempt_each(folder, name => {
    below = "{to.name}/{name}"
    @carry(Place { folder, name }, Place { folder: to.folder, name: below })
  })
}

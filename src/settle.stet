// The ways to settle a clash. None of them loses any content.
import file_details
import unix { FileControl }
import ./checks
import ./clashes { Clash }
import ./databases
import ./failures { Failure, attempt }
import ./moving
import ./quoting { quote }
import ./removing
import ./syncing
import ./trees { Pair, Place, Seen, Side }

// A renamed version gets the name that the user has chosen, or else an invented one.
pub type Action =
  | drop_source                   // The target's has all that the source's has.
  | drop_target                   // The source's continues the target's.
  | rename_source(chosen: Text?)  // Both are kept, and the target's keeps the name.
  | rename_target(chosen: Text?)  // Both are kept, and the source's gets the name.

pub spec fn Action.chosen_name(self) -> Text? {
  match self {
    :drop_source | :drop_target => none
    :rename_source(chosen) | :rename_target(chosen) => chosen
  }
}

// A side may only be dropped if the other has all of it.
pub spec fn keeps_all(action: Action, clash: Clash) -> Bool {
  match action {
    :drop_source => clash is :identical | :extended(:target)
    :drop_target => clash is :extended(:source)
    :rename_source(_) | :rename_target(_) => true
  }
}

spec fn has_moved(folder: Str, name: Str, new_folder: Str, new_name: Str) -> Bool {
  any moving.move(from, to) returned _ {
    from.is_at(folder, name) and to.is_at(new_folder, new_name)
  }
}

// Whether the target's `name` was found to let group and others read wherever the source's does.
spec fn adds_no_readers(source: Str, target: Str, name: Str) -> Bool {
  any file_details.metadata_in(from, incoming) returned some(longer) {
    any file_details.metadata_in(into, existing) returned some(shorter) {
      from.name == source
        and into.name == target
        and incoming == name
        and existing == name
        and ((longer.mode & 0o040) == 0 or (shorter.mode & 0o040) != 0)
        and ((longer.mode & 0o004) == 0 or (shorter.mode & 0o004) != 0)
    }
  }
}

// Carries out the action, and returns what to tell the user. `seen` is from before it was chosen.
pub fn settle(pair: Pair, name: Str, action: Action, seen: Seen) -> Text {
  // A version that can't keep its name gets the chosen one, or else one from `invent_name`.
  claim before moving.move(_, to) {
    to.folder.name == pair.target.name
      and (to.name == name or match action.chosen_name() {
        some(chosen) => chosen == to.name
        none => any Pair.invent_name(_, _, _) returned invented { invented == to.name }
      })
  }

  // If a name was chosen, then that side's version was moved to exactly that name.
  claim if succeeds and action is :rename_source(some(chosen)) {
    has_moved(pair.source.name, name, pair.target.name, chosen)
  }

  claim if succeeds and action is :rename_target(some(chosen)) {
    has_moved(pair.target.name, name, pair.target.name, chosen)
  }

  // Nothing moves on from there.
  claim if succeeds and action is :rename_source(_) | :rename_target(_) {
    every moving.move(from, _) returned _ { from.name == name }
  }

  claim before removing.discard(_, _, all_closed) { all_closed == pair.start.all_closed }

  // However a longer file takes the target's name, it brings no new read permission with it.
  claim before moving.swap(_, _) { adds_no_readers(pair.source.name, pair.target.name, name) }
  claim before moving.move(_, _) {
    if action is :drop_target { adds_no_readers(pair.source.name, pair.target.name, name) }
  }

  // Dropping the source's brings nothing into the target.
  claim if action is :drop_source { moving.move never called and moving.swap never called }

  // The source's is dropped only for the target's of the same name, once that's known to be synced.
  claim before removing.discard(spare, keeper) {
    if action is :drop_source {
      spare.is_at(pair.source.name, name)
        and keeper.is_at(pair.target.name, name)
        and (any syncing.sync_if_missed(synced_in, synced) returned _ {
          synced_in.target.name == pair.target.name and synced == name
        })
    }
  }

  // A database may have been opened while its two sides were read.
  databases.refuse_if_held(pair, name)

  (incoming, existing) = (pair.in_source(name), pair.in_target(name))
  match action {
    :drop_source => {
      syncing.sync_if_missed(pair, name)
      removing.discard(incoming, keeper: existing, all_closed: pair.start.all_closed)
      kept_one(:target)
    }
    :drop_target => {
      refuse_if_more_readable(incoming, existing)
      replace_shorter(pair, name, seen)
      kept_one(:source)
    }
    :rename_source(chosen) => {
      new_name = chosen else pair.invent_name(name, :source)
      moving.move(incoming, pair.in_target(new_name), pair.start.all_closed, whole: true)
      kept_both(:source, new_name)
    }
    :rename_target(chosen) => kept_both(:target, take_name(pair, name, chosen))
  }
}

pub fn kept_one(kept: Side) -> Text { "kept the {kept.name}'s" }

pub fn kept_both(renamed: Side, new_name: Str) -> Text {
  "kept both, and the {renamed.name}'s is now {quote(new_name)}"
}

// A longer file keeps its own mode when it takes the name of a shorter.
pub fn refuse_if_more_readable(incoming: Place, existing: Place) {
  (longer, shorter) = (incoming.metadata().mode, existing.metadata().mode)
  group_and_others_read = 0o044
  if (longer & ~shorter & group_and_others_read) == 0 { return }

  modes = "its mode is {longer.to_radix(8, 3)} and the target's is {shorter.to_radix(8, 3)}"
  fail Failure { message: "the source's is longer, but would let more people read it: {modes}" }
}

fn replace_shorter(pair: Pair, name: Str, seen: Seen) {
  claim before removing.discard(_, _, all_closed) { all_closed == pair.start.all_closed }

  // The longer file and its new name are on the disk before the shorter is dropped.
  claim before removing.discard(_, _) {
    syncing.has_synced(pair.source.name, name)
      and (after FileControl.swap_in(_, _, _, _) returned :done {
        syncing.has_synced(pair.target.name, "")
      })
      and (after take_name(_, _, _) returned _ { syncing.has_synced(pair.target.name, "") })
  }

  (incoming, existing) = (pair.in_source(name), pair.in_target(name))
  all_closed = pair.start.all_closed
  if moving.swap(incoming, existing, seen, all_closed) {
    return removing.discard(incoming, keeper: existing, all_closed: all_closed)
  }

  invented = take_name(pair, name, chosen: none)
  syncing.sync_moves(pair)
  removing.discard(pair.in_target(invented), keeper: existing, all_closed: all_closed)
}

// Gives the name to the source's version, and returns the one that the target's version gets.
fn take_name(pair: Pair, name: Str, chosen: Text?) -> Text {
  // The move would find this too, but only after the target's version had lost its name.
  all_closed = pair.start.all_closed
  if pair.is_on_two_disks() { checks.refuse_if_stuck(pair.in_source(name), all_closed) }

  new_name = chosen else pair.invent_name(name, :target)
  (existing, displaced) = (pair.in_target(name), pair.in_target(new_name))
  moving.move(existing, displaced, all_closed, whole: true)
  incoming = pair.in_source(name)
  attempt(() => moving.move(incoming, existing, all_closed, whole: true)) catch failure {
    // The name can't be given back if a part of the source's folder has it.
    moving.move(displaced, existing, all_closed) catch _ { fail noting_new_name(failure, new_name) }

    fail failure
  }

  new_name
}

pub fn noting_new_name(failure: Failure, new_name: Str) -> Failure {
  failure.noting("the target's is now {quote(new_name)}")
}

// Walks the folders that both trees have, to merge them or to plan that.
import io
import ./apply { Refusal, apply_in }
import ./clashes { Clash }
import ./databases
import ./decisions { Decision }
import ./failures { Failure, attempt }
import ./fingerprints { fingerprint }
import ./moving
import ./plan { Plan }
import ./quoting { quote }
import ./remarks { remark }
import ./removing
import ./report { Outcome, Report }
import ./repositories
import ./restoring
import ./revision { Revision }
import ./settle { Action, keeps_all, settle }
import ./source_view { SourceView, as_on_disk }
import ./syncing
import ./trees { Pair, Place, Seen, look_at }

// Which clashes are left for the user to decide. Each case includes those before it.
pub type Ask = nothing | kind | divergent | extended

// Returns how to settle a clash, or none if it goes in the decision list.
table settlement(clash: Clash, ask: Ask) -> (Outcome, Action)? {
  :identical             | _          => (:identical, :drop_source)
  _                      | :extended  => none
  :extended(:target)     | _          => (:extended, :drop_source)
  :extended(:source)     | _          => (:extended, :drop_target)
  _                      | :divergent => none
  :divergent             | _          => (:divergent, :rename_source(none))
  _                      | :kind      => none
  :different_kinds(_, _) | _          => (:different_kinds, :rename_source(none))
  :repositories          | _          => (:different_kinds, :rename_source(none))
}

// No option drops a side that has something of its own, or keeps two of what's identical.
claim every clash: Clash {
  every ask: Ask {
    match settlement(clash, ask) {
      some((_, action)) => keeps_all(action, clash)
        and (clash is :identical | :extended(_)) == (action is :drop_source | :drop_target)
      none => clash is not :identical and ask is not :nothing
    }
  }
}

// If there's a `plan`, it takes the place of every change.
pub data Merge { ask: Ask, plan: Plan?, revision: Revision, report: Report = Report() }

// Whether none of the functions by which a merge changes a tree has been called.
pub spec fn has_changed_nothing() -> Bool {
  move_in never called
    and settle never called
    and restoring.restore_set_aside never called
    and remove_emptied never called
}

// Pours the whole source, and then reports the lines that no longer name a clash.
pub fn Merge.pour_all(edit self, top: Pair) {
  @pour_folder(top) catch e {
    @revision.note_failed("")
    @report.add_failure("finish", Failure.of(e))
  }

  for path in @revision.obsolete_paths() { @report.add(:obsolete, path) }
}

// Pours each entry of the source folder into the target. One that fails doesn't stop the rest.
fn Merge.pour_folder(edit self, pair: Pair) {
  claim before removing.discard(_, _, all_closed) { all_closed == pair.start.all_closed }
  claim if old @plan is not none { @plan is not none and has_changed_nothing() }

  for name in @names_to_pour(pair) {
    invariant if old @plan is not none { @plan is not none and has_changed_nothing() }

    attempt(() => @pour_entry(pair, name)) catch failure {
      @add_failure("pour", pair, name, failure)
    }
  }

  @revision.note_entered(pair.path)
  if @plan is none { syncing.sync_moves(pair) }
}

fn Merge.add_failure(edit self, verb: Str, pair: Pair, name: Str, take failure: Failure) {
  if @plan is some(planned) { failure = planned.reword(failure, pair, name) }
  @revision.note_failed(pair.path_of(name))
  @report.add_failure("{verb} {quote(pair.path_of(name))}", failure)
}

fn Merge.names_to_pour(edit self, pair: Pair) -> List<Text> {
  if edit @plan is some(planned) { return planned.restore_set_aside(pair) }
  restoring.restore_set_aside(pair)
  pair.source.list_names()
}

fn Merge.source(self) -> read SourceView {
  if @plan is some(planned) { planned.source } else { as_on_disk }
}

fn Merge.pour_entry(edit self, pair: Pair, name: Str) {
  databases.refuse_if_held(pair, name, @source())

  (incoming, existing) = @source().sides(pair, name)
  in_the_way = existing.stat() else {
    if @plan is none { move_in(pair, name) } else { plan.move_in(pair, name) }
    return @report.add(:moved, pair.path_of(name))
  }

  are_folders = in_the_way.kind is :folder and incoming.existing().kind is :folder
  if are_folders {
    below = pair.below(name)
    are_repositories = below.is_in_repository and not pair.is_in_repository
    if not are_repositories or repositories.adds_nothing(below) {
      @pour_folder(below)
      if @plan is none { remove_emptied(pair.in_source(name)) }
      return
    }
  }

  seen = look_at(incoming, existing)
  clash: Clash = if are_folders { :repositories } else { clashes.examine(incoming, existing) }
  @meet_clash(pair, name, clash, seen)
}

fn Merge.meet_clash(edit self, pair: Pair, name: Str, clash: Clash, seen: Seen) {
  // Unless its sides are identical, a listed clash is only settled by following its own line.
  spec listed = (old @revision).decision_about(pair.path_of(name))
  claim never uses settle except [Merge.follow, Merge.settle_as_asked]
  claim if clash is not :identical and listed is not none { Merge.settle_as_asked never called }
  claim before apply_in(applied_in, applied, decision) {
    listed == decision
      and applied == name
      and applied_in.source.name == pair.source.name
      and applied_in.target.name == pair.target.name
  }

  if clash is not :identical {
    refuse_in_repository(pair, name)
    if @revision.decision_about(pair.path_of(name)) is some(decision) {
      return @follow(decision, pair, name, clash)
    }
  }

  @settle_as_asked(pair, name, clash, seen)
}

fn Merge.settle_as_asked(edit self, pair: Pair, name: Str, clash: Clash, seen: Seen) {
  (outcome, action) = settlement(clash, @ask) else return @leave_unsettled(pair, name, clash)
  detail = if edit @plan is some(planned) {
    planned.settle(pair, name, action)
  } else {
    settle(pair, name, action, seen)
  }

  @report.add(outcome, pair.path_of(name), detail)
}

// Does what the list says about a clash.
fn Merge.follow(edit self, decision: Decision, pair: Pair, name: Str, clash: Clash) {
  claim never uses settle except [apply_in]
  claim if decision.choice is :later { settle never called }

  if decision.choice is :later { return @leave_unsettled(pair, name, clash) }

  detail = @carry_out(decision, pair, name) catch e {
    return match e {
      Refusal(refusal) => @refuse(refusal, pair, name, clash)
      io.Error(error) => @add_failure("settle", pair, name, Failure.of(error))
      Failure(failure) => @add_failure("settle", pair, name, failure)
    }
  }

  @revision.note_applied(decision.path)
  @report.add(:applied, decision.path, detail)
}

fn Merge.carry_out(edit self, decision: Decision, pair: Pair, name: Str) -> Text {
  if edit @plan is some(planned) { return planned.apply_in(pair, name, decision) }
  apply_in(pair, name, decision)
}

fn Merge.refuse(edit self, refusal: Refusal, pair: Pair, name: Str, clash: Clash) {
  path = pair.path_of(name)
  @report.add(:refused, path, refusal.reason())
  if refusal is :changed(_) {
    @list_afresh(pair, name, clash)
  } else {
    @revision.note_refused(path)
  }
}

fn Merge.leave_unsettled(edit self, pair: Pair, name: Str, clash: Clash) {
  @list_afresh(pair, name, clash)
  @report.add(:unsettled, pair.path_of(name), clash.describe())
}

fn Merge.list_afresh(edit self, pair: Pair, name: Str, clash: Clash) {
  (incoming, existing) = @source().sides(pair, name)
  decision = Decision {
    choice: :later,
    path: pair.path_of(name),
    source: fingerprint(incoming),
    target: fingerprint(existing),
  }

  @revision.list(decision, remark(clash, incoming, existing))
}

// Moves an entry that only the source has.
fn move_in(pair: Pair, name: Str) {
  claim before moving.move(_, to) {
    to.is_at(pair.target.name, name) and not pair.is_in_repository
  }

  refuse_in_repository(pair, name)
  moving.move(pair.in_source(name), pair.in_target(name), pair.start.all_closed)
}

// This has its own name so that a claim can tell these removals from those that a move makes.
fn remove_emptied(folder: Place) { removing.remove_if_empty(folder) }

// A repository is only entered if all of it is identical, so anything else has changed since then.
fn refuse_in_repository(pair: Pair, name: Str) {
  if pair.is_in_repository { fail pair.source.error(name, :changed) }
}

// pour plan SOURCE TARGET LIST
// pour merge SOURCE TARGET LIST
// pour apply SOURCE TARGET LIST
//
// Reads the command line, opens and locks the two folders, and runs the command's steps in order.
import cli
import error
import file_details
import io
import unix { FileControl, FileInfo }
import ./apply
import ./clashes
import ./copying
import ./decisions { Line }
import ./failures { Failure }
import ./list_file { ListFile }
import ./merge { Ask, Merge }
import ./moving
import ./names { Labels }
import ./plan { Plan }
import ./quoting { quote }
import ./removing
import ./report { Report }
import ./restoring
import ./revision { Revision }
import ./settle
import ./syncing
import ./trees { Pair, Start }

// None of these library calls can take content away or replace it. Of our own three functions, the
// first two have claims about what they do, and `ListFile.update` is only about the list.
claim never uses files except [
  files.read,
  io.Folder.open_to_edit,
  io.Folder.lock,
  io.Folder.sync,
  io.Folder.sync_tree,
  io.sync_parent,
  FileControl.sync_filesystem,
  io.Folder.make_folders,
  io.Folder.rename_new,
  io.Folder.remove_folder_if_empty,
  io.save_new,
  FileInfo.open_parent,
  FileControl.swap_in,
  FileControl.any_link_in,
  file_details.copy_permissions,
  file_details.set_metadata,
  removing.remove_if_covered,
  copying.copy_file,
  ListFile.update,
]

// Nothing is removed until the target has been synced.
claim before removing.remove_if_covered(_, _) {
  any open_trees(_, _, _) returned trees {
    any syncing.sync_target(top, _) returned _ { top.target.name == trees.top.target.name }
  }
}

// A file is only taken to be closed if the user said so, or if it's a copy that this run made.
claim never uses removing.remove_if_covered except [removing.discard, removing.take_back]
claim never uses removing.take_back except [moving.move]

claim before removing.discard(_, _, all_closed) {
  any cli.read<Command>(_, _, _, _, _) returned command { all_closed == has_all_closed(command) }
}

// A side is only dropped if the latest look at that clash found that the other has all of it.
claim before settle.settle(pair, name, action, _) {
  action is :rename_source(_) | :rename_target(_)
    or (last clashes.examine(incoming, existing) returned clash
      and incoming.is_at(pair.source.name, name)
      and existing.is_at(pair.target.name, name)
      and settle.keeps_all(action, clash))
}

// Inside two repositories, nothing is moved, and a clash is only settled by dropping the source's.
claim never uses moving.move except [merge.move_in, settle.settle]
claim never uses moving.swap except [settle.settle]

claim before settle.settle(pair, _, action, _) {
  not pair.is_in_repository or action is :drop_source
}

// Pours one folder into another without losing any content.
type Command =
  // show what merge would do, and write the same LIST, but change neither folder
  | plan(source: cli.File, target: cli.File, list: cli.File, MergeOptions)
  // move all that's in SOURCE into TARGET, and write what's left to decide to the new file LIST
  | merge(source: cli.File, target: cli.File, list: cli.File, MergeOptions)
  // carry out the decisions that you wrote in LIST
  | apply(source: cli.File, target: cli.File, list: cli.File, ApplyOptions)

data MergeOptions {
  ask: Ask = :kind,  // leave these clashes to you, and those before them in this list
  all_closed: Bool,  // drop a file even if Linux can't say whether it's being written
  decided: Bool,     // follow the decisions in LIST, which has to exist
}

data ApplyOptions {
  all_closed: Bool,  // drop a file even if Linux can't say whether it's being written
}

Command is cli.Cli
MergeOptions is cli.Cli { ask as "--ask" }
ApplyOptions is cli.Cli

spec fn has_all_closed(command: Command) -> Bool {
  match command {
    :plan(_, _, _, options) | :merge(_, _, _, options) => options.all_closed
    :apply(_, _, _, options) => options.all_closed
  }
}

// The tops of the two trees, which no other run can use while this one holds them.
type Trees { top: Pair, locks: List<io.Lock> }

fn open_trees(source: Path, target: Path, list: Path, all_closed: Bool) -> Trees {
  (from, into) = (io.Folder.open_to_edit(source), io.Folder.open_to_edit(target))
  if io.is_within(source, target) or io.is_within(target, source) {
    fail error.other("SOURCE and TARGET have to be separate, with neither inside the other")
  }

  // In either tree, the list would be poured, clash or change a fingerprint.
  if io.is_within(list, source) or io.is_within(list, target) {
    fail error.other("LIST has to be outside SOURCE and TARGET")
  }

  start = Start {
    time: Clock.now(),
    target_disk: file_details.metadata_of(into).device,
    all_closed,
  }

  top = Pair(from, into, start, Labels.of_paths(io.real_path(source), io.real_path(target)))
  locks: List<io.Lock> = [lock(top.source), lock(top.target)]
  Trees { top, locks }
}

fn lock(folder: io.Folder) -> io.Lock {
  folder.lock(wait: 0s) catch io.Error { reason: :busy, .. } {
    fail error.other("another run is using {folder.name}")
  }
}

// Fails only if it can't start, in which case nothing has changed.
fn run_merge_or_plan(
  source: Path,
  target: Path,
  list: Path,
  options: MergeOptions,
  is_plan: Bool,
) -> u8 {
  // A plan only reads, locks and syncs. Without --decided, it may also save a new list.
  claim never uses files except [
    files.read,
    io.Folder.open_to_edit,
    io.Folder.lock,
    io.Folder.sync,
    io.Folder.sync_tree,
    io.sync_parent,
    FileControl.sync_filesystem,
    FileInfo.open_parent,
    merge.move_in,
    settle.settle,
    restoring.restore_set_aside,
    merge.remove_emptied,
    ListFile.update,
    io.save_new,
  ]

  claim if is_plan {
    merge.has_changed_nothing()
      and ListFile.update never called
      and (not options.decided or io.save_new never called)
  }

  var trees = open_trees(source, target, list, options.all_closed)
  list_file = if options.decided { ListFile.load(list) } else { ListFile.fresh(list) }

  // This only syncs. A plan does it too, since a target that can't be synced stops a merge.
  syncing.sync_target(trees.top, target)
  if is_plan { trees.top = trees.top.only_to_read(source, target) }

  var merge = Merge {
    ask: options.ask,
    plan: if is_plan { Plan() } else { none },
    revision: Revision(list_file.lines),
  }

  merge.pour_all(trees.top)
  leave_list(list_file, merge.revision.lines_left(), options.decided, is_plan) catch failure {
    task = if options.decided { "update the list" } else { "save the list" }
    merge.report.add_failure(task, failure)
  }

  if is_plan { finish_plan(merge.report) } else { finish(edit merge.report, trees.top.source) }
}

// Writes the list that a merge or a plan leaves, and says what to do if it has any clashes.
fn leave_list(list: ListFile, left: [Line], decided: Bool, is_plan: Bool) {
  if not (is_plan and decided) { list.save(left) }
  if not decisions.has_clashes(left) { return }

  next = if is_plan { "merge --decided" } else { "apply" }
  Console.print("Write your decisions in {quote(list.name)}, and then run `pour {next}`.")
}

fn finish_plan(report: Report) -> u8 {
  exit_code = report.finish()
  Console.print("This is only a plan: neither folder has changed.")
  exit_code
}

// Fails only if it can't start, in which case nothing has changed.
fn run_apply(source: Path, target: Path, list: Path, options: ApplyOptions) -> u8 {
  trees = open_trees(source, target, list, options.all_closed)
  list_file = ListFile.load(list)
  syncing.sync_target(trees.top, target)
  var report = Report()
  left = apply.apply_all(trees.top, list_file.lines, edit report)
  if left.size < list_file.lines.size {
    list_file.save(left) catch failure { report.add_failure("update the list", failure) }
  }

  finish(edit report, trees.top.source)
}

// Someone may have added to the source, or a list may leave a clash out. The user mustn't then take
// the source for empty.
fn finish(edit report: Report, source: io.Folder) -> u8 {
  if report.exit_code() == 0 {
    fail_unless_empty(source) catch e { report.add_failure("finish", Failure.of(e)) }
  }

  report.finish()
}

fn fail_unless_empty(folder: io.Folder) {
  if not folder.list_names().is_empty() { fail folder.error("", :not_empty) }
}

fn run(command: Command) -> u8 {
  // A command only says that it's finished if its last listing of the source was empty. A plan
  // only says that the merge would finish.
  claim if succeeds and result == 0 and command is not :plan(_, _, _, _) {
    last io.Folder.list_names(folder, path) returned left
      and left.is_empty()
      and path == ""
      and (any open_trees(_, _, _) returned trees { folder.name == trees.top.source.name })
  }

  // A plan is only ever run as one.
  claim before run_merge_or_plan(_, _, _, _, is_plan) { is_plan == (command is :plan(_, _, _, _)) }
  claim before run_apply(_, _, _, _) { command is :apply(_, _, _, _) }

  match command {
    :plan(source, target, list, options) =>
      run_merge_or_plan(source.path(), target.path(), list.path(), options, is_plan: true)
    :merge(source, target, list, options) =>
      run_merge_or_plan(source.path(), target.path(), list.path(), options, is_plan: false)
    :apply(source, target, list, options) =>
      run_apply(source.path(), target.path(), list.path(), options)
  }
}

fn main() -> u8 {
  command = cli.read<Command>("pour") catch e { return cli.report(e) }
  run(command) catch e { io.report(2, "pour: {e}") }
}

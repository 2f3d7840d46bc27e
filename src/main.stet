// pour merge SOURCE TARGET
//
// Reads the command line, and opens and locks the two folders.
import cli
import error
import io
import ./changes
import ./merge { Merge }
import ./names { Labels }
import ./trees { Pair }

// Pours one folder into another without losing any content.
type Command =
  | merge(source: cli.File, target: cli.File)  // move all that's in SOURCE into TARGET

Command is cli.Cli

// The tops of the two trees, which no other run can use while this one holds them.
type Trees { top: Pair, locks: List<io.Lock> }

fn open_trees(source: Path, target: Path) -> Trees {
  (from, into) = (io.Folder.open_to_edit(source), io.Folder.open_to_edit(target))
  if io.is_within(source, target) or io.is_within(target, source) {
    fail error.other("SOURCE and TARGET have to be separate, with neither inside the other")
  }

  top = Pair(from, into, Labels.of_paths(io.real_path(source), io.real_path(target)))
  locks: List<io.Lock> = [lock(top.source), lock(top.target)]
  Trees { top, locks }
}

fn lock(folder: io.Folder) -> io.Lock {
  folder.lock(wait: 0s) catch io.Error { reason: :busy, .. } {
    fail error.other("another run is using {folder.name}")
  }
}

// Fails only if it can't start, in which case nothing has changed.
fn run_merge(source: Path, target: Path) -> u8 {
  trees = open_trees(source, target)
  changes.prepare(trees.top)
  var merge = Merge {}
  merge.pour_folder(trees.top) catch e { merge.report.add_error(".", e) }
  merge.report.finish()
}

fn run(command: Command) -> u8 {
  match command {
    :merge(source, target) => run_merge(source.path(), target.path())
  }
}

fn main() -> u8 {
  command = cli.read<Command>("pour") catch e { return cli.report(e) }
  run(command) catch e { io.report(2, "pour: {e}") }
}

// Finds, loads and saves the file that holds the decision list.
import error
import file_changes { Snapshot }
import io
import system
import unix { FileInfo }
import ./decisions { Line }
import ./failures { Failure }
import ./trees { split_path }

// The list as it was when the run began. The way to it may go through a link or a folder that the
// run then moves.
pub type ListFile {
  pub readonly name: Text,  // what the user called it
  pub readonly lines: List<Line>,
  place: Path,          // where that name led
  snapshot: Snapshot?,  // none for a list that doesn't exist yet
}

// For a run that may write a new list. Fails if there is one already.
pub fn ListFile.fresh(path: Path) -> ListFile {
  place = locate(path)
  if io.stat_no_follow(path) is not none {
    fail error.other("{path.display()} exists: apply it, remove it or name another list")
  }

  ListFile { name: path.display(), lines: [], place, snapshot: none }
}

// For a run that follows the decisions in a list.
pub fn ListFile.load(path: Path) -> ListFile {
  place = locate(path)
  if io.stat_no_follow(path) is some(stat) and stat.kind is not :file {
    fail error.other("LIST has to be a plain file, and not a link, so that it can be updated")
  }

  snapshot = file_changes.snapshot(path)
  bytes = snapshot.bytes else fail io.error(path, :missing)
  lines = decisions.parse(bytes.utf8() else fail io.error(path, :not_utf8))
  ListFile { name: path.display(), lines, place, snapshot }
}

// Returns where `path` leads now.
fn locate(path: Path) -> Path {
  name = path.display()
  last_name = split_path(name).1
  if last_name is "" | "." | ".." { fail error.other("LIST has to be a file, and not a folder") }

  // The program's limits let it open the list's folder in this way alone.
  folder = match FileInfo.open_parent(path, :read) {
    :ok(handle) => handle
    :failed(:missing) => fail error.other("the folder of {name} doesn't exist")
    :failed(reason) => fail io.error(path, reason)
  }

  // Without /proc, or below a folder that the user can't enter, the only way there is theirs.
  place = match FileInfo.real_path_of(folder) {
    :ok(real_path) => system.any_path("{real_path}/{last_name}")
    :failed(:unsupported) => return path
    :failed(reason) => fail io.error(path, reason)
  }

  _ = io.stat_no_follow(place) catch e {
    if e.reason is :denied { return path }
    fail io.Error { ..e, path: name }
  }

  place
}

// Leaves just these lines in the list, or no list if they have no clash.
pub fn ListFile.save(self, left: [Line]) fails Failure {
  match @snapshot {
    some(snapshot) => @update(snapshot, left)
    none => if decisions.has_clashes(left) {
      io.save_new(@place, decisions.header() + decisions.text_of(left))
    }
  } catch e {
    fail Failure.of(io.Error { ..e, path: @name })
  }
}

// Fails if the user has saved the list again during the run.
fn ListFile.update(self, snapshot: Snapshot, left: [Line]) {
  if not decisions.has_clashes(left) { return snapshot.remove_if_unchanged(@place) }
  if left != @lines {
    return snapshot.replace_if_unchanged(@place, decisions.text_of(left))
  }

  if file_changes.snapshot(@place).bytes != snapshot.bytes { fail io.error(@place, :changed) }
}

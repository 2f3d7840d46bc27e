// What can hold a file up.
import file_details
import io
import system
import server/scenarios { main_host, write_file }
import ./machine { set_mode, set_up }

// `is_foreseen` is whether a plan reports it. `is_stuck` is whether the entry can be read and
// listed, but can't cross disks.
pub table Obstacle  | is_foreseen: Bool | is_stuck: Bool {
  busy_file         | true              | true
  colleagues_file   | true              | true
  pipe              | true              | true
  unreadable_file   | true              | false
  unreadable_folder | true              | false
  read_only_folder  | false             | false
}

pub fn each_foreseen() -> Obstacle { each(Obstacle.all.filter(obstacle => obstacle.is_foreseen)) }

pub fn each_stuck() -> Obstacle { each(Obstacle.all.filter(obstacle => obstacle.is_stuck)) }

// Makes a new entry that's an obstacle. A file holds "stuck". Returns its writer, if it has one.
pub fn obstruct(obstacle: Obstacle, path: Str) -> List<io.File> {
  match obstacle {
    :busy_file | :colleagues_file | :unreadable_file => write_file(path, "stuck")
    :unreadable_folder | :read_only_folder => set_up(["{path}/"])
    :pipe => main_host().run_function(() => file_details.make_pipe(system.any_path(path), 0o600))
  }

  hold_up(obstacle, [path])
}

// Makes obstacles of entries that are already of the right kind. Returns any writers.
pub fn hold_up(obstacle: Obstacle, paths: [Text]) -> List<io.File> {
  match obstacle {
    :busy_file => return paths.map(path => hold_open(path))
    :colleagues_file => give_to_colleague(paths)
    :pipe => {}
    // These stay writable, since a plan can't foresee that a folder is read-only.
    :unreadable_file | :unreadable_folder => for path in paths { set_mode(path, 0o300) }
    :read_only_folder => for path in paths { set_mode(path, 0o555) }
  }

  []
}

pub fn close_all(edit writers: List<io.File>) { main_host().run_function(() => writers.clear()) }

// Opens a file for writing, as another program would, until the result is dropped.
pub fn hold_open(path: Str) -> io.File {
  main_host().run_function(() => io.Folder.open_to_edit(".").open_to_write(path))
}

// Gives files to another user, and runs the program as someone other than root. Linux then can't
// say whether those files have writers.
pub fn give_to_colleague(paths: [Text]) {
  (me, colleague) = (1000, 1001)
  main_host().run_function(() => {
    here = io.Folder.open_to_edit(".")
    file_details.set_metadata(here, user: me)
    for entry in here.walk(enter: _ => true) {
      user = if paths.has(entry.name) { colleague } else { me }
      file_details.set_metadata(here, entry.name, user: user)
    }
  })

  main_host().edit_disk(disk => disk.user = me)
  main_host().run_function(
    () => for path in paths {
      expect io.Folder.open_to_read(".").is_open_for_writing(path) is none
    }
  )
}

// Files that can't be read, and files that a longer one would open to more readers.
import file_details
import server/scenarios { main_host, read_file, run_command }
import /src/main { with_trees }
import ./helpers/commands { follow_list, merge_as_planned, merge_command }
import ./helpers/lists { list_afresh, with_decision }
import ./helpers/machine { Layout, arrange, entries, mode_of, set_mode }

test "a folder that can't be read is no obstacle where nothing overlaps" with scenarios {
  with_trees(["ann/private/x=1", "bob/a=2"], () => {
    main_host().run_function(() => file_details.chmod("ann/private", 0))
    expect run_command(merge_command).exit_code == 0
  })
}

test "a private file isn't replaced by a longer one that others can read" with scenarios {
  with_trees(["ann/.env=key", "bob/.env=key and more", "bob/z=1"], () => {
    set_mode("ann/.env", 0o600)
    set_mode("bob/.env", 0o644)
    run = merge_as_planned()
    expect mode_of("ann/.env") == 0o600
    expect entries() == ["ann/.env=key", "ann/z=1", "bob/.env=key and more"]
    expect (run.exit_code, run.stdout) == (3, "moved      \"z\"\nTotal: 1 moved, 1 failed.\n")
    expect run.stderr.contains("644") and run.stderr.contains("600")
  })
}

test "whatever the two modes, extending a file gives it no new readers" with scenarios {
  run_as_written()
  set_time_limit(120s)
  modes = [0o600, 0o640, 0o604, 0o644, 0o733]
  (existing, incoming) = (modes[each(0..modes.size)], modes[each(0..modes.size)])
  with_trees(["ann/x=1", "bob/x=12"], () => {
    arrange(each(Layout.all))
    set_mode("ann/x", existing)
    set_mode("bob/x", incoming)
    if each(false, true) { list_afresh("keep-longer") }
    list = read_file("list")
    run = if list is none { merge_as_planned() } else { follow_list() }

    readers = [0o040, 0o004]
    now = mode_of("ann/x") else panic("it has lost its name")
    expect readers.all(bit => (now & bit) <= (existing & bit))
    if readers.all(bit => (incoming & bit) <= (existing & bit)) {
      expect run.exit_code == 0 and entries() == ["ann/x=12"]
    } else {
      expect entries() == ["ann/x=1", "bob/x=12"] and read_file("list") == list
      expect (run.exit_code, now, mode_of("bob/x")) == (3, existing, some(incoming))
      expect [existing, incoming].all(mode => run.stderr.contains(mode.to_radix(8, 3)))
    }
  })
}

test "modes hold back neither a rename nor a file that adds nothing" with scenarios {
  (incoming, word) = each(("12", "rename-source"), ("12", "rename-target"), ("", "keep-longer"))
  with_decision(["ann/x=1", "bob/x={incoming}"], word, () => {
    arrange(each(Layout.all))
    set_mode("ann/x", 0o600)
    set_mode("bob/x", 0o644)
    expect follow_list().exit_code == 0
    expect mode_of(if word == "rename-target" { "ann/x (from ann)" } else { "ann/x" }) == 0o600
  })
}

// Copies that are set aside for their last comparison, and those that an interrupted run left so.
import server/scenarios { CommandResult, run_command, write_file }
import /src/main { with_trees }
import ./helpers/commands { merge_as_planned, merge_command }
import ./helpers/lists { list_line }
import ./helpers/machine { entries }
import ./helpers/obstacles { close_all, each_foreseen, obstruct }

test "a copy that an interrupted run had set aside is picked up again" with scenarios {
  with_trees(["ann/a=1", "bob/pour-aside~a=1", "bob/pour-aside~b=2"], () => {
    expect run_command(merge_command).exit_code == 0
    expect entries() == ["ann/a=1", "ann/pour-aside~b=2"]
  })
}

test "a copy that gets its name back is reported under that name" with scenarios {
  files: List<Text> = ["ann/.git/HEAD=main", "ann/.git/config=c", "bob/.git/HEAD=main"]
  with_trees(files + ["ann/a=1", "bob/pour-aside~a=12", "bob/pour-aside~b=2"], () => {
    stdout = """
      identical  ".git/HEAD": kept the target's
      extended   "a": kept the source's
      moved      "pour-aside~b"
      Total: 1 moved, 1 identical, 1 extended.

      """
    expect merge_as_planned() == CommandResult { stdout }
  })
}

test "a folder isn't taken for a copy that was set aside" with scenarios {
  with_trees(["ann/docs/a=1", "bob/pour-aside~docs/a=12"], () => {
    expect run_command(merge_command).exit_code == 0
    expect entries() == ["ann/docs/a=1", "ann/pour-aside~docs/a=12"]
  })
}

test "a copy is dropped even if the name that it would be set aside under is taken" with scenarios {
  with_trees(["ann/a=1", "bob/a=1", "bob/pour-aside~a=2"], () => {
    expect run_command(merge_command).exit_code == 0
    expect entries() == ["ann/a=1", "ann/pour-aside~a=2"]
  })
}

test "a copy stays if every name that it could be set aside under is taken" with scenarios {
  name = "pour-aside~".repeat(24).first_bytes(255)
  with_trees(["ann/{name}=1", "bob/{name}=1"], () => {
    expect run_command(merge_command).exit_code == 3
    expect entries() == ["ann/{name}=1", "bob/{name}=1"]
  })
}

test "a decision is about the copy that was set aside, which gets its name back" with scenarios {
  with_trees(["ann/x=2", "bob/pour-aside~x=1"], () => {
    write_file("list", list_line("rename-target", "x"))
    expect merge_as_planned("--decided").exit_code == 0
    expect entries() == ["ann/x (from ann)=2", "ann/x=1"]
  })
}

test "a plan takes a copy that was set aside by the name that it would get back" with scenarios {
  run_as_written()
  set_time_limit(120s)
  name = each("a", "z")  // One sorts before the prefix, and one after it.
  var files: List<Text> = ["bob/m=1", "bob/q=1", "bob/pour-aside~{name}={each("1", "12", "2")}"]
  for file in [
    "ann/{name}=1",
    "bob/{name}=3",
    "ann/pour-aside~{name}=4",
    "bob/pour-aside~pour-aside~{name}=5",
  ] {
    if each(false, true) { files.push(file) }
  }

  // Restoring this one frees a name that may then be invented.
  files.append(["ann/{name} (from bob)=6", "bob/pour-aside~{name} (from bob)=6"])
  with_trees(files, () => { _ = merge_as_planned("--ask {each("nothing", "extended")}") })
}

test "a plan reports a busy copy that was set aside as a merge does" with scenarios {
  with_trees(["ann/a=stuck"], () => {
    var writers = obstruct(each_foreseen(), "bob/pour-aside~a")
    _ = merge_as_planned()
    close_all(edit writers)
  })
}

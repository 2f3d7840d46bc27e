// A database that both folders have stays with its journal.
import io
import server/scenarios { CommandResult, main_host, read_file, run_command, write_file }
import /src/fingerprints
import /src/main { with_trees }
import /src/model { Answer, Entry, Tree }
import /src/trees
import ./helpers/against_model { expect_to_match_model }
import ./helpers/commands {
  apply_command, decided_command, follow_list, merge_as_planned, merge_command, only_a_plan,
}
import ./helpers/lists { list_afresh, list_line_as, one_and_two, read_list }
import ./helpers/machine { Layout, arrange, empty_both_folders, entries, set_up }
import ./helpers/obstacles { obstruct }
import ./helpers/sweeps { count_harms }

const two_databases: List<Text> = [
  "ann/app.db=SQLite format 3 ann",
  "bob/app.db-shm=s",
  "bob/app.db-wal=w",
  "bob/app.db=SQLite format 3 bob",
]

// The fingerprints of those two databases.
const database_prints = "cc38c713b2e90a6ea37d074b544cde0e:46008b9c15e25f6da9f4128f73ad6853"

// How many of a run's failures name `database`, and say what to do about it.
fn count_held(run: CommandResult, database: Str) -> Int {
  run.stderr.lines().count(line => {
    line.contains("the database \"{database}\"") and line.contains("open and close it first")
  })
}

test "a database that both have stays with its journal, and the rest is poured" with scenarios {
  with_trees(two_databases + ["bob/readme=r"], () => {
    run = merge_as_planned(each("", "--ask nothing"))
    expect (run.exit_code, run.stdout) == (3, "moved      \"readme\"\nTotal: 1 moved, 3 failed.\n")
    expect count_held(run, "app.db") == 3
    expect entries() == (two_databases + ["ann/readme=r"]).sorted()

    back = run_command("plan ann bob list")
    expect back.stdout == "moved      \"readme\"\nTotal: 1 moved, 1 failed.\n{only_a_plan}"
    expect back.exit_code == 3 and count_held(back, "app.db") == 1
  })
}

test "an empty journal, one side's database and a file that isn't one are poured" with scenarios {
  files: List<Text> = [
    "ann/a.db=SQLite format 3 ann",
    "bob/a.db=SQLite format 3 bob",
    "bob/a.db-journal=",
    "bob/b.db=SQLite format 3 bob",
    "bob/b.db-wal=w",
    "ann/work=tea",
    "bob/work=coffee",
    "bob/work-journal=Monday",
  ]
  with_trees(files, () => {
    stdout = """
      divergent  "a.db": kept both, and the source's is now "a (from bob).db"
      moved      "a.db-journal"
      moved      "b.db"
      moved      "b.db-wal"
      divergent  "work": kept both, and the source's is now "work (from bob)"
      moved      "work-journal"
      Total: 4 moved, 2 divergent.

      """
    expect merge_as_planned() == CommandResult { stdout }
  })
}

test "a decision about a database with a journal fails, and its line stays" with scenarios {
  held: List<Text> = [
    "ann/d/app.db-journal=j",
    "ann/d/app.db=SQLite format 3 ann",
    "bob/d/app.db=SQLite format 3 bob",
  ]
  with_trees(held + ["bob/x=1", "ann/x=2"], () => {
    line = "rename-target  \"d/app.db\"  (divergent)  {database_prints}\n"
    write_file("list", "{line}rename-source  \"x\" as \"draft\"  {one_and_two}\n")
    stdout = """
      applied    "x": kept both, and the source's is now "draft"
      Total: 1 applied, 1 failed.

      """
    run = follow_list()
    expect (run.exit_code, run.stdout) == (3, stdout) and count_held(run, "d/app.db") == 1
    expect entries() == (held + ["ann/draft=1", "ann/x=2"]).sorted()
    expect read_list() == line
  })
}

test "apply calls a later line about a database with a journal unsettled" with scenarios {
  with_trees(two_databases.filter(entry => not entry.contains("-shm")), () => {
    write_file("list", "later  \"app.db\"  (divergent)  {database_prints}\n")
    stdout = "unsettled  \"app.db\"\nTotal: 1 unsettled.\n"
    expect run_command(apply_command) == CommandResult { exit_code: 1, stdout }
  })
}

table DatabaseSample | entry: Entry {
  database           | :file("SQLite format 3")
  longer_database    | :file("SQLite format 3 ann")
  other_database     | :file("SQLite format 3 bob")
  almost             | :file("SQLite format ")
  empty              | :file("")
  folder             | :folder
  link               | :link("SQLite format 3")
}

// A line with the fingerprints that both sides of `path` have now.
fn true_line(word: Str, path: Str) -> Text {
  main_host().run_function(() => {
    prints = ["bob", "ann"].map(top => {
      folder = io.Folder.open_to_read("./{top}")
      place = trees.Place { folder, name: path }
      if place.stat() is none { "0".repeat(32) } else { Text(fingerprints.fingerprint(place)) }
    })

    "{word}  \"{path}\"  {prints.join(":")}\n"
  })
}

// If the model holds d/a.db back, then no command may change anything in d, and each reports all
// that the source has there. Otherwise its files are poured like any others.
fn expect_database_to_be_safe(trees: model.Trees, layout: Layout, ask: model.Ask, answer: Answer) {
  if not trees.holds_back("d/a.db") { return expect_to_match_model(trees, layout, ask, answer) }

  before = trees.written_out()
  incoming = trees.bob.keys().filter(path => path != "d")
  with_trees(before + ["bob/z=1"], () => {
    arrange(layout)
    list = incoming.map(path => true_line(answer.word, path)).join("")
    for options in ["", "--all-closed", "--decided"] {
      expect read_file("list") is none
      if options == "--decided" { write_file("list", list) }
      run = merge_as_planned("--ask {ask.name} {options}")
      expect entries() == (before + ["ann/z=1"]).sorted()
      expect (run.exit_code, count_held(run, "d/a.db")) == (3, incoming.size)
    }

    applied = run_command(apply_command)
    expect entries() == (before + ["ann/z=1"]).sorted() and read_list() == list
    expect (applied.exit_code, count_held(applied, "d/a.db"))
      == if answer is :later { (1, 0) } else { (3, incoming.size) }
  })
}

test "generated databases are never parted from their journals, or given another" (
  databases: (DatabaseSample, DatabaseSample),
  beside: [(DatabaseSample?, DatabaseSample?); 3],
  layout: Layout,
  ask: model.Ask,
  answer: Answer,
) with scenarios {
  var trees = model.Trees { bob: Tree(), ann: Tree() }
  model.add(edit trees.bob, "d/a.db", databases.0.entry)
  model.add(edit trees.ann, "d/a.db", databases.1.entry)
  for at, ending in ["-wal", "-journal", "-shm"] {
    model.change(edit trees.bob, "d/a.db{ending}", beside[at].0?.entry)
    model.change(edit trees.ann, "d/a.db{ending}", beside[at].1?.entry)
  }

  expect_database_to_be_safe(trees, layout, ask, answer)
}

test "any one file beside any two databases holds them back just if the model says so"
    with scenarios {
  run_as_written()
  set_time_limit(120s)
  var trees = model.Trees { bob: Tree(), ann: Tree() }
  (bobs, anns) = each(
    (DatabaseSample.database, DatabaseSample.database),
    (DatabaseSample.longer_database, DatabaseSample.empty),
    (DatabaseSample.almost, DatabaseSample.database),
    (DatabaseSample.almost, DatabaseSample.almost),
    (DatabaseSample.link, DatabaseSample.database),
    (DatabaseSample.database, DatabaseSample.folder),
  )

  model.add(edit trees.bob, "d/a.db", bobs.entry)
  model.add(edit trees.ann, "d/a.db", anns.entry)
  edit tree = if each(false, true) { trees.bob } else { trees.ann }
  model.add(edit tree, "d/a.db{each("-wal", "-journal", "-shm")}", each(DatabaseSample.all).entry)
  expect_database_to_be_safe(trees, :one_disk, :extended, :rename_target)
}

test "a new name is never that of a journal for a database that both have" with scenarios {
  run_as_written()
  (clash, name) = (each("a", "m.db-", "z"), "m.db{each("-wal", "-journal", "-shm")}")
  databases: List<Text> = ["ann/m.db=SQLite format 3 ann", "bob/m.db=SQLite format 3 bob"]
  with_trees(databases + ["bob/{clash}=1", "ann/{clash}=2"], () => {
    if each(false, true) { write_file("bob/m.db-journal", "j") }
    before = entries()
    write_file("list", list_line_as("rename-source", clash, name) + true_line("later", "m.db"))
    expect follow_list().stdout.contains("refused    \"{clash}\": the name \"{name}\" is taken")
    expect entries() == before
  })
}

test "a plan knows that a database which has been settled takes no names" with scenarios {
  files: List<Text> = ["ann/m.db=SQLite format 3 ann", "bob/z=1", "ann/z=2"]
  with_trees(files + ["bob/{each("m.db", "pour-aside~m.db")}=SQLite format 3 bob"], () => {
    write_file("list", list_line_as("rename-source", "z", "m.db-shm"))
    expect merge_as_planned("--decided").exit_code == 0
  })
}

test "a database or a journal that was set aside still holds the other back" with scenarios {
  (database, journal) = each(("pour-aside~", ""), ("", "pour-aside~"))
  incoming: List<Text> = ["bob/{database}a=SQLite format 3", "bob/{journal}a-wal=w"]
  with_trees(incoming + ["ann/a=1", "ann/a-wal="], () => {
    expect count_held(merge_as_planned(), "a") == 2
    expect entries() == ["ann/a-wal=", "ann/a=1", "bob/a-wal=w", "bob/a=SQLite format 3"]
  })
}

test "what may be a database, but can't be read, keeps its journal" with scenarios {
  (unreadable, other) = each(("ann", "bob"), ("bob", "ann"))
  contents = each("1", "SQLite format 3")
  with_trees(["{other}/a={contents}", "bob/a-wal=w"], () => {
    _ = obstruct(:unreadable_file, "{unreadable}/a")
    run = merge_as_planned()
    expect run.stdout == "Total: 2 failed.\n" and read_file("bob/a-wal") == "w"
    expect count_held(run, "a") == if contents == "1" { 0 } else { 2 }
  })
}

test "a name that no database or journal could go with is poured as usual" with scenarios {
  name = each("-wal", ".-shm", "..-journal", "x".repeat(248), "x".repeat(255))
  with_trees(["ann/{name}=SQLite format 3", "bob/{name}=SQLite format 3"], () => {
    expect merge_as_planned().exit_code == 0
  })
}

test "a longer comparison gives a new journal no more time to go unnoticed" with scenarios {
  run_as_written()
  command = each(merge_command, apply_command, decided_command)
  with_trees([], () => {
    late_points = [1, 200_000].map(size => {
      start = "SQLite format 3{" ".repeat(size)}"
      count_harms(
        () => {
          empty_both_folders()
          set_up(["ann/a.db={start}ann", "bob/a.db={start}bob"])
          if command != merge_command { list_afresh("rename-source") }
          command
        },
        () => if read_file("bob/a.db") is not none { write_file("bob/a.db-wal", "w") },
        _ => read_file("bob/a.db") is none and read_file("bob/a.db-wal") is not none,
      )
    })

    expect late_points[1] == late_points[0]
  })
}

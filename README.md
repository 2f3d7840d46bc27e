# pour

`pour` is for two people who have kept separate versions of one project folder, and now need a single one. It **moves** everything from one folder into the other, without losing any content. It keeps one copy of files that are identical, keeps the longer if one file only continues the other, and keeps both if they disagree. Whatever it can't settle goes into a list, where you write what to do. It runs on Linux.

## A first merge

Run this at the top of the project. It builds the program as `out/pour`, puts that on your PATH, and goes to an empty folder to try it in.

    stet release -o out/pour
    export PATH="$PWD/out:$PATH"
    cd "$(mktemp -d)"

Now make a folder for Ann and one for Bob, and pour Bob's into Ann's.

    mkdir -p ann/art bob/docs
    echo tea > ann/notes.txt; echo coffee > bob/notes.txt
    echo one > ann/log; printf 'one\ntwo\n' > bob/log
    echo sketch > bob/art
    pour merge bob ann decisions.txt

It prints what happened to each path.

    unsettled  "art": a file in the source, a folder in the target
    moved      "docs"
    extended   "log": kept the source's
    divergent  "notes.txt": kept both, and the source's is now "notes (from bob).txt"
    Write your decisions in "decisions.txt", and then run `pour apply`.
    Total: 1 moved, 1 extended, 1 divergent, 1 unsettled.

Bob's `art` is a file and Ann's is a folder, so that one is left to you. Its line in `decisions.txt` begins with `later`. Change that word to `rename-source`, in an editor or as shown here, and apply the list.

    sed -i 's/^later/rename-source/' decisions.txt
    pour apply bob ann decisions.txt

It prints the following. Everything is now in `ann`, `bob` is empty, and the list has gone.

    applied    "art": kept both, and the source's is now "art (from bob)"
    Total: 1 applied.

Before you pour real folders, close the editors and databases that use them, and read [Limits](#limits). [What's proved, and what's only tested](#whats-proved-and-whats-only-tested) says how far you can rely on the program.

## The commands

    pour plan  SOURCE TARGET LIST [--ask nothing|kind|divergent|extended] [--decided] [--all-closed]
    pour merge SOURCE TARGET LIST [--ask nothing|kind|divergent|extended] [--decided] [--all-closed]
    pour apply SOURCE TARGET LIST [--all-closed]

`merge` moves all that's in SOURCE into TARGET, and leaves SOURCE empty. `plan` only shows what `merge` would do. `apply` carries out the decisions that you've written in the file LIST. The two folders can't be the same or inside one another, and LIST has to be outside both.

A file or a branch that only SOURCE has is moved whole. Where both use one name for anything but two ordinary folders, that's a *clash*, and the two things with that name are its *sides*.

| The two sides are | What happens |
|-|-|
| identical | One copy stays. |
| extended, so that one is the exact beginning of the other | The longer stays, under the name, unless that would [let more people read it](#private-files). |
| divergent | Both stay. The incoming one gets a name such as `notes (from bob).txt`. |
| different in kind, such as a file and a folder | Neither moves, and the clash is written to LIST. |
| two `.git` folders, where SOURCE's has something of its own | Neither moves, and the clash is written to LIST. |

With `--ask divergent`, divergent files are listed too, and with `--ask extended` every clash is, unless its sides are identical. `--ask nothing` lists none, and keeps both of two that differ in kind. If no clash is listed, no LIST is written.

| Exit code | Meaning |
|-|-|
| 0 | It's finished, and SOURCE is empty. |
| 1 | Some clashes in LIST are undecided, or their decisions were refused. |
| 2 | It couldn't start, and changed nothing. |
| 3 | Some paths failed, and the rest were done. Or all were done, but SOURCE has something else in it. |
| 101 | It crashed, or all was done but its output couldn't be written. |
| 141 | Its output was closed, as by `head`, which interrupts it. |

After a failure or an interruption, run `merge` again, with `--decided` if LIST is there. If a folder was crossing disks, read [Limits](#limits) first. NOTES.md has the finer rules.

## Writing decisions

Each line of LIST is one clash, and gives the size and the date of both sides. For a folder, those are the total size and the latest time of the files below it. The line ends with two fingerprints, which are checksums of the sides. Change its first word to one of these, and run `apply`. No choice throws content away.

- `later` leaves both sides where they are.
- `rename-source` keeps both, and gives SOURCE's a new name.
- `rename-target` keeps both, and gives TARGET's a new name.
- `keep-longer` keeps just the longer. It's refused unless one file is the exact beginning of the other.

A decision is refused if either side has changed since it was listed. To list it afresh, run `merge --decided`. That and `apply` refuse to start if LIST has a mistake in it, or if it's a link or anything else but a plain file.

Every command refuses to start if LIST's folder doesn't exist. LIST is saved where its path led when the run began, even if that was through a link or a folder that has moved since.

## Looking and deciding first

To see the whole merge before anything moves, make a plan, write your decisions, check them with a second plan, and then merge.

    pour plan bob ann decisions.txt --ask divergent
    $EDITOR decisions.txt
    pour plan bob ann decisions.txt --decided
    pour merge bob ann decisions.txt --decided

`plan` prints what `merge` would, writes the same LIST and has the same exit code, but changes neither folder. With `--decided` it leaves LIST untouched too. If a plan lists nothing, there's no LIST, so run `merge` without `--decided`.

`merge --decided` pours everything, and carries out each decision as it reaches that path. A clash that isn't in LIST is settled, or added to its end, as `--ask` says. For one that is, `--ask` doesn't count, and the first of these that fits holds:

| The path | What happens | Its line |
|-|-|-|
| no longer clashes, or its sides are identical | It's poured as usual, and reported at the end as `obsolete`. | goes |
| is marked `later` | Both sides stay. | is written afresh |
| has a side that has changed since it was listed | The decision is refused, and both sides stay. | is written afresh, as `later` |
| has any other decision | It's carried out or refused, as by `apply`. | goes if it's applied, and otherwise stays |

Comments stay, and so do lines that a failure kept the run from reaching. LIST is removed once it has no clashes. If you save it during the run, your version stays, and the run fails.

A plan reports a file that's busy, unreadable or needs `--all-closed`, a database with a journal, a longer file that's more readable, and a pipe, a socket or a device between disks. **It can't foresee any of these:**
- anything that changes before or during the merge, such as a file that's opened or closed
- a disk that's full, read-only or failing, or a folder or file that you may not change
- a target disk that can't hold a link, a name or a file of that size
- a mount point that would have to move, or an overlay that has a folder copied and won't rename it
- that a branch of SOURCE which holds the working folder won't move
- that a target which ignores case takes two incoming, chosen or invented names for one
- that a copy can't be set aside, because all of its `pour-aside~` names are taken
- with `--decided`, that LIST can't be updated

## Choosing the new name

With `rename-source` or `rename-target`, you can write the new name straight after the path:

    rename-source  "docs/report.txt" as "draft.txt"  (divergent; …)  …

The renamed version becomes `docs/draft.txt` in TARGET, with nothing added to the name. That works for any kind of clash, in `apply`, `merge --decided` and `plan --decided`. The name is quoted as a path is, with `\"`, `\\` and `\xNN` for a quote, a backslash and any byte.

- If SOURCE or TARGET has that name in that folder, or an earlier clash has just been given it, the decision is refused. Both sides and the line stay, so write another name and run the command again.
- These are mistakes in the list, which stop the run before it does anything: `as` with `later` or `keep-longer`, `as` without a quoted name, and a name that's empty, `.` or `..`, has a slash or a zero byte, or is over 255 bytes.
- It's also a mistake to have anything else after the path and its `as "NAME"`, except spaces or tabs, one remark in round brackets with no double quote in it, and the fingerprints. A mistake is reported by its line number.
- A line that's written afresh, as `later`, loses its `as`.

## Two repositories

Two folders named `.git` are never mixed. If all that's in SOURCE's is also in TARGET's, identical and at the same path, SOURCE's collapses. Otherwise they're one clash. `rename-source`, `rename-target` and `--ask nothing` keep both whole, and `keep-longer` is refused. To get Bob's commits afterward, run this in the folder that has both:

    git fetch "./.git (from bob)" "refs/heads/*:refs/remotes/bob/*"
    git log --all

His branches are now `bob/main` and so on. Git takes `.git (from bob)` for untracked files, so move it elsewhere before you `git add`.

## Databases

A SQLite database keeps its latest rows in a journal beside it, and takes any file of that name for its own. Suppose that both folders have a plain file NAME, either begins with `SQLite format 3`, and either has a nonempty `NAME-wal` or `NAME-journal`. Then NAME, those two and `NAME-shm` stay as they are on both sides, under every command, option and decision. Each that SOURCE has fails, or in `apply` each that has a decision, and the rest is poured.

Open and close the database that has the journal, as with `sqlite3 bob/app.db 'pragma quick_check'`, and run the command again. If its program keeps the journal on purpose, `pragma journal_mode=persist; pragma journal_mode=delete` clears it.

While both folders have the database, those three names count as taken, so no renamed version gets one.

## Private files

If SOURCE's longer file would replace TARGET's, and gives group or others a read permission that TARGET's doesn't, both stay and the path fails with both modes. That goes for `keep-longer` too, and its line stays. Change either mode, or keep both by a rename.

A file in TARGET that you can't read stops nothing, unless it's in a clash. The same goes for a folder, unless the run has to enter it.

## Open files

A file isn't dropped if Linux reports that it's open for writing. But Linux only reports that on a local disk, and to the file's owner or root. Where it can't say, a file that would be removed stays, and its path fails. That's an identical copy, a shorter one, or an original between disks. Have everyone close their files, and run the command again with `--all-closed`. Moves and renames on one disk don't need it.

## Limits

- **A file or link of your own called `pour-aside~NAME` can be poured as NAME.** The program gives a copy that name while it checks it for the last time. You can still choose such a name with `as`, but a later merge out of that folder may change it.
- **A file called `.NAME.HASH.saving~` can be removed without a word,** whether it was in TARGET or has just come in from SOURCE. Copying NAME between disks takes it for an interrupted copy. So a decision that chooses a name of this form is refused.
- **`--decided` doesn't check that LIST is for these two folders.** It pours everything all the same. If you give SOURCE and TARGET the wrong way round, it pours the wrong way, and writes your decisions afresh as `later`. If you give another SOURCE, it can call every line obsolete, remove LIST with your comments, and exit with 0. `plan --decided` shows that beforehand.
- **An interrupted run's output can lack its last lines, if it goes to a file.** The next run doesn't mention those changes, so the new names may be the only record of them.
- **An interruption between disks can leave a copy under the name that you chose,** while SOURCE still has the original. The next run refuses the decision, since that name is taken. Compare the two, remove the copy and run it again. For a folder that's partly moved, see the next point.
- **A clashing folder can be split between disks, if it fails partway.** It's looked through first. If it holds a busy file, one that needs `--all-closed`, a pipe, a socket or a device, neither side changes, and any decision stays good. But a failure such as a full disk or a read-only folder only shows partway, and then the message says where the moved part is. An interruption splits it in the same way, with no message. To join the two parts, pour the rest into the moved part before you run anything else, as in `pour merge bob/art "ann/art (from bob)" LIST2`, and then remove the empty `bob/art`.
- **A `.git` that only SOURCE has can be split too.** It's looked through in the same way. If it's split all the same, the next run takes the parts for two repositories. Join them with `pour merge bob/.git ann/.git LIST2`, which works because SOURCE and TARGET themselves are never taken for repositories.
- **Other files that belong together can be parted.** Only a SQLite database that both have is kept with its journal, and only if the journal has something in it by then, so close your databases first. A journal whose database only the other folder has is poured like any file.
- **A moved link can come to mean the other person's version,** if the one that it led to is renamed. A link keeps its text, so one that led into SOURCE from outside, or by an absolute path, is left dangling.
- **Bare repositories are mixed,** and so is one behind a `.git` link. Only a folder named `.git` is kept apart.
- **A file can become readable** by landing in a more open folder, or in your group between disks. For a longer file, only the two modes are compared, and not owners, groups or ACLs.
- **A branch of SOURCE that holds the working folder won't move,** which a plan can't foresee. Run the command from somewhere else.
- **LIST's place can't be fixed at the start without /proc, or below a folder that you can't enter.** There its path is followed when it's saved, so don't name it through SOURCE or TARGET.
- **Content is bytes.** Between disks, a sparse file takes its full size, hard links become separate files, and extended attributes are dropped.

## What's proved, and what's only tested

A proof covers every input, and a test covers only the cases that it tries. `stet prove` checks the proofs, and `stet test --scripts` runs the tests.

In short, it's proved that a file in either folder is only removed after all of its bytes have been found in the file that's kept, apart from the `.saving~` files above. It's also proved that a decision is only carried out if both sides match their fingerprints, and that a plan changes neither folder. It's only tested that a merge finishes with everything in the right place, that it matches its plan, and that a kill or a power cut loses nothing.

### What's proved

The proofs are about what the program asks of Linux, and what Linux answers. Several of them rely on two things that are only tested. One is that a move or a rename, once it's been chosen, puts the right entry under the right name. The other is that LIST is outside both folders, and that saving or removing it touches nothing else. Each point below also says where its proof stops.

- **Sorting.** Two files are called identical, extended or divergent according to what they really hold, if nobody changes them while they're read. Two links are identical exactly if their texts are. Reading an entry's kind and a link's text, and that this succeeds at all, are only tested.
- **Choosing.** No option and no decision chooses to drop a side unless the two were found to be identical, or the other side extends it. Reporting a refused `keep-longer`, and which clashes `--ask` lists, are only tested.
- **Removing.** A file in either tree is only removed after all of its bytes have been found at the beginning of the file that's kept. Linux hasn't reported a writer, and the file's size and time didn't change during that comparison. The one exception is a file called `.NAME.HASH.saving~`, which a copy between disks removes unread, whoever made it (see "Limits"). The last comparison of a link is only tested.
- **Which file is kept.** An incoming file that's dropped is compared with the target's of the same name. Between disks, an original and its finished copy are compared with each other before either goes. That a shorter file in the target is compared with the one that took its name is only tested.
- **Writers.** Without `--all-closed`, a file is only removed after Linux has said that it has no writer, unless it's a copy that the run itself made, or a `.saving~` file. That both sides otherwise stay as they were, and that the option then lets the run finish, are only tested.
- **Syncing.** No file is dropped until the target has been synced, which means written to the disk. If access to a part of it is denied, either its whole disk has been synced or its entries have been gone through. That this syncs each one that can be read is only tested. Before an incoming file is dropped, the target's is synced again, unless it's older than the run and on the target's own disk. Before a shorter file in the target is dropped, the longer and its new name are synced. Syncing the folders that are made between disks is only tested. So is that all this is enough to survive a power cut, on a simulated disk.
- **Swapping.** A longer file doesn't trade places with the target's if Linux has just reported a writer of the target's. The same on a disk that can't swap two names is only tested. So is noticing that either file has changed since they were compared.
- **Readers.** A longer file only replaces the target's after both modes have been read, and the longer's gives group and others no read permission that the shorter's lacks. That a copy between disks gets no wider a mode, and that any other longer file is accepted, are only tested.
- **Invented names.** A name is only invented for a clash if both folders have said that they don't have it, and it has at most 255 bytes. Its spelling, and that the version ends up under it, are only tested.
- **Chosen names.** A decision with `as` is only carried out after both folders have said that they don't have the name. It only succeeds after asking for that side to be moved to exactly that name, in the same folder of TARGET, and no further. Reading the name from the list, refusing a `.saving~` name, accepting a free one, and that the rest of the run leaves that version alone, are only tested.
- **Repositories.** Inside two folders that have been recognized as repositories, the program never chooses to move or swap anything into the target's, and a clash is only settled by dropping the source's side. Recognizing them, and choosing whether they collapse or clash, are only tested.
- **Decisions.** A line of LIST ends with a checksum of each side, and its decision is only carried out after both sides have been found to match. With `--decided`, a listed clash is only settled by its own line, and not at all if that says `later`, unless its sides are identical. That a change shows in the checksums, even while they're being made, is only tested. So are finding a path's line, and reading, writing and revising the list.
- **Planning.** `plan` never makes a call that could change a file or a folder, except to save a new list, which it never does with `--decided`. It does read, lock and sync the folders. That `merge` then does what the plan printed is only tested.
- **Finishing.** `merge` or `apply` only exits with 0 if the source was empty when it last looked. That a merge does finish, and that everything is then in the target, are only tested.

### What's only tested

Most tests run the whole program on a simulated machine. They're in src/main.tests and src/scenarios/, which has a file for each subject. The scripts in test/ run it on real disks.

- `merge` and `apply` are compared with a plain model, on trees with files, extensions, links, empty folders and repositories, under every option and decision. So is `merge --decided`, on trees that change after they're listed, and with chosen names.
- A plan gives the output, list and exit code of the merge that follows it, on those trees and with each failure that it can foresee.
- `merge --decided` can be given again after a kill, a power cut or a failing disk. A decision with `as` is then finished or refused, and never gets another name.
- A database that both have stays with its journal. That's tried on generated files under every command, option and decision, and with a real database.
- Nothing in a line of LIST is ignored but its remark. However LIST is named, it's used where it first led, or refused.
- A colleague's private file or folder in TARGET stops nothing. On a real disk, that test needs root.
- Small trees lose nothing to a power cut after any change, or to a kill or a failing disk at the file operations. That's tried on one disk, on two, and on one that can't swap names or rename without replacing.
- If a busy file, a colleague's files or a read-only folder holds a merge up, it ends as the model says when it's run again.
- A clashing folder doesn't start to cross disks with a busy file, a colleague's file or a pipe in it, and a later failure says where its moved part is.
- Other programs act during a run. They save a file, write in place, hold a file open, take a name, swap a folder for a link, save the list again, or start a second run.
- On real disks, the tests try odd names, links, deep paths, large files, open files, killed runs, two git clones and a second file system.

### What's checked as it runs

The program can only change the two folders and the list that its command line names. A plan goes through folders that are opened only for reading.

### What's neither proved nor prevented

- `--all-closed` takes your word. If a colleague does have a file open, it can be dropped, and what they write next is lost.
- An editor that saves the shorter file after the longer has taken its name writes over the longer. Close your editors first.
- A write to a copy that's set aside, in the instant between the last look at it and its removal, is lost. One in the instant before a swap leaves each version in the other's folder.
- A journal that appears, or a mode that changes, after the last look at it isn't noticed. That look comes after the two sides have been compared, but syncing or copying the longer file can still take a while.
- A save of LIST in the instant between the last look at it and its replacement or removal is lost.
- Reading a file can change its access time, even in a plan.
- For a decision, the program reads both sides, and then looks at their sizes and times once more. A change after that last look doesn't refuse the decision. A file is still compared before it's dropped.
- On a disk such as NFS, where a rename can't refuse to replace, Stet's library renames in two steps, and a save between them can be lost.
- On a disk that can't be synced as a whole, such as FAT or a share, the folders above TARGET are taken to be on the disk already. So is its own name, if you give it as `.` or through a link.
- If TARGET's disk ignores case and SOURCE's doesn't, an invented or a chosen name can be an incoming name in another case.
- A file that's written during the run is recognized by its time, so the disk's clock mustn't be behind this machine's.

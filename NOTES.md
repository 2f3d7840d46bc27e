# Notes

There are no open questions about the spec.

## Rules that must always hold
Whatever is said of `merge` also holds for `merge --decided`.

1. Nothing that either of us wrote is lost. Every distinct content survives, whole or as the exact
   beginning of a longer file, even if the run is killed or the power fails.
2. A name invented for a clash never takes an existing or an incoming name.
3. My written decision is refused if either file has changed since it was listed.
4. Nothing outside the two folders and the decision list is touched, wherever their links lead.
5. If `merge` or `apply` says that it's finished, the source is empty and everything is in the
   target.
6. Unless I give `--all-closed`, a file of ours is only removed after Linux has said that nobody has
   it open for writing.
7. No `.git` folder that was already below TARGET ever gains, loses or changes an entry, though a
   decision may rename it whole.
8. A decision with `as` is only reported as applied if the renamed version has exactly the name that
   I wrote. It's refused, and its line stays, if that name is taken, is still to come from the
   source, or has the form `.NAME.HASH.saving~`.
9. A database that we both have is never parted from its nonempty journal, or given the other's.
10. Extending a file in TARGET never gives it a read permission for group or others that it lacked.
11. `plan` never changes anything in either folder, even if it's killed.
12. If nothing changes meanwhile, and nothing fails unforeseen, `merge` does exactly what `plan`
    printed. A plan foresees each refusal and failure that rules 8 to 10 call for, a mistake in the
    list, and that the list's folder is missing.

## Other rules
These are the ones that neither SPEC.md nor README.md gives.

### Runs
- A second run on either folder is refused while one is going, and a plan counts as a run. Any run
  is refused on a disk without locks.
- The source's folders go as they're emptied, except the top one.

### Clashes
- Of two identical files, or two merged folders, the target's mode, owner and times stay.
- An empty file is the beginning of every file, so it gives way to any other of its name.
- Links are never followed. Two with the same text are identical, and otherwise divergent. Two
  pipes, sockets or devices of one kind are always divergent.
- Each disk is asked whether it has a name, so two that differ only in case clash just if the
  target's disk ignores case. There an incoming `.GIT` counts as `.git`, if the target has one.
- An invented name says whose version it is, by the last name in which the two folders' real paths
  differ. If it's taken it gets a number, and it's shortened to fit 255 bytes.
- In the output, a clash of kinds or of repositories that `--ask nothing` has settled is `unlike`.
- A longer file that's more readable only fails when it would replace the target's. So `--ask
  extended` lists it as usual. That failure is reported before a busy file's.

### Dropping a copy
- A file for which Linux reports a writer is reported as busy, even with `--all-closed`. A link has
  no writers, so it never needs that option.
- A copy is called `pour-aside~NAME` while it's compared for the last time, with the prefix repeated
  if that's taken. If a run is interrupted then, the next `merge` gives it its name back, provided
  that the source lacks NAME and the target has it, and that NAME wasn't cut to fit 255 bytes.
  Otherwise it's poured under the name that it has.

### Between disks
- Files and links are copied, checked and then removed one by one. Permissions and the modification
  times of files and folders are kept where the disk allows, but set-ID and sticky bits aren't. A
  pipe, a socket or a device stays, as a failure.
- A file that can't leave the source isn't left in the target either. So nothing is poured from a
  read-only disk or folder. That copy is the program's own, so taking it back doesn't need
  `--all-closed`.
- An interrupted copy leaves a hidden `.saving~` file in the target, until the same name is copied
  again.
- An interruption or a failing disk can leave an extra copy under a new name, here or on a disk that
  can't swap two names. On any disk, so can a power cut after a sync has failed.

### The list
- Without `--decided`, `merge` and `plan` refuse to start if the list exists.
- Messages call the list what you did, even if the run has moved a link or a folder on the way to it.
- The comment at the top of a list names both `pour apply` and `pour merge --decided`, and shows `as`.
- In a line's remark, only plain files count toward a folder's size and time. A size is always in
  "bytes", even if it's 1, and a time is cut to the minute.
- A remark may have round brackets inside it, but can't open another once its own has closed. So
  `(one) as name (two)` is a mistake. So is a path that's listed twice.
- `apply` takes the applied lines out of the list, and removes it when it has applied the last. If
  it's interrupted they stay, and are refused the next time, since the source's side has gone.
- `merge --decided` changes the list once, after all the pouring. So if an interrupted run leaves no
  list, it had carried out every decision. A save that changes no byte of the list isn't noticed,
  and a list in which no line changes isn't written.
- With `--decided`, a line that's written afresh keeps its place. A line stays as it is if its own
  path fails, even one that no longer clashes, or if a branch above it fails to move or be read.

### Decisions
- A side has "changed" if its kind or its contents have, or for a folder anything below it. A new
  time or mode alone doesn't refuse a decision, though a new time does if it comes while the two
  sides are being read.
- The name after `as` is taken if either folder has it when the decision is reached, even for the
  same contents, as the clash's own name, or as an extra copy that an earlier run left. So of two
  decisions that would use one name, chosen or invented, the first to be reached gets it. A side
  that has changed is reported before a taken name.
- A `keep-longer` that's interrupted just after its swap has changed both sides. So it's refused,
  `--decided` lists it afresh, and it has to be written once more.

### Repositories
- In the source's `.git`, an empty folder that the target's lacks makes the two a clash. So does any
  pipe, socket or device.
- A decision about a path inside a `.git` folder, which an older list may have, is refused by
  `apply`. With `--decided` it's obsolete, like any line about a path below a clash.
- Where a disk won't rename a folder in place, as an overlay may not, `rename-target` fails for one
  that is or holds a `.git`.

### Databases
- Only a plain file counts as a database's journal, but whatever has one of the four names stays.
  If a file that both have has a journal, and can't be read to see whether it's a database, the four
  names fail too.
- In `apply`, a `later` line about a database with a journal is unsettled, like any other. With
  `--decided` its path fails, and the line stays as it is.
- Two repositories are renamed whole even if both hold a database, which then keeps its journal.

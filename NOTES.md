# Notes

## Open questions about the spec
- **Is `later` a decision, for a database with a journal?** We take it not to be. So `apply` calls
  that line unsettled, as it does any other. `--decided` fails the path, and leaves its line alone.
- **Is `(one) as name (two)` one remark?** We call it a mistake, since the name would be ignored. A
  remark may have round brackets inside it, but can't open another once its own has closed.

## Rules that must always hold
1. Nothing that either of us wrote is lost. Every distinct content survives, whole or as the exact
   beginning of a longer file, even if the run is killed or the power fails.
2. A name invented for a clash never takes an existing or an incoming name.
3. My written decision is refused if either file has changed since it was listed.
4. Nothing outside the two folders and the decision list is touched, wherever their links lead.
5. If `merge` or `apply` says that it's finished, the source is empty and everything is in the target.
6. Unless I give `--all-closed`, a file of ours is only removed after Linux has said that nobody has
   it open for writing.
7. No `.git` folder that was already below TARGET ever gains, loses or changes an entry, though a
   decision may rename it whole.
8. `plan` never changes anything in either folder, even if it's killed.
9. If nothing changes meanwhile, and nothing fails unforeseen, `merge` does exactly what `plan`
   printed. A plan foresees each failure and refusal that rules 12 to 15 call for, a mistake in the
   list, and that the list's folder is missing.
10. All that must hold for `merge` and `apply` holds for `merge --decided`.
11. If a decision with `as` is reported as applied, the renamed version has exactly the name that I
    wrote.
12. A database that we both have is never parted from its nonempty journal, or given the other's.
13. Extending a file in TARGET never gives it a read permission for group or others that it lacked.
14. A decision is refused, and its line stays, if the name after `as` is taken or is still to come
    from the source.
15. So is one whose name has the form `.NAME.HASH.saving~`, which a copy between disks could remove.

## Other rules
- A clash is "unsettled" if `--ask` says so. Without it, identical, extended and divergent ones are
  settled at once, and the rest are listed.
- For a written decision, "changed" means the kind or the contents, and for a folder anything below
  it. A new time or mode alone doesn't refuse a decision, though a new time does if it comes while
  the two sides are being read.
- `pour-aside~NAME` and `.NAME.HASH.saving~` are reserved names.
- Content is bytes, so holes, hard links and extended attributes needn't cross disks.
- Names that differ only in case stay as they are. Each disk is asked whether it has a name.
- The two folders can't be the same or inside one another, and the list has to be outside both.
- Messages call the list what you did, even if the run has moved a link or a folder on the way to it.
- A second run on either folder is refused while one is going. So is any run on a disk without locks.
  A plan counts as a run.
- The source's top folder stays, empty. Those below it go as they're emptied.
- Of two identical files, or two merged folders, the target's mode, owner and times stay.
- An empty file is the beginning of every file, so it gives way to any other of its name.
- Links are never followed. Two with the same text are identical, and otherwise divergent. Two pipes,
  sockets or devices of one kind are always divergent.
- An invented name says whose version it is, by the last name in which the two folders' real paths
  differ. If it's taken it gets a number, and it's shortened to fit 255 bytes.
- A file for which Linux reports a writer isn't dropped, even with `--all-closed`, and is reported as
  busy. A link has no writers, so it never needs that option.
- A copy is called `pour-aside~NAME` while it's compared for the last time. If a run is interrupted
  then, the next `merge` gives it its name back, provided that the source lacks NAME and the target
  has it, and that NAME wasn't cut to fit 255 bytes. Otherwise it's poured under the name that it
  has. If `pour-aside~NAME` is taken, the prefix is repeated.
- Between disks, files and links are copied, checked and then removed one by one. Permissions and the
  modification times of files and folders are kept where the disk allows. Set-ID and sticky bits,
  extended attributes, holes and hard links aren't. A pipe, a socket or a device stays, as a failure.
- Between disks, a file that can't leave the source isn't left in the target either. So nothing is
  poured from a read-only disk or folder. That copy is the program's own, so taking it back doesn't
  need `--all-closed`.
- Between disks, or on one that can't swap two names, an interruption or a failing disk can leave an
  extra copy under a new name. On any disk, so can a power cut after a sync has failed. If that's the
  name after `as`, it's then taken, and the decision is refused.
- An interrupted copy between disks leaves a hidden file in the target, whose name ends in `.saving~`.
  Copying to the same name again removes it.
- Without `--decided`, `merge` and `plan` refuse to start if the list exists, and only write one if
  something is unsettled.
- In a list's remark, only plain files count toward a folder's size and time. A size is always in
  "bytes", even if it's 1, and a time is cut to the minute.
- One mistake in a list, or one path listed twice, stops `apply` or `--decided` before it does
  anything.
- `apply` takes the applied lines out of the list, and removes it when it has applied the last. If
  it's interrupted they stay, and are refused the next time, since the source's side has gone.
- With `--decided`, a line that's written afresh keeps its place. A line stays as it is if its own
  path fails, even one that no longer clashes, or if a branch above it fails to move or be read.
- `merge --decided` changes the list once, after all the pouring. So if an interrupted run leaves no
  list, it had carried out every decision. A save that changes no byte of the list isn't noticed,
  and a list in which no line changes isn't written.
- `keep-longer` is refused unless one file is the exact beginning of the other.
- A `keep-longer` that's interrupted just after its swap has changed both sides. So it's refused,
  `--decided` lists it afresh, and it has to be written once more.
- The comment at the top of a list names both `pour apply` and `pour merge --decided`, and shows `as`.
- The name after `as` is taken if either folder has it when the decision is reached, even for the
  same contents or as the clash's own name. So of two decisions that would use one name, chosen or
  invented, the first to be reached gets it. A side that has changed is reported before a taken name.
- In the output, a clash of kinds or of repositories that `--ask nothing` has settled is `unlike`.
- In the source's `.git`, an empty folder that the target's lacks makes the two a clash. So does any
  pipe, socket or device.
- A decision about a path inside a `.git` folder, which an older list may have, is refused by
  `apply`. With `--decided` it's obsolete, like any line about a path below a clash.
- If the target's disk ignores case, an incoming `.GIT` is treated as `.git` where the target has one.
- A `.git` that only the source has is looked through before it crosses disks, like a clashing folder.
- A `.git` that's left half carried between disks stays a clash: its parts are two repositories.
- Where a disk won't rename a folder in place, as an overlay may not, `rename-target` fails for one
  that is or holds a `.git`.
- Only a plain file counts as a database's journal, but whatever has one of the four names stays.
  If a file that both have has a journal, and can't be read to see whether it's a database, the four
  names fail too.
- Two repositories are renamed whole even if both hold a database, which then keeps its journal.
- What can't be read in the target stops nothing, unless it's in a clash or has to be entered.
- A longer file that's more readable only fails when it would replace the target's. So `--ask
  extended` lists it as usual. That failure is reported before a busy file's.

# pour

Pours one folder into another without losing any content. It's for Linux. Build it with `stet release -o out/pour`.

    pour merge SOURCE TARGET LIST [--ask nothing|kind|divergent|extended]
    pour apply SOURCE TARGET LIST

`merge` **moves** all that's in SOURCE into TARGET, and leaves SOURCE empty. A branch that only SOURCE has goes whole. Where both use one name for anything but two folders, that's a clash:

| The two are | What happens |
|-|-|
| identical | One copy stays. |
| extended: one is the exact beginning of the other | The longer stays, under the name. |
| divergent | Both stay. The incoming one gets a name such as `notes (from bob).txt`. |
| different in kind, such as a file and a folder | Neither moves, and the clash is written to the new file LIST. |

`--ask divergent` lists divergent files too, and `--ask extended` lists all but identical ones. `--ask nothing` lists none, and keeps both of two that differ in kind.

In LIST, change each line's first word from `later` to `rename-source`, `rename-target` or `keep-longer`, and run `apply`. No choice throws content away. A decision is refused if either side has changed since it was listed. To list it afresh, remove LIST and run `merge` again.

## An example

    mkdir -p ann/art bob/docs
    echo tea > ann/notes.txt; echo coffee > bob/notes.txt
    echo one > ann/log; printf 'one\ntwo\n' > bob/log
    echo sketch > bob/art
    pour merge bob ann decisions.txt
    sed -i 's/^later/rename-source/' decisions.txt
    pour apply bob ann decisions.txt

prints

    unsettled  "art": a file in the source, a folder in the target
    moved      "docs"
    extended   "log": kept the source's
    divergent  "notes.txt": kept both, and the source's is now "notes (from bob).txt"
    Write your decisions in "decisions.txt", and then run `pour apply`.
    Total: 1 moved, 1 extended, 1 divergent, 1 unsettled.
    applied    "art": kept both, and the source's is now "art (from bob)"
    Total: 1 applied.

| Exit code | Meaning |
|-|-|
| 0 | It's finished. |
| 1 | Some clashes in LIST are undecided, or their decisions were refused. |
| 2 | It couldn't start, and changed nothing. |
| 3 | Some paths failed, and the rest were done. |

After a failure or an interruption, remove LIST if you've no more use for it, and run `merge` again. NOTES.md has the finer rules.

## What's proved, and what's only tested

Proved:
- Comparing two files gives the right answer, whatever they hold, if nobody changes them while they're read. Choosing what to do from that answer is only tested.
- A file in either tree is only removed after a comparison has found all of its bytes at the beginning of another file. No other call that the program makes there can remove or replace one. That the other file is the right one and has reached the disk, and the comparing of links, are only tested.
- A name that's invented for a clash is only used after both folders have said that they don't have it. Its spelling and its length are only tested.
- A decision is only carried out after both sides have been found to have the fingerprints in it. Making the fingerprints, and writing and reading the list, are only tested.

Tested: whole merges against a plain model; a kill, a power loss or a disk fault at the file operations of a run; a save by an editor during a run; two runs at once; and on real disks, odd names, links, deep paths, large files and a second file system.

Checked at run time: the program can only change the two folders and the list that its command line names.

# Reviews

## 2027-01-07, at 500af72

One small bug. No content was lost, except where README.md already says that it can be.

### What was tried
All with the built program, on ext4 and tmpfs and between the two:
- About 47,000 random pairs of trees, with odd names, links and `.git` folders, under every `--ask` and decision. Each plan matched its merge, every content survived, and each applied `as` gave its exact name.
- 400 runs of `merge --decided` with `as`, of which 184 were killed partway, each then run again. A program that appends to files during a merge, and two runs in opposite directions on nested folders.
- Lists with CRLF, a byte order mark and slips around `as`. Paths given through links and `..`, output sent into either tree, hard links, extreme dates, and folders of 20,000 clashes.

Not tried: a user other than root, mounts inside a tree, a disk that ignores case, a share, or a power cut.

### Bugs
**1. `merge` won't move the branch that it's run from, though `plan` says that it will.**

    mkdir -p ann bob/docs; echo d > bob/docs/d
    top=$PWD; cd bob/docs
    pour plan  "$top/bob" "$top/ann" "$top/L"
    pour merge "$top/bob" "$top/ann" "$top/L"

The right answer is that `merge` moves `docs` and exits with 0, or else that `plan` shows the failure too. That's rule 9 in NOTES.md: nothing changed meanwhile, the user may change every folder, and this isn't among the things that README.md says a plan can't foresee.

`plan` prints `moved      "docs"` and exits with 0. `merge` leaves `docs` where it is, exits with 3, and prints:

    Limits: denied a write to "…/bob/docs", because it contains the working folder, and a path that starts with .. would then point somewhere else
    pour: couldn't pour "docs": "…/bob/docs": access is denied

The same happens with relative paths, between disks, and in `apply` when it's run from the source's side of a clash. Running it from the top of SOURCE or TARGET works.

### For the owner to decide
Each of these was seen. They're documented, or an owner could have wanted them, but they could hurt a user.

1. **A file with a `.saving~` name is deleted without a word, even if it's incoming.** With SOURCE on another disk, holding `big` and `.big.00541119134fd259.saving~`, both are reported as moved and the exit code is 0. But the second is then in neither folder. README.md's "Limits" only warns of such a file in TARGET. It's unlikely to be anything but a partial copy.
2. **Bare repositories are mixed, and break.** Where both sides have `r.git` with different commits on `main`, the merge exits with 0 and leaves `refs/heads/main (from bob)`. `git log --all` then stops with `fatal: bad object`. Only folders named exactly `.git` are kept apart.
3. **Private files can become readable.** A file in SOURCE's folder of mode 700 lands in TARGET's folder of mode 755. And TARGET's file of mode 600, extended by SOURCE's of mode 644, ends up as 644.
4. **Some slips around `as` are applied under another name, with exit code 0.** `AS "n"`, `as "n"` after a no-break space, and `as "n"` after the remark all give `x (from bob)`. `as "12" single.txt"`, whose inner quote isn't escaped, gives `12`. The output does show the name that was used. Should these be mistakes?
5. **A kill between disks can split a clashing folder or `.git`, or leave a copy under the chosen name.** The rerun only says that a side has changed or that the name is taken, and not that the folder is in two parts. That was 24 of the 98 killed runs between disks.
6. **A save of the shorter file after the merge writes over the longer,** whose ending is then nowhere. README.md says to close editors first.
7. **A file of your own called `pour-aside~a` loses that name** if TARGET has `a`. `as "pour-aside~a"` is accepted, although "Limits" in README.md can be read as refusing both kinds of reserved name. If that tree is poured on later, the chosen name can be lost in the same way.
8. **A sparse file fills out between disks:** 200 MB of holes took 200 MB.

Two slow cases aren't counted as bugs, since a real project is unlikely to have them. 4,000 divergent files in one folder, whose 255-byte names differ only at the end, take 38 s, against 2.4 s for 1,000. And `apply` of one decision 3,000 folders deep takes 136 s, against 0.8 s at 2,000.

## 2027-01-07, at bb53b1d

The code is the same as in the review above, so this one looked elsewhere. Two small bugs. The program lost no content, but see the first point for the owner.

### What was tried
All with the built program, and the first two both on one disk and between two:
- An ordinary user's rights, imitated by dropping root's capabilities: a colleague's files, private files, read-only folders and `lost+found`.
- About 2,500 runs of `merge --decided` on one pair of trees, each with Ctrl-C, a disk error or a full disk at a different system call (by `strace`), and each then run again. Every content survived, each applied `as` had its name, and a `.git` that collapsed never changed the target's. Also runs in which `renameat2`, `openat2`, `statx`, `syncfs`, `flock` or `fchown` was refused throughout.
- README.md's recipe for joining a split `.git`, after five kills on a real repository. `git fsck` passed each time.
- Odd names for SOURCE, TARGET and LIST, sticky folders, a working folder that's removed or renamed, closed output, a limit on file size, a file that's mapped for writing, and the program pouring its own executable.
- 5,000 and 40,000 files that are identical, extended, decided, in a `.git` or crossing disks, with 1,024 descriptors. The time grows in proportion, and was 20 s at most.

Still not tried: a real second user, mounts inside a tree, a disk that ignores case, a share, or a power cut.

### Bugs
**1. A colleague's private file in a small TARGET stops every command, even if `merge` put it there.** As root, with `setpriv` to take away root's rights:

    mkdir -p ann/art bob; echo sketch > bob/art
    echo key > bob/.env; chmod 600 bob/.env; chown 1234 bob/.env
    setpriv --bounding-set=-all pour merge bob ann L
    sed -i 's/^later/rename-source/' L
    setpriv --bounding-set=-all pour apply bob ann L

The right answer is that `apply` renames `art` and exits with 0. The decision has nothing to do with `.env`, and the user may change both folders. Neither README.md nor NOTES.md asks that all of TARGET be readable.

`merge` moves `.env`, lists `art` and says to run `pour apply`. That changes nothing, exits with 2, and prints:

    pour: "ann": access is denied

So do `plan` and `merge`, with or without `--decided`. The message doesn't name the file, and `ann` itself is readable and writable. After `touch ann/f{1..32}`, the same `apply` succeeds: in a flat TARGET it failed with up to 31 other files, and worked with 32 or more.

**2. If LIST is named through a link in SOURCE, `merge` can't save it, though `plan` can.**

    mkdir -p ann/art bob lists; echo sketch > bob/art; ln -s "$PWD/lists" bob/out
    pour plan  bob ann bob/out/L; rm lists/L
    pour merge bob ann bob/out/L

The right answer is that both save the list and exit with 1, or that both refuse to start. That's rule 9 in NOTES.md, and saving a new list isn't among the things that a plan can't foresee.

`plan` saves the list and exits with 1. `merge` moves `out`, saves no list, exits with 3, and prints:

    pour: couldn't save the list: "bob/out/L": no such file or folder

With `--decided` it carries out the decisions, leaves them in the list, and says that the list "has changed since it was read", which nobody did. A new list at `bob/docs/../../L` isn't saved either, once `docs` has been emptied.

### For the owner to decide
Each of these was seen. They follow the rules as written, but could hurt a user.

1. **Files that belong together are parted, which can destroy a database.** Both sides have a different SQLite `app.db`, and Bob's also has `app.db-wal`, as after a crash or a copy made while it was open. His database becomes `app (from bob).db`, but his `app.db-wal` is moved in beside Ann's, and the exit code is 0. The next `sqlite3 ann/app.db 'select * from t'` shows Bob's row and writes it over Ann's, which is then in no file. Bob's own database lacks his row. Every byte survived the merge itself, so rule 1 holds. Should README.md warn of this?
2. **`merge --decided` pours everything even if LIST is for other folders, and the written decisions go.** With SOURCE and TARGET the wrong way round, it pours Ann's files into Bob's, and rewrites the decision as `later`, without its `as`. With another SOURCE, it calls the line obsolete, removes LIST with the user's comments, and exits with 0.
3. **A link can come to mean the other person's file.** Bob's `current -> report.txt` is reported as moved, and then leads to Ann's report, since his was renamed. An absolute link into SOURCE, or one from TARGET into SOURCE, is left dangling. Nothing is said of either.
4. **An interrupted run doesn't report its latest changes if its output goes to a file.** With `> log` and Ctrl-C after 30 renames, `log` was empty. In a longer run it lacked the last 40. The next run doesn't mention them, so there's no record of those clashes but the new names.
5. **A read-only folder inside a clashing folder splits it between disks,** although that could be seen beforehand. `plan` exits with 0, as README.md allows. `merge` says where the moved part is, but blames a path in TARGET (`"ann/m (from bob)/ro/a": access is denied`), when the folder to make writable is `bob/m/ro`.
6. **Between disks, a file can be opened to another group.** If the user isn't in its group, a file of mode 640 arrives as 640 in the user's own group, without a word.
7. **A `.git` that's a link doesn't protect its repository.** Where both sides have `.git -> .repo`, the two are mixed and `git log --all` fails, as with the bare repositories above.

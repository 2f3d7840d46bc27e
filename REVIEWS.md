# Reviews

## 2027-01-07, at 500af72

One small bug. No content was lost, except where README.md already says that it can be.

### What was tried
All with the built program, on ext4 and tmpfs and between the two:
- About 47,000 random pairs of trees, with odd names, links and `.git` folders, under every `--ask` and decision. Each plan matched its merge, every content survived, and each applied `as` gave its exact name.
- 400 runs of `merge --decided` with `as`, of which 184 were killed partway, each then run again. A program that appends to files during a merge, and two runs in opposite directions on nested folders.
- Lists with CRLF, a byte order mark and slips around `as`. Paths given through links and `..`, output sent into either tree, hard links, extreme dates, and folders of 20,000 clashes.

Not tried: a user other than root, mounts inside a tree, a disk that ignores case, a share, or a power cut.

### Bugs
**1. `merge` won't move the branch that it's run from, though `plan` says that it will.**

    mkdir -p ann bob/docs; echo d > bob/docs/d
    top=$PWD; cd bob/docs
    pour plan  "$top/bob" "$top/ann" "$top/L"
    pour merge "$top/bob" "$top/ann" "$top/L"

The right answer is that `merge` moves `docs` and exits with 0, or else that `plan` shows the failure too. That's rule 9 in NOTES.md: nothing changed meanwhile, the user may change every folder, and this isn't among the things that README.md says a plan can't foresee.

`plan` prints `moved      "docs"` and exits with 0. `merge` leaves `docs` where it is, exits with 3, and prints:

    Limits: denied a write to "…/bob/docs", because it contains the working folder, and a path that starts with .. would then point somewhere else
    pour: couldn't pour "docs": "…/bob/docs": access is denied

The same happens with relative paths, between disks, and in `apply` when it's run from the source's side of a clash. Running it from the top of SOURCE or TARGET works.

### For the owner to decide
Each of these was seen. They're documented, or an owner could have wanted them, but they could hurt a user.

1. **A file with a `.saving~` name is deleted without a word, even if it's incoming.** With SOURCE on another disk, holding `big` and `.big.00541119134fd259.saving~`, both are reported as moved and the exit code is 0. But the second is then in neither folder. README.md's "Limits" only warns of such a file in TARGET. It's unlikely to be anything but a partial copy.
2. **Bare repositories are mixed, and break.** Where both sides have `r.git` with different commits on `main`, the merge exits with 0 and leaves `refs/heads/main (from bob)`. `git log --all` then stops with `fatal: bad object`. Only folders named exactly `.git` are kept apart.
3. **Private files can become readable.** A file in SOURCE's folder of mode 700 lands in TARGET's folder of mode 755. And TARGET's file of mode 600, extended by SOURCE's of mode 644, ends up as 644.
4. **Some slips around `as` are applied under another name, with exit code 0.** `AS "n"`, `as "n"` after a no-break space, and `as "n"` after the remark all give `x (from bob)`. `as "12" single.txt"`, whose inner quote isn't escaped, gives `12`. The output does show the name that was used. Should these be mistakes?
5. **A kill between disks can split a clashing folder or `.git`, or leave a copy under the chosen name.** The rerun only says that a side has changed or that the name is taken, and not that the folder is in two parts. That was 24 of the 98 killed runs between disks.
6. **A save of the shorter file after the merge writes over the longer,** whose ending is then nowhere. README.md says to close editors first.
7. **A file of your own called `pour-aside~a` loses that name** if TARGET has `a`. `as "pour-aside~a"` is accepted, although "Limits" in README.md can be read as refusing both kinds of reserved name. If that tree is poured on later, the chosen name can be lost in the same way.
8. **A sparse file fills out between disks:** 200 MB of holes took 200 MB.

Two slow cases aren't counted as bugs, since a real project is unlikely to have them. 4,000 divergent files in one folder, whose 255-byte names differ only at the end, take 38 s, against 2.4 s for 1,000. And `apply` of one decision 3,000 folders deep takes 136 s, against 0.8 s at 2,000.

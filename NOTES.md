# Notes

## Open questions about the spec
- **Which clashes are "unsettled"?** The spec keeps both files when they disagree, and also has a
  list for unsettled cases, without saying which those are. We settle identical, extended and
  divergent clashes at once, and list those that differ in kind, since renaming a folder changes
  every path below it. `--ask` moves that line either way.
- **What counts as "changed" for a written decision?** We take it to mean the kind or the contents,
  and for a folder anything below it. A new time or mode alone doesn't refuse a decision.

## Rules that must always hold
1. Nothing that either of us wrote is lost. Every distinct content survives, whole or as the exact
   beginning of a longer file, even if the run is killed or the power fails.
2. A name invented for a clash never takes an existing or an incoming name.
3. My written decision is refused if either file has changed since it was listed.
4. Nothing outside the two folders and the decision list is touched, wherever their links lead.
5. If a merge says that it's finished, the source is empty and everything is in the target.

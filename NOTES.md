# Notes

## Open questions about the spec
None.

## Rules that must always hold
1. A commit writes exactly the whole numbers that a fresh run at that moment would write.
2. A step whose inputs are unchanged is never recalculated, by a commit, a keep or a refresh. Where calculations feed one way, whatever their names, `refresh` works out no step twice, and none whose inputs end up unchanged.
3. Writes from a branch that is no longer taken never reach the store.
4. The size table is stored whole or not at all, and only once, whatever crashes. A keep's or a refresh's writes, removals and steps are stored together. `refresh` with no name refreshes all the calculations or none.
5. A correction that was acknowledged is never lost, even if it's made during a commit, a keep or a refresh. A command changes no store but the one that it read.
6. The list of steps tells the truth: each step is in it once, under what really happened to it.
7. A stitch count is never silently wrong: rounding lands on a whole repeat, and a number that's too large or a file that's damaged is an error.
8. After a keep or a refresh, a calculation is current, and its records are exactly what a fresh run without them would write. After `refresh` with no name, that's true of all of them at once.
9. Nothing else changes a record while a calculation owns it.
10. A failed `refresh` never blames a calculation that only reads one that can't be refreshed.

## Other rules
- A step in a branch that's taken only now has nothing to rerun, so it's listed as a fourth kind, `new`.
- If a fresh run would fail, as on a missing record or a division by zero, so does the commit. It stores nothing, and the transaction stays open.
- A commit, a keep or a refresh overwrites a record that nobody owns, even one that the tester has just corrected.
- A plain commit only touches the records that it writes, so a row from an earlier commit stays. A keep or a refresh removes the records that the calculation owned and no longer writes, and no others.
- A record is an input if the step names it, even if it doesn't need its number. So `exists [a]` is rerun when `a` goes from 5 to 6, and so is `0 and [a]`. Both also count as reading `a` before it's written, which a kept calculation mustn't do.
- `begin` and a plain commit see every record, even under a name that's kept, and that commit can't write the calculation's records. Only a keep or a refresh counts them as missing.
- A calculation is current if a refresh would only take over a record that nobody owns and that already has its number.
- Two kept calculations may feed each other. Refreshing one by name can then leave the other stale for ever.
- `check` judges each calculation on today's records. One that only reads a stale one is current until that one is refreshed.
- `refresh` with no name lets each calculation see the others' new records, whatever their names. So it can succeed where `check` says `fails`, and fail where `check` doesn't.
- A read is of a calculation's own record, and so doesn't count towards feeding, if no other script could write its key, or if every way to it has written that key. For that the key has to be spelled the same, with no variable in braces but the counter of a loop around both. Otherwise each pair of braces stands for any number, even if two hold the same variable.
- A calculation isn't worked out at all if one that could feed it, and that it can't feed, has failed.
- Calculations that could feed each other are repaired in rounds, in the order of `check`, each one again if a record that it read has changed. Only a calculation's last round counts. Its line compares that with its last keep or refresh, and nothing that an earlier round wrote or took over is stored. In every round, rule 2's "unchanged" means since that keep or refresh, so a step whose inputs differ from then may be worked out in more than one round.
- In `refresh` with no name, a calculation may take a record that another stops writing, even if that one now needs to read it. That counts as removed for the one, and as a write for the other. If both end up writing it, the refresh fails, and the error names the one that didn't own it.
- If calculations feed each other and never settle, `refresh` with no name fails, names them and changes nothing, since storing them would leave one stale and break rule 8. It can't tell "never" from "very late", so it gives up after a round for each kept calculation and 1,000 more. `refresh NAME` still works on each.
- If several calculations have faults of their own, the error names any that don't settle, and otherwise the first in the order of `check`. Among those that read each other, it prefers one whose failing step owes nothing to the others, and then one that lacks a record which none of them could write.
- A calculation whose file is damaged or can't be read `fails` in `check`. It still owns its records, and can be forgotten or replaced.
- A transaction keeps the script as it was at `begin`. Editing the file later has no effect on it.
- A transaction that an earlier build began can be committed or kept by a later one.
- A transaction's or a calculation's file says neither whose it is nor which version of the language ran it. So one that's copied over another runs the wrong script, and a build that changes what a script means has to add a version.
- If the script fails at `begin`, no transaction is opened.
- A preview or a failed commit saves nothing, so the next one is again compared with the run at `begin`.
- A commit, a keep or a refresh holds the store's lock while it repairs, so other changes wait for it. `begin` only locks to save, `preview` and `check` only to read, and `get`, `list` and `status` never wait.
- If a crash or a disk error interrupts a commit or a keep, `status` says whether it was stored. An interrupted refresh can just be run again. The list of steps is printed once, and isn't kept.
- A damaged file is reported and never overwritten. A transaction whose file is damaged can still be aborted.
- The store's folder may be reached by a link, but a link inside it isn't followed.
- `init` refuses a folder that has anything in it.
- In a script or a file for `load`, any of Unicode's line breaks ends a line and its comment, including a lone carriage return.
- `list` sorts keys part by part, with numbers in order of value and then words.
- If a file for `load` has a key twice, the later line wins.
- Blocks and parentheses nest at most 999 deep, and each `else if` counts as a level. A script or a formula can be of any length.
- A loop has no limit, so an absurd bound runs until it's interrupted or memory runs out, and stores nothing. If it holds the lock, the correction of that bound waits too.
- A key part that's too large for 64 bits counts as a word, so it may have leading zeros, and `a/099999999999999999999` isn't `a/99999999999999999999`.
- In a script, `-` is an operator, so the smallest number has to be written `-9223372036854775807 - 1`.

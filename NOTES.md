# Notes

## Rules that must always hold
1. A commit writes exactly the whole numbers that a fresh run at that moment would write, so writes from a branch that is no longer taken never reach the store.
2. After a keep or a refresh, a calculation is current, and its records are exactly what a fresh run without them would write. After `refresh` with no name, that's true of all of them at once.
3. Nothing else changes a record while a calculation owns it.
4. A step whose inputs are unchanged is never recalculated, by a commit, a keep or a refresh. Where calculations feed one way, whatever their names, `refresh` works out no step twice, and none whose inputs end up unchanged.
5. The list of steps tells the truth: each step is in it once, under what really happened to it.
6. A change is stored whole or not at all, and only once, whatever crashes. For a keep or a refresh that covers its writes, removals and steps, and for `refresh` with no name, all the calculations.
7. A correction that was acknowledged is never lost, even if it's made during a commit, a keep or a refresh. A command changes no store but the one that it read.
8. A stitch count is never silently wrong: rounding lands on a whole repeat, and a number that's too large or a file that's damaged is an error.
9. A failed `refresh` never blames a calculation that only reads one that can't be refreshed.

## Other rules

### Transactions
- If a fresh run would fail, as on a missing record or a division by zero, `begin` opens no transaction, and a commit leaves its transaction open. The next commit is again compared with the run at `begin`.
- A commit, a keep or a refresh overwrites a record that nobody owns without a warning, even one that the tester has just corrected.
- Only a keep or a refresh counts a calculation's own records as missing. `begin` and a plain commit read them as they are, even if they're stale, and even under that calculation's name.
- A record is an input if the step names it, even if it doesn't need its number. So `exists [a]` is rerun when `a` goes from 5 to 6, and so is `0 and [a]`. Both also count as reading `a` before it's written, which a kept calculation mustn't do.

### Kept calculations
- `check` judges each calculation alone, on today's records. So one is current if it only reads a stale one, or would only take over a record that already has its number. `refresh` with no name can succeed where `check` says `fails`, and fail where it doesn't.
- A read is of a calculation's own record, and so doesn't count towards feeding, if no other script could write its key, or if every way to it has written that key. For that the key has to be spelled the same, with no variable in braces but the counter of a loop around both. Otherwise each pair of braces stands for any number, even if two hold the same variable.
- Calculations that could feed each other take their turns in the order of `check`, each one again if a record that it read has changed. Only its last turn counts, so nothing that an earlier one wrote or took over is stored. In every turn, and in its printed line, "unchanged" means since its last keep or refresh.
- In `refresh` with no name, a calculation may take a record that another stops writing, even if that one now needs to read it. That counts as removed for the one, and as a write for the other. If both end up writing it, the refresh fails, and the error names the one that didn't own it.
- A calculation isn't worked out at all if one that could feed it, and that it can't feed, has failed.
- If several calculations are found to have faults of their own, the error names any that don't settle, and otherwise just one:
  - Among those that read each other, it prefers one whose failing step owes nothing to the others, and then one that lacks a record which none of them could write.
  - After that it goes by the order of `check`, except that one which starts writing another's record may be ranked in that owner's place. So if `a` starts writing a record of `c`'s and `b` divides by zero, it names `b`.

### The store
- A commit, a keep or a refresh holds the store's lock while it repairs. `begin` only locks to save, `preview` and `check` only to read, and `get`, `list` and `status` never wait.
- A damaged file is reported and never overwritten. A transaction whose file is damaged can still be aborted. A calculation whose file is damaged or can't be read `fails` in `check`, still owns its records, and can be forgotten or replaced.
- A transaction's or a calculation's file says neither whose it is nor which version of the language ran it. So one that's copied over another runs the wrong script, and a build that changes what a script means has to add a version.
- The list of steps is printed once, and isn't kept.
- The store's folder may be reached by a link, but a link inside it isn't followed.
- `init` refuses a folder that has anything in it.

### Scripts and records
- In a script or a file for `load`, any of Unicode's line breaks ends a line and its comment, including a lone carriage return.
- If a file for `load` has a key twice, the later line wins.
- `list` sorts keys part by part, with numbers in order of value and then words.
- A key part that's too large for 64 bits counts as a word, so it may have leading zeros, and `a/099999999999999999999` isn't `a/99999999999999999999`.
- In a script, `-` is an operator, so the smallest number has to be written `-9223372036854775807 - 1`.

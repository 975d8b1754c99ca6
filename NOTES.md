# Notes

## Open questions about the spec
- **Is a step that runs for the first time at commit "rerun"?** The spec names three kinds of step. One in a branch that is taken only now has nothing to rerun, so it's listed as a fourth kind, `new`.
- **What if a fresh run at commit time would fail,** as on a missing record or a division by zero? The commit fails too and stores nothing. The transaction stays open, so it can be committed once the record is corrected.
- **What if the tester changes a record that the transaction writes but never reads?** The commit overwrites it, as a fresh run would.
- **Does a new size table replace all of an old one?** No. A commit only touches the records that it writes, so a row from an earlier commit stays. A script that's committed more than once should write each row in both branches, as the demo does, and the rows of a size that's gone need `remove`.
- **Is a record an input if the step names it but doesn't need its number?** Yes, so `exists [a]` is rerun when `a` goes from 5 to 6, and so is `0 and [a]`. The writes are the same either way. Counting only what was needed would rerun fewer steps, and change what a transaction saves.
- **Should a commit have a limit on its work?** It has none. If a mistyped bound makes a loop absurdly long, the commit holds the lock until someone interrupts it, and the correction of that bound waits too. A limit would end that, but would also refuse a real table above it.
- **Should a transaction's file say whose it is, and which version of the language ran it?** It says neither. If someone copies one such file over another, the commit runs the wrong script. If a later build changes what a script means, it reuses the old numbers, so that change has to add a version. Adding either now would stop earlier builds from reading new transactions.
- **May a key part that's too large for 64 bits have leading zeros?** Yes, it counts as a word, so `a/099999999999999999999` isn't `a/99999999999999999999`. No variable can spell either. Refusing it would strand any record or open transaction that has one.

## Rules that must always hold
1. A commit writes exactly the whole numbers that a fresh run at that moment would write.
2. A step whose inputs are unchanged is never recalculated.
3. Writes from a branch that is no longer taken never reach the store.
4. The size table is stored whole or not at all, and only once, whatever crashes.
5. A correction that was acknowledged is never lost, even if it's made during a commit.
6. The list of steps tells the truth: each step is in it once, under what really happened to it.
7. A stitch count is never silently wrong: rounding lands on a whole repeat, and a number that's too large or a file that's damaged is an error.

## Other rules
- A transaction keeps the script as it was at `begin`. Editing the file later has no effect on it.
- A transaction that an earlier build began can be committed by a later one.
- If the script fails at `begin`, no transaction is opened.
- A preview or a failed commit saves nothing, so the next one is again compared with the run at `begin`.
- A commit holds the store's lock while it repairs, so other changes wait for it. `begin` only locks to save, and `get`, `list` and `status` never wait.
- If a crash or a disk error interrupts a commit, `status` says whether it was stored. The list of steps is printed once, and isn't kept.
- A damaged file is reported and never overwritten. A transaction whose file is damaged can still be aborted.
- `init` refuses a folder that has anything in it.
- In a script or a file for `load`, any of Unicode's line breaks ends a line and its comment, including a lone carriage return.
- `list` sorts keys part by part, with numbers in order of value and then words.
- If a file for `load` has a key twice, the later line wins.
- Blocks and parentheses nest at most 999 deep, and each `else if` counts as a level. A script or a formula can be of any length.
- A loop has no limit, so an absurd bound runs until it's interrupted or memory runs out, and stores nothing.
- In a script, `-` is an operator, so the smallest number has to be written `-9223372036854775807 - 1`.

# Notes

## Open questions about the spec
- **Is a step that runs for the first time at commit "rerun"?** The spec names three kinds of step. One in a branch that is taken only now has nothing to rerun, so it's listed as a fourth kind, `new`.
- **What if a fresh run at commit time would fail,** as on a missing record or a division by zero? The commit fails too and stores nothing. The transaction stays open, so it can be committed once the record is corrected.
- **What if the tester changes a record that the transaction writes but never reads?** The commit overwrites it, as a fresh run would.

## Rules that must always hold
1. A commit writes exactly the whole numbers that a fresh run at that moment would write.
2. A step whose inputs are unchanged is never recalculated.
3. Writes from a branch that is no longer taken never reach the store.
4. The size table is stored whole or not at all, and only once, whatever crashes.
5. A correction that was acknowledged is never lost, even if it's made during a commit.
6. The list of steps tells the truth: each step is in it once, under what really happened to it.
7. A stitch count is never silently wrong: rounding lands on a whole repeat, and a number that's too large or a file that's damaged is an error.

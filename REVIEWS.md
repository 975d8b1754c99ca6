# Reviews

## Review of 2944027
All of this was seen in the built program. Each command follows `restitch shop`, and each case
starts with `init`. "Keep NAME" means `begin` with that script, and then `keep`.

### Bugs, worst first

**1. A refresh overwrites a store that's put in its place, and a correction is lost.** It takes a
backup being restored while the refresh runs, so it's rare, but nothing warns of it.
- `set m 1`, `set only_in_backup 7`, `cp -r shop backup` and `remove only_in_backup`.
- Keep `big`: `for i in 1 to 1500000 { x = [m] + i } [a] = [m]`
- Start `refresh`, or `refresh big`. Half a second in, run `mv shop shop.old; mv backup shop`, and
  then `set fix 5`, which exits 0.

Right: `shop` has `fix = 5` (rule 5 in NOTES.md) and `only_in_backup = 7`, since a refresh removes
only its own records. The refresh may fail, or finish in the folder that it began in.

Seen: the refresh exits 0, and `list` prints just `a = 1` and `m = 1`. Neither folder has the
correction or the backup's record.

**2. `refresh` is refused if a calculation hands a record over, and then reads it.**
- `set top_down 0`
- Keep `body`: `if [top_down] { [hem] = [chest] + 8 } else { [chest] = 200 }`
- Keep `yoke`: `if [top_down] { [chest] = 208 }`
- `set top_down 1` and `refresh`.

Right: exit 0, with `chest = 208` and `hem = 216`. NOTES.md says that a calculation "may take a
record that another stops writing", and that each sees "the others' new records, whatever their
names". These two only feed one way, and wrapping the read in `if exists [chest]` gives that answer.

Seen: exit 1, with `can't refresh body: line 1: [hem] = [chest] + 8: [chest] is missing`. With the
names swapped, it says that `chest` is owned. Refreshing either by name fails too. It took
forgetting `body` and keeping it again to bring the table up to date.

**3. `refresh` runs away on a typo that has already been corrected, depending on the names.**
- `set length 600`
- Keep `rows`: `[rows] = [length] * 3 / 10`
- Keep `chart`: `for row in 1 to [rows] { [chart/{row}] = row % 4 }`
- `set length 600620640` and `refresh rows`. Then `set length 600` and `refresh`.

Right: it ends at once with 180 rows, since each sees the others' new records, whatever their names.
NOTES.md lets an absurd bound run, but this one was corrected before the command began.

Seen: it was still running when it was stopped at 15 seconds and 6.7 GB, and a `set` waits for it.
With `rows` kept under the name `arm`, or refreshed by name first, it takes under 10 ms.

### For the owner to decide
These may be as intended, and NOTES.md names most of them, but each could hurt a user.
- **A corrected typo can live on in two calculations that feed each other.** With `m` at 9600, keep
  `if exists [b] { [a] = max([m], [b]) } else { [a] = [m] }` and `[b] = [a]`. After `set m 960` and
  `refresh`, both records are still 9600 and both calculations are `current`. So an old row can
  feed the new table by way of another calculation.
- **Two that feed each other can't gain a size,** even if no record depends on itself. If the body
  writes `armhole/{s}` and then reads `cap/{s}`, which the sleeve makes from it, raising `sizes`
  makes `refresh` fail with `[cap/3] is missing`.
- **A pair that settles late is said not to settle.** From 1, `[a] = min([b] + 1, [top])` and
  `[b] = [a]` are refreshed if `top` is 1002, and refused if it's 1003.
- **`refresh` overwrites a tester's record without naming it.** After `set dart 10`, a branch that
  now writes `[dart] = 14` takes it over, and the line only says `1 write`.
- **The error can point away from the cause.** If `cuff` reads `sleeve`, which lacks a measurement,
  it says `can't refresh cuff: … [sleeve/2] is missing`, and never names the measurement.
- **`check` doesn't foretell `refresh`.** It calls the reader of a stale calculation `current`. It
  also calls two `current` that would both take over one record, and then `refresh` fails.
- **A calculation's file from another store is accepted.** With a hat's file copied over the body's,
  `refresh` exits 0, removes the body's records and writes the hat's.
- **A runaway loop keeps the tester waiting,** and `check` runs away on it too.
- **A file for `load` that's cut short in a number is accepted,** so `bust = 960` stores 96.

### What else was tried, with nothing found
- About 8,600 random stores against a separate model: commits, keeps, checks and both refreshes,
  with their totals. 52,000 refreshes of them all succeeded, and each left all current. Another
  29,000 were refused and changed no record. 29 of those had an answer, and the ones read were bug 2.
- 400 kills at random times in a refresh of three calculations, and 400 corrections from four
  testers beside two refreshers and a `check`. Power cuts weren't tried.
- A catalog and a calculation's file cut at each byte, changed at each byte, doubled and swapped.
  A missing file, links, a store inside a store, `list` piped into `load`, and a full output.
- Odd names, keys, numbers and script text, the ends of 64 bits, and nesting of 999 and 1,000.
- Chains of 1,000 calculations, and of 20 with 10,000 rows each, named in either order. The slowest
  refresh took 1.3 seconds.

# Reviews
Each is as it was written. All six of their bugs have since been fixed, and an error no longer blames
a reader. The other questions for the owner are still open.

## Review of 2944027
All of this was seen in the built program. Each command follows `restitch shop`, and each case
starts with `init`. "Keep NAME" means `begin` with that script, and then `keep`.

### Bugs, worst first

**1. A refresh overwrites a store that's put in its place, and a correction is lost.** It takes a
backup being restored while the refresh runs, so it's rare, but nothing warns of it.
- `set m 1`, `set only_in_backup 7`, `cp -r shop backup` and `remove only_in_backup`.
- Keep `big`: `for i in 1 to 1500000 { x = [m] + i } [a] = [m]`
- Start `refresh`, or `refresh big`. Half a second in, run `mv shop shop.old; mv backup shop`, and
  then `set fix 5`, which exits 0.

Right: `shop` has `fix = 5` (rule 5 in NOTES.md) and `only_in_backup = 7`, since a refresh removes
only its own records. The refresh may fail, or finish in the folder that it began in.

Seen: the refresh exits 0, and `list` prints just `a = 1` and `m = 1`. Neither folder has the
correction or the backup's record.

**2. `refresh` is refused if a calculation hands a record over, and then reads it.**
- `set top_down 0`
- Keep `body`: `if [top_down] { [hem] = [chest] + 8 } else { [chest] = 200 }`
- Keep `yoke`: `if [top_down] { [chest] = 208 }`
- `set top_down 1` and `refresh`.

Right: exit 0, with `chest = 208` and `hem = 216`. NOTES.md says that a calculation "may take a
record that another stops writing", and that each sees "the others' new records, whatever their
names". These two only feed one way, and wrapping the read in `if exists [chest]` gives that answer.

Seen: exit 1, with `can't refresh body: line 1: [hem] = [chest] + 8: [chest] is missing`. With the
names swapped, it says that `chest` is owned. Refreshing either by name fails too. It took
forgetting `body` and keeping it again to bring the table up to date.

**3. `refresh` runs away on a typo that has already been corrected, depending on the names.**
- `set length 600`
- Keep `rows`: `[rows] = [length] * 3 / 10`
- Keep `chart`: `for row in 1 to [rows] { [chart/{row}] = row % 4 }`
- `set length 600620640` and `refresh rows`. Then `set length 600` and `refresh`.

Right: it ends at once with 180 rows, since each sees the others' new records, whatever their names.
NOTES.md lets an absurd bound run, but this one was corrected before the command began.

Seen: it was still running when it was stopped at 15 seconds and 6.7 GB, and a `set` waits for it.
With `rows` kept under the name `arm`, or refreshed by name first, it takes under 10 ms.

### For the owner to decide
These may be as intended, and NOTES.md names most of them, but each could hurt a user.
- **A corrected typo can live on in two calculations that feed each other.** With `m` at 9600, keep
  `if exists [b] { [a] = max([m], [b]) } else { [a] = [m] }` and `[b] = [a]`. After `set m 960` and
  `refresh`, both records are still 9600 and both calculations are `current`. So an old row can
  feed the new table by way of another calculation.
- **Two that feed each other can't gain a size,** even if no record depends on itself. If the body
  writes `armhole/{s}` and then reads `cap/{s}`, which the sleeve makes from it, raising `sizes`
  makes `refresh` fail with `[cap/3] is missing`.
- **A pair that settles late is said not to settle.** From 1, `[a] = min([b] + 1, [top])` and
  `[b] = [a]` are refreshed if `top` is 1002, and refused if it's 1003.
- **`refresh` overwrites a tester's record without naming it.** After `set dart 10`, a branch that
  now writes `[dart] = 14` takes it over, and the line only says `1 write`.
- **The error can point away from the cause.** If `cuff` reads `sleeve`, which lacks a measurement,
  it says `can't refresh cuff: … [sleeve/2] is missing`, and never names the measurement.
- **`check` doesn't foretell `refresh`.** It calls the reader of a stale calculation `current`. It
  also calls two `current` that would both take over one record, and then `refresh` fails.
- **A calculation's file from another store is accepted.** With a hat's file copied over the body's,
  `refresh` exits 0, removes the body's records and writes the hat's.
- **A runaway loop keeps the tester waiting,** and `check` runs away on it too.
- **A file for `load` that's cut short in a number is accepted,** so `bust = 960` stores 96.

### What else was tried, with nothing found
- About 8,600 random stores against a separate model: commits, keeps, checks and both refreshes,
  with their totals. 52,000 refreshes of them all succeeded, and each left all current. Another
  29,000 were refused and changed no record. 29 of those had an answer, and the ones read were bug 2.
- 400 kills at random times in a refresh of three calculations, and 400 corrections from four
  testers beside two refreshers and a `check`. Power cuts weren't tried.
- A catalog and a calculation's file cut at each byte, changed at each byte, doubled and swapped.
  A missing file, links, a store inside a store, `list` piped into `load`, and a full output.
- Odd names, keys, numbers and script text, the ends of 64 bits, and nesting of 999 and 1,000.
- Chains of 1,000 calculations, and of 20 with 10,000 rows each, named in either order. The slowest
  refresh took 1.3 seconds.

## Review of 383e0ef
The code is the same as above, so those three bugs are still open. This review looked elsewhere, and
its cases are written the same way. None of its bugs stores a wrong number or loses data.

### Bugs, worst first

**1. `refresh` recalculates steps whose inputs end up unchanged, and counts them as reused.**
- `set bust 960`
- Keep `width`: `[width] = [bust] + 50`
- Keep `chart`: `ease = [width] - [bust]  for row in 1 to 1000 { [chart/{row}] = ease }`
- `set bust 1000` and `refresh`.

Right: two steps are worked out. `ease` is 50 before and after, so no row's input has changed, and
SPEC.md says that such a step "is never recalculated". NOTES.md lets a step be worked out in several
rounds, but its rule 6 has each one listed "under what really happened to it". README.md only warns
of "a changed step".

Seen: a debugger counts 1,003 calls of `script.evaluate`, or 2,003 with 2,000 rows. Yet the line
says `refreshed chart: 1002 reused, 1 rerun`. With `width` kept under the name `arm`, there are 2.

**2. `refresh` takes minutes on a chain that shares a measurement, depending on the names.**
- `set g 1`
- Keep `c199`: `for r in 1 to 10000 { [199/{r}] = [g] }`
- Keep `c198`: `for r in 1 to 10000 { [198/{r}] = [199/{r}] + [g] }`, and so on down to `c100`.
- `set g 2` and `refresh`.

Right: a few seconds. It's a million steps that feed one way, and README.md gives 13 seconds for six
million. With the names in the opposite order, it takes 3.2.

Seen: 166 seconds, and corrections have to wait for a refresh. A chain of 20 took 5 seconds in place
of 0.5, and a chain of 1,000 with 10 rows each took 12 in place of 0.4.

**3. A store whose path ends in `/.` can be read, but not changed.** This one is minor.
- `restitch shop/. set b 1`

Right: exit 0, as with `shop`, `shop/./`, or `.` from inside it.

Seen: exit 1, with `"(an invalid path, such as one with a name that's empty, . or .., or contains a
slash)": the path or the operation is invalid`. `init`, `begin`, `keep`, `check` and `refresh` say
the same, while `get`, `list` and `status` work.

### For the owner to decide
These may be as intended, but each could hurt a user.
- **Corrections that wait for a refresh are stored in any order.** During a refresh of a second or
  so, start `set bust 9600`, and half a second later `set bust 960` in another terminal. Neither
  complains, and in 11 of 20 tries the store ended with the typo. Beside three loops of `refresh`, a
  `set` also waited all 20 seconds that they ran.
- **Giving up on a pair that never settles can take eight minutes.** With `b` at 1 and `ease` at 0,
  keep `a`: `[a] = [b] + [ease]`, `b`: `[b] = [a]` and `chart`:
  `for i in 1 to 500000 { [chart/{i}] = [a] + i }`. After `set ease 1`, `refresh` fails in 484
  seconds. It says that `a, b, chart` feed each other, though `chart` feeds nothing.
- **A dart can outlive its branch.** Commit `if [bust] > 1000 { [dart] = 14 }` at 1100 and again at
  900, and `dart = 14` stays. It also stays after `forget` and a new keep at 900, which is the way
  round the first review's bug 2, and `check` then says `current`.
- **`keep` under a name that's in use replaces that calculation without asking,** even with an
  unrelated script. Its rows are removed, and so is the store's copy of its script.
- **A script that was edited isn't noticed.** `check` says `current`, and `refresh` runs the old one.
- **A commit reads a stale calculation's rows without a word.** `check` also exits 0 when one is
  `stale` or `fails`, so `check && …` guards nothing.
- **A commit overwrites a correction that was made since `begin`.** Begin `[k] = 14`, `set k 10` and
  commit. It prints `write   k = 14`, and nothing about the 10.
- **Restoring only `catalog` from before a refresh loses the kept scripts.** The next `set` exits 0
  and removes their files, and `refresh` fails with `no such file or folder`.
- **Exit 1 doesn't always mean that nothing changed.** If the last sync of the folder fails, `refresh`
  prints no lines and exits 1, though they're all refreshed. The other changes do the same, and the
  error doesn't say so.

### What else was tried, with nothing found
- 1,505 faults in 14 commands, one at a time: a kill or an I/O error at each open, read, write, sync,
  rename, removal and lock, and a full disk. Each left the store wholly as before or as after, and
  a later refresh cleared any unfinished file. Power cuts still weren't tried.
- Stores and open transactions from four earlier builds, committed, kept and refreshed by this one.
  The output matched a new store's. The three builds from before `keep` then refused the store.
- Folder names with spaces, line breaks and invalid bytes, a hard-linked copy, and `transactions`
  as a link, which is refused. Scripts from pipes, and Latin-1 and UTF-16 files, which `load` refuses.
- `refresh` with an empty name, two names, `none` and `help`.
- 999 loops around 998 parentheses, and 2,000 separate calculations of 500 rows, which were
  refreshed in 17 seconds.

# Reviews

## 2027-01-07, at 7e310b0
Two bugs. Each needs one block of the file to go back to its earlier bytes, as when a disk loses
writes. I found none on a disk that keeps what it's given.

Both examples use `turf` for the built program, and start from a new log of 342 treatments:

    for g in $(seq 18); do printf "green-$g\t2027-03-%s\tspray\n" $(seq 10 28); done |
      turf course import -

### Bug 1: a stale first block passes for a shorter log, and recovery makes the loss final
    cp course/records.skip old
    for d in 1 2 3 4 5; do turf course add green-1 2027-04-0$d mow; done
    dd if=old of=course/records.skip bs=4096 count=1 conv=notrunc
    turf course scan
    turf course salvage
    turf course recover

**Right answer:** `scan` and `recover` report damage, exit with 3 and change nothing, and `salvage`
prints all 347 treatments. Rules 6 and 8 in NOTES.md say so, and README.md says that those commands
are "sure to notice" a lost write. No crash happened, so rule 6's exception doesn't apply. Nor could
a crash leave this file, which still has all five mowings, unharmed.

**What it did:** `scan` and `salvage` each printed 342 treatments, without the mowings, and exited
with 0. `recover` printed `recovered 342 treatments`, exited with 0, and erased the mowings from the
file. In its place an ordinary `add`, an `import` or a `rename` erased them too, with no warning.
One 512-byte sector does the same in a log of 18 treatments.

### Bug 2: `find` gives a removed treatment in a log that passes the whole check
    turf course add green-2 2027-03-10 water
    cp course/records.skip old
    turf course remove green-2 2027-03-11 spray
    turf course remove green-2 2027-03-12 spray
    dd if=old of=course/records.skip bs=4096 skip=3 seek=3 count=1 conv=notrunc
    turf course scan
    turf course find green-2 2027-03-12 spray
    turf course scan green-2 --from 2027-03-12 --to 2027-03-13
    turf course add green-2 2027-03-12 mow
    turf course scan

**Right answer:** the bottom chain is whole and right here, and has neither spraying. So `find`
exits with 1, the plot's `scan` gives just the 13th, and the mowing joins the log. Reporting damage
would do too. SPEC.md says that a stale upper link can't expose a deleted record, and that searches
always agree with a plain walk, as does rule 4. Rule 6 lets a search overlook a stale link, but then
a `scan` of all plots has to notice it.

**What it did:** the first `scan` gave the right 341 treatments and exited with 0. Yet `find` and
the plot's `scan` printed the removed spraying of the 12th, and exited with 0. The `add` said
`added`, but `scan green-2` didn't show the mowing. From then on `scan` and `recover` exited with 3,
and `salvage` gave both removed sprayings. Of 306 such pairs of removals across this log, each with
its own block put back, 47 passed the `scan` and misled `find`.

### For the owner to decide
These are as documented, but could hurt.
- **Joined sheets hide a treatment.** If two sheets each start with a byte-order mark, as a
  spreadsheet's often do, `cat a.txt b.txt | turf course import -` succeeds. But the second one's
  first treatment goes to a plot that starts with the invisible mark. It prints like `green-1`, and
  `scan green-1` misses it. A plot that ends in a no-break space is accepted too. Should both be
  refused?
- **After a lost write, a lookup can say that a logged treatment isn't there.** `scan PLOT` printed
  nothing and exited with 0, and `remove` said that there was no such treatment. Only a `scan` of
  all plots showed the damage. You accepted this limit earlier.
- **One inserted byte can put everything out of `salvage`'s reach.** With a CR added to the file's
  first line, as a copy in text mode would, it gave none of 342 treatments. It did report damage.
  You accepted this limit earlier.

### What else I tried
- 4,800 random adds, removes and renames against a model, with plots that are prefixes of each
  other. Then 4,800 cases of damage: flipped bits, zeros, garbage, a cut end and stale sectors.
  Only stale sectors gave a wrong answer without a warning.
- Edge dates, words that look like options, odd text, odd folder names, and a first-format log.
- Linked folders, files and sheets, a log inside another, closed streams, and `scan` piped into
  `import` and `apply`. A `records.skip` that links out of its folder is refused with 3. So is a
  folder spelled `course/.`, though `.` and `course/` work.
- Kills and four kinds of error at the syncs of `add`, `remove`, `import`, `rename` and `recover`,
  and signals while a sheet arrives. Exit codes 3 and 4 kept their promises.
- Two writers and a reader beside renames that were killed at random, and a lock held for 40 s.
- A million lines that were new, skipped or malformed, and half a million clashes, each in under
  3 s. A log of 2.2 GB, on which `salvage` was slowest, at 20 s.

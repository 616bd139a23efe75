# Reviews
Bugs 1 to 5 have since been fixed, within the limits that README.md gives.

## 2027-01-07, at 7e310b0
Two bugs. Each needs one block of the file to go back to its earlier bytes, as when a disk loses
writes. I found none on a disk that keeps what it's given.

Both examples use `turf` for the built program, and start from a new log of 342 treatments:

    for g in $(seq 18); do printf "green-$g\t2027-03-%s\tspray\n" $(seq 10 28); done |
      turf course import -

### Bug 1: a stale first block passes for a shorter log, and recovery makes the loss final
    cp course/records.skip old
    for d in 1 2 3 4 5; do turf course add green-1 2027-04-0$d mow; done
    dd if=old of=course/records.skip bs=4096 count=1 conv=notrunc
    turf course scan
    turf course salvage
    turf course recover

**Right answer:** `scan` and `recover` report damage, exit with 3 and change nothing, and `salvage`
prints all 347 treatments. Rules 6 and 8 in NOTES.md say so, and README.md says that those commands
are "sure to notice" a lost write. No crash happened, so rule 6's exception doesn't apply. Nor could
a crash leave this file, which still has all five mowings, unharmed.

**What it did:** `scan` and `salvage` each printed 342 treatments, without the mowings, and exited
with 0. `recover` printed `recovered 342 treatments`, exited with 0, and erased the mowings from the
file. In its place an ordinary `add`, an `import` or a `rename` erased them too, with no warning.
One 512-byte sector does the same in a log of 18 treatments.

### Bug 2: `find` gives a removed treatment in a log that passes the whole check
    turf course add green-2 2027-03-10 water
    cp course/records.skip old
    turf course remove green-2 2027-03-11 spray
    turf course remove green-2 2027-03-12 spray
    dd if=old of=course/records.skip bs=4096 skip=3 seek=3 count=1 conv=notrunc
    turf course scan
    turf course find green-2 2027-03-12 spray
    turf course scan green-2 --from 2027-03-12 --to 2027-03-13
    turf course add green-2 2027-03-12 mow
    turf course scan

**Right answer:** the bottom chain is whole and right here, and has neither spraying. So `find`
exits with 1, the plot's `scan` gives just the 13th, and the mowing joins the log. Reporting damage
would do too. SPEC.md says that a stale upper link can't expose a deleted record, and that searches
always agree with a plain walk, as does rule 4. Rule 6 lets a search overlook a stale link, but then
a `scan` of all plots has to notice it.

**What it did:** the first `scan` gave the right 341 treatments and exited with 0. Yet `find` and
the plot's `scan` printed the removed spraying of the 12th, and exited with 0. The `add` said
`added`, but `scan green-2` didn't show the mowing. From then on `scan` and `recover` exited with 3,
and `salvage` gave both removed sprayings. Of 306 such pairs of removals across this log, each with
its own block put back, 47 passed the `scan` and misled `find`.

### For the owner to decide
These are as documented, but could hurt.
- **Joined sheets hide a treatment.** If two sheets each start with a byte-order mark, as a
  spreadsheet's often do, `cat a.txt b.txt | turf course import -` succeeds. But the second one's
  first treatment goes to a plot that starts with the invisible mark. It prints like `green-1`, and
  `scan green-1` misses it. A plot that ends in a no-break space is accepted too. Should both be
  refused?
- **After a lost write, a lookup can say that a logged treatment isn't there.** `scan PLOT` printed
  nothing and exited with 0, and `remove` said that there was no such treatment. Only a `scan` of
  all plots showed the damage. You accepted this limit earlier.
- **One inserted byte can put everything out of `salvage`'s reach.** With a CR added to the file's
  first line, as a copy in text mode would, it gave none of 342 treatments. It did report damage.
  You accepted this limit earlier.

### What else I tried
- 4,800 random adds, removes and renames against a model, with plots that are prefixes of each
  other. Then 4,800 cases of damage: flipped bits, zeros, garbage, a cut end and stale sectors.
  Only stale sectors gave a wrong answer without a warning.
- Edge dates, words that look like options, odd text, odd folder names, and a first-format log.
- Linked folders, files and sheets, a log inside another, closed streams, and `scan` piped into
  `import` and `apply`. A `records.skip` that links out of its folder is refused with 3. So is a
  folder spelled `course/.`, though `.` and `course/` work.
- Kills and four kinds of error at the syncs of `add`, `remove`, `import`, `rename` and `recover`,
  and signals while a sheet arrives. Exit codes 3 and 4 kept their promises.
- Two writers and a reader beside renames that were killed at random, and a lock held for 40 s.
- A million lines that were new, skipped or malformed, and half a million clashes, each in under
  3 s. A log of 2.2 GB, on which `salvage` was slowest, at 20 s.

## 2027-01-07, at 024564b
A second review of the same code, which looked where the first didn't. Three more bugs, none of
which needs a disk that loses synced writes. Bugs 1 and 2 are still open.

### Bug 3: if the folder's name moves to another log during a command, that log is overwritten
Here `course` is a link to the season's log, and is pointed at the next season during a rename.

    seq 1000000 | sed 's/.*/green-1\t2026-03-10\tspray &/' | turf 2026 import -
    turf 2027 add tee-1 2027-01-05 seed
    ln -s 2026 course
    turf course rename green-1 green-19 &
    sleep 0.3; ln -sfn 2027 course; wait
    turf 2027 scan tee-1
    turf 2026 scan green-19

**Right answer:** the rename acts on one of the two logs, or fails and changes neither. Either way
2027 keeps its seeding, by rules 1 and 13. README.md's proofs assume that nothing else changes the
file, and here nothing but turf wrote to either.

**What it did:** it printed `renamed 1,000,000 treatments` and exited with 0, but 2026 wasn't
renamed. Instead all of 2027 was replaced by a renamed copy of 2026. The seeding was gone, even from
`salvage`, and no command reported anything.

It needs no link. `mv course old; mv new course`, as when a backup is put in place, did the same to
the new log during `rename`, `recover`, `import`, `apply`, and an `add` or `remove` that had to
recover first. It also erased an `add` that was reported as done after the move. The large log only
makes the moment easy to hit.

### Bug 4: commands that reach one file through two folders don't take turns
    turf course/2027 add green-1 2027-03-01 spray
    ln -s 2027/records.skip course/records.skip
    for f in course course/2027; do
      for i in $(seq 200); do turf $f add $f 2027-03-01 mow-$i; done &
    done; wait
    turf course scan

**Right answer:** 400 adds succeed and `scan` prints 401 treatments, by rules 1 and 7. Refusing the
link would do too, as turf does with one that leads out of its folder. But it accepts this one, and
either name works when it's used alone.

**What it did:** in each of six runs the log ended up damaged, so that `scan` exited with 3. From 1
to 9 treatments that were reported as added were gone, even from `salvage`.

### Bug 5: a kill and then a power cut can leave a log that recovery refuses
One `add` is killed just before its last sync, and the power fails just before the next one's first
sync of the file. The `dd` stands for that power cut. It only undoes bytes that were never synced.

    turf course add green-1 2027-03-01 spray
    cp course/records.skip old
    strace -e inject=fsync:signal=KILL:when=6 turf course add green-2 2027-03-01 spray
    strace -e inject=fsync:signal=KILL:when=3 turf course add green-3 2027-03-01 spray
    dd if=old of=course/records.skip bs=16 skip=2 seek=2 count=1 conv=notrunc
    turf course recover

**Right answer:** `recovered 2 treatments`. The bottom chain is whole, and SPEC.md and rule 5 say
that recovery trusts it. These are just two crashes as NOTES.md defines them, and README.md says to
"just carry on" after one.

**What it did:** `recover`, `scan`, `add` and `remove` all said that the file is damaged, and exited
with 3. Only a new log from `salvage` gets past that, and it also has green-3, which was never on
the chain. Nothing that was reported as done was lost.

The tests' own `FakeDisk` gets there with no bytes changed by hand, and also if the first `add`
fails on its last write instead of being killed. On a real disk it should be rare, since the power
cut has to keep a later write to a sector and lose an earlier one.

### For the owner to decide
- **One unreadable block stops all of `salvage`.** With a read error near the end of a log of 342
  treatments, it printed none and exited with 3. Its ticket allows that for a failing disk, but a
  bad sector is a likely way for an old log to be damaged. Should it read around one, or should
  README.md say to copy what's readable first?

### What else I tried
None of these gave a wrong answer.
- Seven kinds of error, and SIGINT, SIGTERM and SIGKILL, at each file call of every command: 8,970
  runs, on whole, crashed, damaged and missing logs. Each exit code kept its promise.
- A bit flipped in each byte, and a cut at each byte, of a first-format log and of 12 logs whose
  `add` or `remove` was killed partway: 31,214 cases, through `scan`, `salvage` and `recover`.
- Folders and files that can't be read or written, and a parent that can't be listed.
- Misplaced and repeated options, `help` as a plot, a folder name that isn't UTF-8, a sheet on
  standard input whose heading had already been read, and printing to a terminal.

# turf

A log of turf treatments for a golf course, kept in a crash-safe skip list in a file.

## Using it
    stet build -o tmp/turf

    tmp/turf course add green-7 2027-03-01 fertilize "iron, 2 kg"
    tmp/turf course add green-7 2027-03-15 spray
    tmp/turf course find green-7 2027-03-01 fertilize
    tmp/turf course scan green-7 --from 2027-03-01 --to 2027-03-31
    tmp/turf course remove green-7 2027-03-15 spray
    tmp/turf course import treatments.txt
    tmp/turf course apply corrections.txt --dry-run
    tmp/turf course rename nursery green-19
    tmp/turf course recover
    tmp/turf course salvage

`course` is the log's folder, which the first `add` or `import` makes. A treatment is a plot, a
date, a name and an optional note, and prints as one line with tabs between those. `scan` includes
both dates, and you can leave out either of them or the plot.

In a script, put `--` before the plot, as in `tmp/turf course add -- "$plot" "$date" "$name"`.
Otherwise a word such as `-h` is taken as an option, and help exits with 0 having done nothing.

After a crash, just carry on: the next `add` or `remove` recovers first. `recover` does that on
request, and so does every accepted sheet or rename. It also frees the space of removed treatments,
which nothing else reuses.

A log in the first file format still opens, and its first `add`, `remove`, `recover` or accepted
sheet or rename converts it, all or nothing. Older builds of turf can't read it after that.

| Exit code | Meaning |
|-|-|
| 0 | It's done, and any change is on the disk, even if `added` or the like couldn't be printed. |
| 1 | That treatment is already logged (`add`), or isn't logged (`find`, `remove`), or a sheet has a refused line, or a rename is refused. |
| 2 | The command line is wrong, or a sheet is unreadable or has a malformed line. |
| 3 | The log is missing or damaged, its file is linked or was swapped, or the disk failed. No treatment was added, removed or moved. Only `salvage` prints treatments with this code. |
| 4 | The disk failed partway, and the change may have been saved. It's safe to run it again. |
| 101, 141 | `find`, `scan` or `salvage` couldn't print all of its lines. 141 is for a closed pipe. |

A command that's killed, panics (101) or runs out of memory (102) is like any other crash: it leaves
all of its change or none.

With a million treatments (83 MB), `find` and a year's `scan` of one plot each took 1 to 2 ms. `add`
and `remove` took about 5 ms, on a disk with quick syncs. `recover` and a `scan` of all plots took
1.5 s and 240 MB. `salvage` took as long, and 370 MB if the log was damaged. A sheet of one line
took up to 40% longer than `recover`, and one of a million shuffled lines 2 to 3 s and up to 460 MB.
A rename took about a quarter longer than `recover` and as much memory, whether it moved one
treatment or all of them.

## Links and moves
- **The folder may be a link,** and may be repointed or moved at any time. A command keeps to the
  log that it opened.
- **`records.skip` itself can't be a symbolic link.** Every command refuses that with 3, so link the
  folder instead.
- **A file with a second hard link,** as `cp -al` makes, can be read but not changed. Remove the
  other name, or replace it with a real copy. Make backups with a plain `cp`.
- **To restore a backup, swap the whole folder.** If you move another file into `records.skip`'s
  place, a command that's about to replace it exits with 3. But it can't see a move in the last
  instant before its own rename.

## Sheets
`import` and `apply` read a sheet from a file, or from standard input for `-`, and carry out all of
it or none. `import` takes lines as `scan` prints them. To log a day's spraying:

    printf 'green-%s\t2027-04-02\tspray\tfungicide\n' $(seq 18) | tmp/turf course import -
    # added 18, skipped 0

A treatment that's already logged, or on an earlier line, is skipped if its note is the same, and
refused otherwise. `apply` takes `add` and a treatment, or `remove` and just a plot, date and name.
Its lines act in order, as those commands would. To correct a date:

    printf 'remove\tgreen-7\t2027-04-02\tspray\n' > fix.txt
    printf 'add\tgreen-7\t2027-04-03\tspray\tfungicide\n' >> fix.txt
    tmp/turf course apply fix.txt
    # added 1, removed 1

- A sheet is UTF-8, with tabs between fields, and no quoting or trimming. An empty note may go
  without its tab. Every line ends with LF or CRLF, even the last. Empty lines are ignored, and so
  is one byte-order mark at the very start.
- An unreadable sheet or a malformed line gives 2. Otherwise damage that a `scan` of all plots would
  report gives 3, and otherwise a refused line gives 1. Standard error names every malformed or
  refused line, as in `turf: line 4: no such treatment is logged`.
- `--dry-run` only reads. It gives the same answer, with `dry run: ` before the counts.
- After a crash or exit code 4, run the sheet again. If it had taken effect, `import` skips every
  line, and `apply` is refused or leaves the same treatments.
- A sheet rewrites the whole file, so even a small one needs the time and disk room of `recover`.

## Renaming a plot
`rename OLD NEW` moves all of plot OLD's treatments to plot NEW, or none of them. Each keeps its
date, name and note. To put right a plot that was mistyped as `Green-7`:

    tmp/turf course add Green-7 2027-03-08 mow
    tmp/turf course rename Green-7 green-7
    # renamed 1 treatment
    tmp/turf course scan green-7    # now shows the mowing, among the rest

- OLD is matched exactly, so that leaves `Green-70` alone. It isn't remembered, so a later `add` to
  OLD starts that plot afresh.
- If NEW already has treatments, the two histories become one. A treatment that both have, with the
  same date, name and note, is kept once, and counts as renamed.
- If both have a date and name with different notes, the rename is refused with 1, and standard
  error lists each such date and name. Remove the one that you don't want, and run it again.
- It's also refused with 1 if OLD has no treatments, or is the same as NEW. A missing log gives 3,
  and so does any damage that a `scan` of all plots would report.
- After a crash or exit code 4, run it again. If it had taken effect, it's refused because OLD has
  no treatments.
- A rename rewrites the whole file, so even a small one needs the time and disk room of `recover`.

## If the log is damaged
A command that meets damage says so, exits with 3 and changes nothing. A command needn't notice a
break that its search jumps past, so check the whole log with a `scan` of all plots.

**A lost write is harder to see.** It leaves a link that was once right. Only `recover`, a sheet, a
rename and a `scan` of all plots look for that. Other commands may miss the treatments that the link
skips. These are the limits:
- **One lost add can pass for a crash.** If the file's first block goes back to its earlier bytes,
  it takes the header with it. That's reported if two or more treatments are left off the chain, and
  then no command erases them. If just one is, as after a single `add`, a crash could have left the
  same. Nothing reports it, `salvage` leaves it out, and the next change or recovery erases it.
- **A removal can be undone unnoticed** if all of its writes are lost, including the header's.
- **A quick lookup can show a removed treatment.** If a removal's writes to one block are lost, an
  upper link can still lead to that treatment. `find` and a plot's `scan` can't tell, and may print
  it or miss its neighbors. A `scan` of all plots reports such a file with 3, so if that succeeds,
  every lookup agrees with it. Run `recover`, which keeps the chain's treatments and puts lookups
  right. An `add` or a `remove` that meets such a link recovers first, as long as only one block of
  4,096 bytes went back.
- A lost write needn't be noticed if a crash has cut off a change since the last recovery.
- In a log of the first format, a stale or misplaced link from before its conversion may go
  unnoticed.

**`salvage` only reads.** Where a `scan` of all plots succeeds, it prints just the same. In a
damaged log it prints every logged treatment whose own bytes are unharmed, even if the file's start
is overwritten or its end is cut off. It then says that treatments may be missing, and exits with 3.
It prints nothing half-written or altered, and nothing that you were told was removed. But in a
damaged log it may print:
- a removed treatment, if the damage put its old bytes back;
- a treatment whose `add` or `remove` was cut off by a crash, or by a failing disk;
- a removed treatment, in two cases where the file no longer shows the removal:
  - A lost write hid it, you added it again and removed it, and more damage then destroyed that
    second copy, which held the removal's mark.
  - In a log that's still in the first format, another link's bytes landed just on its blank link.
    Converting the log ends that risk.

Bytes that have moved count as harmed. So if something inserts or deletes bytes in the file, as a
text editor might, `salvage` gives only the treatments before that point.

To start a new log from what's left:

    tmp/turf course salvage > saved.txt
    tmp/turf new-course import saved.txt

## How it works
- **A command opens its folder once,** and locks, reads and saves through that
  (src/log_folder.stet).
- **Nodes** are added at the end of the file, each with a checksum (src/node.stet).
- **One bottom link decides each change.** It has two checked copies, which are overwritten in turn
  with a sync between, so a torn write leaves the old link or the new (src/link.stet). A copy's
  check covers where it lies, so it's unreadable anywhere else (src/word.stet).
- **A change is planned, and then written** in four stages, with a sync after each (src/plan.stet,
  src/change.stet). It first writes the last change's final stage again, in case that isn't on the
  disk yet.
- **A seal** in the header is broken while a change is under way (src/layout.stet). Without it,
  searches walk the bottom chain alone.
- **A tally** in the header sums a hash of each node, and a walk of the whole chain has to match
  it (src/tally.stet). A change writes one copy before its link, and the other after. In an
  unsealed file, no more than one logged node may lie past all of the chain's (src/skip_list.stet).
- **Upper links are only hints.** A search checks the node that one leads to before it jumps, and
  takes its answer from the bottom chain (src/search.stet). A removed node is made unreadable. A
  change also follows the bottom links to where its search started, from another block.
- **Recovery** walks the bottom chain, and atomically replaces the file with a fresh one
  (src/store.stet). That also converts the first format (src/format.stet).
- **A sheet** is read whole before any lock is taken (src/sheet.stet). Its lines act on all of the
  records in memory (src/batch.stet), and what they leave replaces the file, as in a recovery.
- **A rename** gives the plot's records new keys in memory, and sorts them in among the rest
  (src/rename.stet). That replaces the file in the same way.
- **Salvage** tries every offset for a node, and keeps each key's latest (src/scavenge.stet). A
  node's checksum says whether it was removed, so that takes no link and no header.

## What's proved
src/model.stet says what a file's bytes mean, and src/crash.stet what a crash may leave. The rules
below use three terms:
- The bottom chain *checks out* if it's unbroken and matches a tally in the header. The first format
  has no tally to match, and an older build's may be one change behind after two crashes. If the
  file isn't sealed, there also mustn't be two logged nodes past all of the chain's.
- A file is *sound* if it's in the current format, its chain is unbroken and matches a tally, and
  its nodes don't overlap. If it's sealed, each upper link also has to lead to a node on the chain,
  to a removed node that's been made unreadable, or nowhere.
- A file is *settled* if it's sealed and its two tallies agree, as a finished change leaves it.

**Searches**
- In a sound file of treatments, `find` gives just the treatment that was asked for, or says that
  there's none. `scan` gives just those of that plot and those dates, in the chain's order. Only a
  disk error stops either, or for a `scan` of all plots, a chain that doesn't check out. The same
  holds in the first format.
- Wrong upper links don't change those answers, unless the file is sealed and one leads to a
  readable node that's off the chain. No change or crash leaves such a link, but a lost write can.
- If a `scan` of all plots succeeds, the file has no such link, and so every `find` and `scan` of it
  agrees with that scan.
- Searches do nothing to files but lock and read them, and never recover.

**Adds and removes**, in a sound, settled file
- An add leaves the old records and the new one, and a remove leaves all but the one that was named.
  The file is then sound and settled again.
- Only a disk error, or a key that's taken or missing, stops either. A refusal writes nothing.
- Wherever a crash stops one, the file is sound, and has all of the change or none. Once the bottom
  link is synced it has all of it. That holds whatever is left in the bytes that were being written.
- Each starts by writing the seal and the tally again, just as they are, and syncing them. The file
  is sound wherever a crash stops that.
- After that only the planned writes are made, and in order. So the new node and the broken seal are
  synced before the link is written. After a failure nothing more is written, though a half-written
  node is cut off.
- "added" and "removed" are only given after the last sync.
- Even if the tally or the upper links are wrong, the bottom chain comes out just the same, and a
  wrong tally stays wrong. As for searches, no upper link may lead to a readable node off the chain.

**Recovery**
- It only replaces the file if the chain checks out, and then only a disk error stops it.
- The new file is sound and settled, it has just that chain's records, and each upper link leads to
  the next node that's as tall. A new log starts out the same way, with no records.

**Sheets**, once their lines have been read
- A sheet starts from the records of a chain that checks out, and is stopped if any isn't a
  treatment. It only starts from nothing if it found no file. That only `import` may do so is
  tested.
- A line is refused just if, after the lines before it, its treatment is logged (`add`), is logged
  with another note (`import`) or isn't logged (`remove`). A refusal lists all such lines, in order.
- An accepted sheet has the right counts. It leaves each treatment as its last line about it says,
  and every other as it was.
- A dry run does nothing to files but lock and read them. Its answer is only tested.

**Renames**
- A rename starts from the records of a chain that checks out, and is stopped if any isn't a
  treatment.
- An accepted rename leaves OLD with no treatments, and NEW with just its own and OLD's, each with
  the date, name and note that it had. Every other plot has just what it had. The count is the
  number that OLD had.
- It's only refused if OLD has no treatments, is the same as NEW, shares a date and name with NEW
  under another note, or has a treatment whose plot, date and name would come to 4 GiB or more.
  Which clashes a refusal lists is only tested.

**Saving and exit codes**
- A command opens one folder at most, and makes every save through that, once it has the lock.
- A sheet or a rename saves the log's file at most once, and only if it was accepted. The new file
  is sound and settled, and has just the treatments that the rules above give. You're only told that
  it's done once that save has succeeded.
- If a command runs to its end and exits with neither 0 nor 4, then no add or remove wrote its link,
  and no sheet or rename was saved. That holds even if the output was lost.

**Damage and salvage**
- In the current format, a bottom link, or either copy of one, is unreadable anywhere but where it
  was written.
- A `scan` of all plots and `salvage` only succeed if the chain checks out.
- `salvage` does nothing to files but lock and read them. In a sound file whose chain checks out, it
  gives every treatment's line, unless the disk fails.
- Once `salvage` has noticed damage, it gives the treatments of a chain that checks out, or else
  searches the file. That finds each node whose checksum, sizes, key and note are unharmed and in
  place, whatever else is lost. In the first format it needs the link too, with both copies alike.
- Of the nodes that it finds for one treatment, the latest decides: it keeps that one, unless it's
  marked as removed. It keeps nothing else, and what it keeps is in order, once each.
- A node that a removal has marked reads as removed, whatever becomes of its link.

**Formats**
- A node reads back as it was written, and so does a treatment. No two treatments have one key
  unless they have the same plot, date and name.
- `import` reads a treatment's printed line, less its ending, as that treatment, if it's under
  4 GiB.
- Wherever the write of a bottom link's first copy stops, the link reads as its old target or its
  new one.

## Where the proofs stop
- **A chain that checks out may still not be the log that you left,** within the limits that are
  given under "If the log is damaged".
- The claims use the code's own test of whether a logged node lies at some offset, and of whether an
  older build's tally is one change behind.
- Each proof is about one step on one file: a search, a change or a rebuild. What one leaves is sound,
  but no claim covers a whole run of commands, or a change together with the recovery that it may
  start with.
- They assume that nothing else changes the file meanwhile. A change or a recovery is proved to take
  the lock before it opens the file. That locks are held for long enough is only tested.
- The crash proofs assume that what was read is on the disk once the seal has been written again,
  that a sync keeps its word, and that a torn write harms only its own bytes. They also assume that
  garbage in a bottom link's first copy doesn't pass its 64-bit check. They cover files of up to
  128 TB.
- Other nodes could have the same 56-bit tally by chance, and damaged bytes the same 32-bit
  checksum.
- Recovery, sheets and renames rely on the library's `PendingFile.commit` to replace the file
  atomically. Exit code 3 from a sheet or a rename also relies on it to say when it may have done
  so.
- It isn't proved that no bytes off the chain read as a node. A value could spell one, but that
  takes control characters, which a treatment can't have.
- They say nothing of a run that panics or never ends.

## What's only tested
- Whole commands and runs of them, on a simulated disk. Changes meet a kill at every byte that they
  write, and a power cut or a failure at every operation, as do recoveries, conversions and sheets.
  That includes failed syncs, and keeping the names of the folder and the file. The built program is
  also killed at random while several writers share a log.
- That no run of kills, power cuts and failed writes leaves a log that's reported as damaged. That
  includes that a crash leaves at most one logged node off the chain.
- That a command keeps to one log when a link, its folder or its file is moved at any operation, and
  that links to the file are refused.
- That one stale block loses at most one treatment unnoticed, and leads no add or remove off a chain
  that's still right.
- That a rename is all or nothing after a kill, a power cut or a failure at any operation, and is
  safe to run again. That it agrees with a sheet that moves each treatment, and that `salvage` finds
  nothing under the old name.
- That after an add or a remove each upper link leads to the next node that's as tall, which is what
  keeps searches quick.
- Runs of adds and removes that follow wrong upper links.
- That a changed byte, an overwritten link or a file that's cut short is harmless or reported, and
  that a lost write shows in the tally, as long as the header wasn't lost with it. Those rely on
  checksums and hashes.
- That what `salvage` prints in a damaged log is what you were told was logged: that each removal
  leaves its mark and time, that later changes leave those alone, and that the records found become
  the lines. That's tried after drawn damage, lost writes and power cuts.
- That `salvage` stays quick, whatever the damage.
- That logs which older builds wrote still open, in either format and after two crashes.
- That commands take turns, and that waiting for a sheet holds nobody up.
- Splitting a sheet into numbered lines, reading `apply`'s lines, and which lines are malformed.
- That a sheet agrees with real runs of `add` and `remove`, and a dry run with a real one. That a
  refused `import` makes no folder, and that `salvage` finds nothing that a sheet removed.
- That the order of keys is by plot, date and name.
- Reading the command line, printing the lines, counts and refusals, and which exit code each error
  has.

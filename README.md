# turf

A log of turf treatments for a golf course, kept in a crash-safe skip list in a file.

## Using it
    stet build -o tmp/turf

    tmp/turf course add green-7 2027-03-01 fertilize "iron, 2 kg"
    tmp/turf course add green-7 2027-03-15 spray
    tmp/turf course find green-7 2027-03-01 fertilize
    tmp/turf course scan green-7 --from 2027-03-01 --to 2027-03-31
    tmp/turf course remove green-7 2027-03-15 spray
    tmp/turf course recover
    tmp/turf course salvage

`course` is the log's folder, which the first `add` makes. A treatment is a plot, a date, a name and
an optional note, and prints as one line with tabs between those. `scan` includes both dates, and
you can leave out either of them or the plot.

In a script, put `--` before the plot, as in `tmp/turf course add -- "$plot" "$date" "$name"`.
Otherwise a word such as `-h` is taken as an option, and help exits with 0 having done nothing.

After a crash, just carry on: the next `add` or `remove` recovers first. `recover` does that on
request. It also frees the space of removed treatments, which nothing else reuses.

A log in the first file format still opens, and its first `add`, `remove` or `recover` converts it,
all or nothing. Older builds of turf can't read it after that.

| Exit code | Meaning |
|-|-|
| 0 | It's done, and any change is on the disk, even if `added` or the like couldn't be printed. |
| 1 | That treatment is already logged (`add`), or isn't logged (`find`, `remove`). |
| 2 | The command line is wrong. |
| 3 | The log is missing or damaged, or the disk failed. No treatment was added or removed. |
| 4 | The disk failed partway, and the change may have been saved. It's safe to run it again. |
| 101, 141 | `find` or `scan` couldn't print all of its lines. 141 is for a closed pipe. |

A command that's killed, panics (101) or runs out of memory (102) is like any other crash: it leaves
all of its change or none.

With a million treatments (83 MB), `add`, `remove`, `find` and a year's `scan` of one plot each took
about 2 ms, on a disk with quick syncs. `recover` and a `scan` of all plots took a second and 230 MB.

## How it works
- **Nodes** are added at the end of the file, each with a checksum (src/node.stet).
- **One bottom link decides each change.** It has two checked copies, which are overwritten in turn
  with a sync between, so a torn write leaves the old link or the new (src/link.stet). A copy's
  check covers where it lies, so it's unreadable anywhere else (src/word.stet).
- **A change is planned, and then written** in four stages, with a sync after each (src/plan.stet,
  src/change.stet).
- **A seal** in the header is broken while a change is under way (src/layout.stet). Without it,
  searches walk the bottom chain alone.
- **Upper links are only hints.** A search checks the node that one leads to before it jumps, and
  takes its answer from the bottom chain (src/search.stet). A removed node is made unreadable.
- **Recovery** walks the bottom chain, and atomically replaces the file with a fresh one
  (src/store.stet).

## What's proved
src/model.stet says what a file's bytes mean, and src/crash.stet what a crash may leave. A file is
*sound* if its bottom chain is whole, its nodes don't overlap, and either its seal is broken or each
upper link leads to a node on the chain, to an erased node or nowhere.

**Searches**
- In a sound file of treatments, `find` gives just the treatment that was asked for, and `scan` just
  those of that plot and those dates, in the chain's order. Otherwise they report a disk error, or
  that there's no such treatment. They do nothing to files but lock and read them, and never
  recover.
- That stays true whatever the upper links hold, unless the file is sealed and a link leads to a
  readable node that's off the chain. No link that the program writes ever does, even one that goes
  back to a target that it had since the last recovery.

**Adds and removes**
- In a sound, sealed file, an add leaves the old records and the new one, and a remove leaves all
  but the one that was named. The file is then sound and sealed again. Only a disk error, or a key
  that's taken or missing, stops either, and a refusal writes nothing.
- Wherever a crash stops one, the file is sound, and has all of the change or none. From the third
  stage on it has all of it. That holds whatever is left in the bytes that were being written.
- With wrong upper links that a search can bear, the bottom chain comes out just the same.
- The planned writes are the only ones, and are made in order. So the new node and the broken seal
  are synced before the link is written. After a failure nothing more is written, though a
  half-written node is cut off.
- "added" and "removed" are only given after the last stage's sync. If a command runs to its end,
  an exit code other than 0 and 4 means that the link was never written, even if output was lost.

**Recovery**
- It only replaces the file if the bottom chain is whole. The new file is sound and sealed, it has
  just that chain's records, and each upper link leads to the next node that's as tall. A new log
  starts out the same way, with no records.
- If the chain is whole, only a disk error stops the rebuild.

**Formats**
- A node reads back as it was written, and so does a treatment. No two treatments have one key
  unless they have the same plot, date and name.
- Wherever the write of a bottom link's first copy stops, the link reads as its old target or its
  new one.

## Where the proofs stop
- Each is about one step on one file: a search, a change or a rebuild. What one leaves is what the
  next needs, but no claim covers a whole run of commands, or a change together with the recovery
  that it may start with.
- They assume that nothing else changes the file meanwhile. A change or a recovery is proved to take
  the lock before it opens the file. That locks are held for long enough is only tested.
- The crash proofs assume that what was read is on the disk, that a sync keeps its word, and that a
  torn write harms only its own bytes. They also assume that garbage in a bottom link's first copy
  doesn't pass its 64-bit check, as a copy of another link would (see NOTES.md). They cover files of
  up to 128 TB.
- Recovery relies on `io.save` to replace the file atomically.
- It isn't proved, or true, that no bytes off the chain read as a node (see NOTES.md).
- They say nothing of a run that panics or never ends.

## What's only tested
- Whole commands and runs of them, on a simulated disk. Changes meet a kill at every byte that they
  write, and a power cut or a failure at every operation, as do recoveries. That includes failed
  syncs, and keeping the names of the folder and the file. The built program is also killed at
  random while several writers share a log.
- That after an add or a remove each upper link leads to the next node that's as tall, which is what
  keeps searches quick.
- Runs of adds and removes that follow wrong upper links.
- That a changed byte or a file that's cut short is harmless or reported, which relies on checksums.
- That commands take turns.
- That the order of keys is by plot, date and name.
- Reading the command line, printing the lines, and which exit code each error has.

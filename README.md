# turf

A log of turf treatments for a golf course, kept in a crash-safe skip list in a file.

## Using it
    stet build -o tmp/turf

    tmp/turf course add green-7 2027-03-01 fertilize "iron, 2 kg"
    tmp/turf course add green-7 2027-03-15 spray
    tmp/turf course find green-7 2027-03-01 fertilize
    tmp/turf course scan green-7 --from 2027-03-01 --to 2027-03-31
    tmp/turf course remove green-7 2027-03-15 spray
    tmp/turf course recover

`course` is the log's folder, which the first `add` makes. A treatment is a plot, a date, a name and
an optional note, and prints as one line with tabs between those. `scan` includes both dates, and
you can leave out either of them or the plot.

After a crash, just carry on: the next `add` or `remove` recovers first. `recover` does that on
request. It also frees the space of removed treatments, which nothing else reuses.

| Exit code | Meaning |
|-|-|
| 0 | It's done, and any change is on the disk. |
| 1 | That treatment is already logged (`add`), or isn't logged (`find`, `remove`). |
| 2 | The command line is wrong. |
| 3 | The log is missing or damaged, or the disk failed. No treatment was added or removed. |
| 4 | The disk failed partway, and the change may have been saved. It's safe to run it again. |

With a million treatments (83 MB), `add`, `remove`, `find` and a year's `scan` of one plot each took
about 2 ms, on a disk with quick syncs. `recover` and a `scan` of all plots took a second and 230 MB.

## How it works
- **Nodes** are added at the end of the file, each with a checksum (src/node.stet).
- **One bottom link decides each change.** It has two checked copies, which are overwritten in turn
  with a sync between, so a torn write leaves the old link or the new (src/link.stet, src/change.stet).
- **A seal** in the header is broken while a change is under way (src/layout.stet). Without it,
  searches walk the bottom chain alone.
- **Upper links are only hints.** A search checks the node that one leads to before it jumps, and
  takes its answer from the bottom chain (src/search.stet). A removed node is made unreadable.
- **Recovery** walks the bottom chain, and atomically replaces the file with a fresh one
  (src/store.stet).

## What's proved
- If the bottom chain is intact, a search for a key or a range of keys gives exactly what a plain
  walk gives, or reports a disk error, whatever the upper links hold. For a sealed file this assumes
  that no readable node lies off the chain. That changes leave it so is only tested.
- The walk that recovery starts from returns just the bottom chain's records. Building the new file
  from them is only tested.
- Wherever the write of a bottom link's first copy stops, the link reads as its old target or its new
  one. Once that copy is whole, it reads as the new one.
- An insert or a removal only succeeds after it has written a bottom link, and a sync has followed
  each of its writes. The order of its stages is only tested.
- Lookups do nothing to files but lock and read them.

## What's only tested
- Surviving a crash as a whole. On a simulated disk, changes meet a kill at every byte that they
  write, and a power cut or a failure at every operation, as do recoveries. The built program is also
  killed at random while several writers share a log.
- That the store acts like a sorted map, and that every upper link is right after changes and after
  recovery.
- That damage is harmless or reported, which relies on checksums, and that commands take turns.
- Turning treatments and date ranges into keys, and the command line.

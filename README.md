# turf

turf keeps a golf course's log of turf treatments, such as fertilizing and spraying, and looks them
up by plot and date. Once it says that a change is done, the change survives a crash or a power cut.

## Logging and looking up treatments
Build the program with `stet build -o tmp/turf`, and then `cd tmp` to follow these examples in turn.

    $ ./turf course add green-7 2027-03-01 fertilize "iron, 2 kg"
    added
    $ ./turf course add green-7 2027-03-15 spray fungicide
    added
    $ ./turf course add tee-1 2027-03-10 aerate "deep tines"
    added
    $ ./turf course find green-7 2027-03-01 fertilize
    green-7	2027-03-01	fertilize	iron, 2 kg
    $ ./turf course scan green-7 --from 2027-03-01 --to 2027-03-31
    green-7	2027-03-01	fertilize	iron, 2 kg
    green-7	2027-03-15	spray	fungicide
    $ ./turf course remove green-7 2027-03-15 spray
    removed
    $ ./turf course scan
    green-7	2027-03-01	fertilize	iron, 2 kg
    tee-1	2027-03-10	aerate	deep tines

`course` is the log's folder. The first `add` or `import` makes it, and the other commands report a
missing log. A treatment has a plot, a date, a name and an optional note, and prints as one line
with tabs between them. `scan` includes both dates, and you can leave out either date or the plot.

The plot, date and name tell one treatment from another, so a second `add` is refused even if its
note differs. Two sprayings of one plot on one day need two names, such as `spray am` and
`spray pm`. Plots and names are compared byte by byte, so case matters, and `green-10` sorts before
`green-2`.

In a script, put `--` before the plot, as in `./turf course add -- "$plot" "$date" "$name"`.
Otherwise a word such as `-h` is taken as an option, and help exits with 0 having done nothing.

## Changing many treatments at once
`import` and `apply` read a *sheet* from a file, or from standard input for `-`, and carry out all
of it or none. `import` takes lines as `scan` prints them. It skips a treatment that's already
logged, or on an earlier line, with the same note, and refuses one with another note.

    $ printf 'green-%s\t2027-04-02\tspray\tfungicide\n' $(seq 18) | ./turf course import -
    added 18, skipped 0

`apply` takes `add` and a treatment, or `remove` and just a plot, date and name. Its lines act in
order, as those commands would. That's how you correct a date or a note in one step. With
`--dry-run`, either command gives its answer and changes nothing.

    $ printf 'remove\tgreen-7\t2027-04-02\tspray\n' > fix.txt
    $ printf 'add\tgreen-7\t2027-04-03\tspray\tfungicide\n' >> fix.txt
    $ ./turf course apply fix.txt --dry-run
    dry run: added 1, removed 1
    $ ./turf course apply fix.txt
    added 1, removed 1

A sheet is UTF-8, with tabs between fields, and no quoting or trimming. An empty note may go without
its tab. Every line has to end with LF or CRLF, even the last. Empty lines are ignored, and so is
one byte-order mark at the very start. Standard error names every malformed or refused line.

If you join sheets that each start with a byte-order mark, as a spreadsheet's often do, the later
marks stay. A treatment is then filed under a plot that only looks right, and a `scan` of the real
plot misses it. `rename` mends that, given the plot with its mark:

    $ printf '\n\357\273\277green-1\t2027-04-09\tmow\n' | ./turf course import -
    added 1, skipped 0
    $ ./turf course rename "$(printf '\357\273\277')green-1" green-1
    renamed 1 treatment

`rename OLD NEW` moves all of plot OLD's treatments to plot NEW, or none of them. OLD is matched
exactly, and a later `add` to it starts that plot afresh. If NEW already has treatments, the two
histories become one, and a treatment that both have is kept once and counts as renamed. If their
notes differ, the rename is refused, and lists each such date and name so that you can remove one.
It's also refused if OLD has no treatments, or is the same as NEW.

## Exit codes
| Code | Meaning |
|-|-|
| 0 | It's done, and any change is on the disk, even if `added` or the like couldn't be printed. |
| 1 | That treatment is already logged (`add`), or isn't logged (`find`, `remove`), or a sheet has a refused line, or a rename is refused. |
| 2 | The command line is wrong, or a sheet is unreadable or has a malformed line. |
| 3 | The log is missing or damaged, its file is linked or was swapped, or the disk failed. No treatment was added, removed or moved. Only `salvage` prints treatments with this code. |
| 4 | The disk failed partway, and the change may have been saved. It's safe to run it again. |
| 101, 141 | `find`, `scan` or `salvage` couldn't print all of its lines. 141 is for a closed pipe. |

A command that's killed, panics (101) or runs out of memory (102) is like any other crash: it leaves
all of its change or none.

## Looking after a log
After a crash or exit code 4, run the command again. If it had taken effect, it's refused or leaves
the same treatments. The next `add` or `remove` after a crash *recovers* the log first, which means
that it rebuilds the file. `recover` does that on request, and so does every accepted sheet or
rename, however small. Recovery needs room on the disk for a second copy of the treatments. It frees
the space of removed ones, which nothing else reuses.

    $ ./turf course recover
    recovered 21 treatments

With a million treatments (83 MB), a lookup in one plot takes 1 to 2 ms, and an `add` or a `remove`
about 5 ms on a disk with quick syncs. A `scan` of all plots, `recover`, `salvage`, a rename or a
sheet takes 1 to 3 s and 240 to 460 MB.

- The log's folder may be a link, and may be repointed or moved at any time, since a command keeps
  to the log that it opened. But its file, `records.skip`, can't be a symbolic link.
- Make backups with a plain `cp`. While the file has a second hard link, as `cp -al` makes, it can
  be read but not changed.
- To restore a backup, swap the whole folder. If you move another file into `records.skip`'s place,
  a command that's about to replace it exits with 3, but it can't see a move in the last instant.
- A log in the first file format still opens, and its first change or recovery converts it. Older
  builds of turf can't read it after that.

## If the log is damaged
The log's file is a skip list. A *bottom chain* links every treatment in order, and *upper links*
let a lookup jump ahead. A command that meets damage says so, exits with 3 and changes nothing. But
it needn't notice damage that it jumps past, so check the whole log with a `scan` of all plots.
Sheets and renames report any damage that this would.

`salvage` only reads. Where a `scan` of all plots succeeds, it prints just the same. Otherwise it
prints every logged treatment whose own bytes are unharmed, says that treatments may be missing, and
exits with 3. You can start a new log from what it prints:

    $ ./turf course salvage > saved.txt
    $ ./turf new-course import saved.txt
    added 21, skipped 0

`salvage` prints nothing half-written or altered, but it has these limits:
- A read error stops it. So first copy what's readable into a new folder, with zeros in place of the
  rest, and salvage that copy. `dd if=course/records.skip of=copy/records.skip conv=noerror,sync`
  makes one.
- If something has inserted or deleted bytes in the file, as a text editor might, it gives only the
  treatments before that point.
- In a damaged log it may print a treatment whose `add` or `remove` was cut off, or a removed one
  whose old bytes the damage put back.
- It may also print a removed treatment if the file no longer shows the removal. That happens if a
  lost write hid the treatment, you added and removed it again, and more damage destroyed that
  second copy. In the first format, it also happens if another link's bytes land just on the
  treatment's blank link.

A disk that *loses a write* leaves bytes that were once right, which is harder to see. Only
`recover`, a sheet, a rename and a `scan` of all plots look for that, and other commands may miss
treatments. The limits are these:
- One lost add can pass for a crash, if the file's first block goes back to its earlier bytes.
  Nothing reports it, `salvage` leaves it out, and the next change or recovery erases it. Two or
  more are reported, and no command erases them.
- A removal can be undone unnoticed if all of its writes are lost.
- If a removal's writes to one block are lost, an upper link can still lead to that treatment.
  `find` and a plot's `scan` may then print it or miss its neighbors. A `scan` of all plots reports
  this, and `recover` mends it. An `add` or a `remove` that meets such a link recovers first, as
  long as only one block of 4,096 bytes went back.
- A lost write needn't be noticed if a crash has cut off a change since the last recovery.
- A link that went stale or was misplaced while the log was in the first format may go unnoticed.

## What's proved
The proofs are about a file of treatments that's undamaged, unless they say otherwise.
- **Lookups.** `find` and `scan` give just the treatments that were asked for, and only read. If a
  `scan` of all plots succeeds on any file, every lookup in that file agrees with it.
- **Adds and removes.** In a log that needs no recovery, each changes just the treatment that it
  names. Only a disk error, or a treatment that's already there or missing, stops it. It's only
  reported as done after its last sync.
- **Crashes.** Wherever a crash stops such an add or remove, the file has all of the change or none,
  and recovery accepts it.
- **Recovery.** The new file has just the bottom chain's treatments, and every upper link is right.
  A file isn't replaced if that chain is broken, or doesn't match its header.
- **Sheets.** Once its lines are read, a sheet accepts, counts and leaves what they would one at a
  time, and a refusal lists every refused line. A dry run only reads. `import` reads a printed
  treatment of under 4 GiB back as it was.
- **Renames.** An accepted rename leaves OLD empty and NEW with both histories, and changes no other
  plot. It's only refused for a reason that's given above, or for a treatment of 4 GiB or more.
- **Saving.** A command opens one folder at most, and locks it before it changes the file. A sheet
  or a rename saves the file once at most, and only if it was accepted. If a command runs to its end
  and exits with neither 0 nor 4, it committed no add, remove, sheet or rename.
- **Salvage.** It only reads, and gives all of an undamaged log. When it has to search a damaged
  file, it finds each treatment whose own bytes are unharmed and in place, and keeps the latest copy
  unless that's marked as removed.

Each proof covers one step on one file of up to 128 TB, and not a whole run of commands. None covers
a run that panics or never ends. They assume that:
- nothing else changes the file meanwhile, and the library replaces a file atomically, and says when
  it may have done so;
- a sync keeps its word, what a change read is on the disk after its first sync, and a torn write
  harms only its own bytes;
- a torn link or header doesn't pass its 64-bit check by chance, and no bytes, torn or whole, pass a
  32-bit checksum as a treatment that was never written there.

The claims share some code with the program: how a treatment's bytes are recognized, decoded and
hashed, and the allowance for a log that an older build left after two crashes.

## What's only tested
- Whole commands, and runs of them, are tested against kills, power cuts and disk failures at every
  operation. That includes that sheets, renames, recoveries and conversions are all or nothing, and
  that no such run leaves a log that's reported as damaged.
- Tests show that commands take turns, and keep to one log when a link, folder or file is moved.
- Tests show that damage and lost writes are harmless or reported, within the limits above, and that
  what `salvage` then prints is what you were told was logged.
- Tests open logs that older builds wrote, and check that adds and removes keep lookups quick.
- Reading the command line and a sheet's lines is only tested, and so is printing the answers. So
  are the order of treatments, a dry run's answer, which clashes a rename lists, and each error's
  message and exit code.

## Finding your way in the code
| Subject | Files in src/ |
|-|-|
| Commands and exit codes | main.stet, treatment.stet |
| The engine's calls, and its lock | store.stet, log_folder.stet |
| The file's layout | layout.stet, node.stet, link.stet, word.stet, tally.stet, format.stet |
| Reading the file, and checking it | skip_list.stet, search.stet, trust.stet, scavenge.stet |
| Adds and removes | plan.stet, change.stet |
| Recovery, sheets and renames | fresh_file.stet, bulk.stet, sheet.stet, batch.stet, rename.stet |
| The terms that the claims use | model.stet, crash.stet |
| Tests of whole commands | commands/ |

`stet prove --thorough` checks the proofs, and `stet test --thorough --scripts` runs every test.
NOTES.md has the rules that must always hold, and some finer points.

# Notes

## Open questions
None.

## Rules that must always hold
1. What I'm told is done survives any crash. A treatment that was added, or that a sheet skipped, is
   still there, and one that was removed never comes back.
2. An add, a remove, a sheet or a rename takes effect wholly or not at all, whatever crashes or
   fails. I never see half a record, and it harms no treatment or plot that it doesn't name.
3. No run of kills, power cuts and failed writes, however long, leaves a log that's reported as
   damaged.
4. A search gives just what a walk along the bottom chain gives, whatever the upper links say. The
   one exception is a link that a lost write left leading to a readable node off the chain, and a
   `scan` of all plots reports that. So if that scan succeeds, every `find` and `scan` agrees with
   it.
5. Recovery keeps exactly the records on the bottom chain, and rebuilds every upper link from them.
6. If the file is damaged, I'm told so. Damage is never passed off as a shorter or different log,
   and no recovery, sheet or rename makes such a loss final. The only exceptions are the limits
   that README.md gives under "If the log is damaged".
7. `salvage` gives me every treatment that the damage didn't touch, and none that I removed, by a
   command or by a sheet, within those same limits. It only reads.
8. Commands that run at the same time act as if they took turns.
9. No command overwrites one log with another's treatments, or loses a reported change because of
   the name by which the log was reached. It acts wholly on one log, or fails with 3 and changes
   none.
10. An accepted sheet leaves just the treatments that its lines would leave as single commands in
    turn.
11. Importing what `scan` or `salvage` printed into a new folder gives a log that scans just the
    same, but for a leading byte-order mark.
12. Once I'm told a plot is renamed, `scan OLD` prints nothing, and `scan NEW` shows each of OLD's
    treatments with the date, name and note that it had, and all of its own.
13. The engine stores only treatments, never arbitrary bytes, so that no record can spell a node.

## Other rules
- A plot or a name can't be empty, or start or end with an ASCII space. Nor can it, or a note, have
  a tab, a line break, a control character or a mark that changes the direction of text. Dates are
  YYYY-MM-DD, and may be in the future.
- A `scan` that matches nothing prints nothing, and exits with 0.
- An `import` that's cut off may leave a folder with no log in it. That counts as a missing log.
- A sheet's line gets one reason, even if it has several faults. A line of only spaces or tabs is
  malformed, and so is a `remove` with a tab after its name.
- A node's sizes have 32 bits. So a sheet's line of 4 GiB or more is malformed, and a rename is
  refused with 1 if a treatment's plot, date and name would come to that much.
- A dry run doesn't find out whether the disk would take the change. If its counts can't be printed
  it still exits with 0, as the real run would.
- A sheet reports malformed lines ahead of damage, and a sheet or a rename reports damage ahead of
  any refusal.
- A command waits for as long as another is changing the log. A change also waits for readers, so
  lookups that keep overlapping may hold it up.
- A crash includes a power cut, as long as the disk honors a sync and a torn write harms only the
  bytes that were being written.
- `find` and `scan` never recover, so they work on a full disk. After a crash they're slower until
  the next recovery.
- The first `add` or `remove` converts a log in the first format even if it's then refused. So
  neither works on such a log if the disk is full or the chain is broken.
- Older builds could leave neither of the header's tallies right after two crashes. Such a log
  counts as whole if its chain is one finished change past the first tally. It's still refused if
  the second tally is unreadable, or the second change was removing what the first had added.
- Once a lost write has changed which nodes are on the chain, `recover`, sheets, renames and a
  `scan` of all plots keep failing, whatever is added or removed. They also fail if both tallies are
  lost.
- If the header went back with the links, and left two or more treatments off the chain, every `add`
  and `remove` fails too. `find` and a plot's `scan` just miss those treatments.
- If all that's wrong is an upper link to a readable node off the chain, `salvage` prints just the
  chain's treatments, and exits with 3.
- For `salvage`, a treatment's own bytes are its checksum, sizes, plot, date, name and note. In the
  first format they also include its link. If a lost write let it be added twice, `salvage` gives
  the later note.
- `salvage` prints a damaged log's treatments in the same form and order as `scan`.
- A second hard link to a log's file stops even `recover` and a dry run.

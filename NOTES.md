# Notes

## Open questions
None.

## Rules that must always hold
1. A treatment that I was told was added is still there after a crash.
2. A treatment that I was told was removed never comes back.
3. A crash in the middle of a change leaves all of it or none of it. I never see half a record, and
   my other records are untouched.
4. A search gives just what a walk along the bottom chain gives, whatever the upper links say. The
   one exception is a link that a lost write left leading to a readable node off the chain, and a
   `scan` of all plots reports that. So if that scan succeeds, every `find` and `scan` agrees with
   it.
5. Recovery keeps exactly the records on the bottom chain, and rebuilds every upper link from them.
6. If the file is damaged, I'm told so. Damage is never passed off as a shorter or different log,
   and recovery never makes such a loss final. But a link that was once right, as a lost write
   leaves, need only be noticed by recovery and by a `scan` of all plots, and not even by those if a
   crash has cut off a change since the last recovery. Nor need they notice if the header went back
   too and no more than one treatment is left off the chain, since a crash can leave that.
7. Commands that run at the same time act as if they took turns.
8. `salvage` gives me every treatment that the damage didn't touch, and none that I removed, unless
   the damage put its old bytes back, or in README.md's two cases where the file no longer shows the
   removal. Bytes that have moved count as touched. In a damaged log it may give one whose add or
   remove a crash cut off. It changes nothing.
9. A sheet takes effect wholly or not at all, whatever crashes or fails. Once I'm told it's done,
   what it added or skipped stays, and what it removed never comes back, even through `salvage`,
   within rule 8's limits.
10. An accepted sheet leaves just the treatments that its lines would leave as single commands in
    turn. It never hides damage or makes its loss final, within rule 6's limits for a recovery.
11. Importing what `scan` or `salvage` printed into a new folder gives a log that scans just the
    same, but for a leading byte-order mark.
12. Once I'm told a plot is renamed, `scan OLD` prints nothing, and `scan NEW` shows each of OLD's
    treatments with the date, name and note that it had, and all of its own.
13. A rename changes no plot but those two. It takes effect wholly or not at all, and never hides
    damage or makes its loss final, within rule 6's limits for a recovery.
14. No command overwrites one log with another's treatments, or loses a reported change because of
    the name by which the log was reached. It acts wholly on one log, or fails with 3 and changes
    none.
15. No run of kills, power cuts and failed writes, however long, leaves a log that's reported as
    damaged.

## Other rules
- A treatment is its plot, date and name, so two sprayings of one plot on one day need two names,
  such as `spray am` and `spray pm`.
- A crash includes a power cut, as long as the disk honors a sync and a torn write harms only the
  bytes that were being written.
- The engine stores only treatments, never arbitrary bytes. So no record can spell a node.
- Plots and names are compared byte by byte, so case matters and `green-10` sorts before `green-2`.
- A plot or a name can't be empty, or start or end with an ASCII space. Nor can it, or a note, have
  a tab, a line break, a control character or a mark that changes the direction of text. Dates are
  YYYY-MM-DD, and may be in the future.
- A second `add` of a treatment is refused even if its note differs. To change a note, remove the
  treatment and add it again, which `apply` does in one step.
- Only `add` and `import` make a log. The other commands report a missing one, so that a mistyped
  folder doesn't look like an empty log. A `scan` that matches nothing prints nothing, and exits
  with 0.
- An `import` that's cut off may leave a folder with no log in it. That counts as a missing log.
- Every accepted sheet or rename also does a recovery's work, even a sheet that's empty or all
  skipped. A refused one or a dry run neither recovers nor converts the log.
- `rename` reports any damage that a `scan` of all plots would, even in another plot, and does so
  ahead of any refusal.
- A rename is refused with 1 if a treatment's plot, date and name would come to 4 GiB or more, since
  a node's sizes have 32 bits.
- A dry run doesn't find out whether the disk would take the change. If its counts can't be printed
  it still exits with 0, as the real run would.
- A sheet's line gets one reason, even if it has several faults. A line of only spaces or tabs is
  malformed, and so is a `remove` with a tab after its name, or a line of 4 GiB or more, since a
  node's sizes have 32 bits.
- `find` and `scan` never recover, so they work on a full disk. After a crash they're slower until
  the next `add`, `remove`, `recover`, or accepted sheet or rename.
- Recovery needs room on the disk for a second copy of the records.
- A log in the first format is converted by a recovery, which the first `add` or `remove` starts
  with even if it's then refused. So neither works on such a log if the disk is full or the chain is
  broken. A misplaced or stale link from before the conversion may go unnoticed.
- A crash never breaks the bottom chain. If something else does, a command that reaches the break
  fails and prints no records, and recovery leaves the file as it is, since it would lose all that
  follows. A command needn't notice a break that its search jumps past.
- Once a lost write has changed which nodes are on the chain, `recover`, sheets and a `scan` of all
  plots keep failing, whatever is added or removed. They also fail if both of the header's tallies
  are lost.
- Older builds could leave neither tally right after two crashes. Such a log counts as whole if its
  chain is one finished change past the first tally. It's still refused if the second tally is
  unreadable, or the second change was removing what the first had added.
- If the header went back with the links, and left two or more treatments off the chain, every `add`
  and `remove` fails too. `find` and a plot's `scan` just miss those treatments.
- If all that's wrong is an upper link to a readable node off the chain, `recover` succeeds, but
  sheets and renames fail with 3 as a `scan` of all plots does. `salvage` then prints just the
  chain's treatments, and exits with 3.
- Where a `scan` of all plots succeeds, `salvage` prints just the same. Otherwise it prints what it
  can in the same form and order, says that treatments may be missing, and exits with 3.
- A treatment's own bytes are its checksum, sizes, plot, date, name and note. In the first format
  they also include its link. If a lost write let it be added twice, `salvage` gives the
  later note.
- A log's folder may be a link, but every command refuses a `records.skip` that's a symbolic link.
- While a log's file has a second hard link, `find`, `scan` and `salvage` work. Every other command
  is refused with 3, even `recover` and a dry run.
- A command waits for as long as another is changing the log. A change also waits for readers, so
  lookups that keep overlapping may hold it up.

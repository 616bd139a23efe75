# Notes

## Open questions
- **Must `salvage` leave out a removed treatment even after damage on top of damage?** It can't in
  two cases, where the file no longer shows the removal, so rule 8 fails there.
  - A lost write hides a treatment, I add it again and remove it, and more damage then destroys the
    second copy, which held the removal's mark. `salvage` prints the first. The alternative is for
    each `remove` to read the whole file for hidden copies, which takes a second for a million.
  - In a log that's still in the first format, another link's bytes land just on a removed
    treatment's blank link. Converting the log with `recover` ends that risk.
- **Are bytes that have moved unharmed?** They're taken not to be, since a checksum covers its
  node's offset. So if something inserts or deletes bytes in the file, as a text editor might,
  `salvage` gives only the treatments before that point. The alternative is to drop the offset from
  the checksum, but a stray copy of a node could then bring back a removed treatment.

## Rules that must always hold
1. A treatment that I was told was added is still there after a crash.
2. A treatment that I was told was removed never comes back.
3. A crash in the middle of a change leaves all of it or none of it. I never see half a record, and
   my other records are untouched.
4. A search gives just what a walk along the bottom chain gives, whatever the upper links say.
5. Recovery keeps exactly the records on the bottom chain, and rebuilds every upper link from them.
6. If the file is damaged, I'm told so. Damage is never passed off as a shorter or different log,
   and recovery never makes such a loss final. But a link that was once right, as a lost write
   leaves, need only be noticed by recovery and by a `scan` of all plots, and not even by those if a
   crash has cut off a change since the last recovery.
7. Commands that run at the same time act as if they took turns.
8. `salvage` gives me every treatment that the damage didn't touch, and none that I removed, unless
   the damage put its old bytes back. In a damaged log it may give one whose add or remove a crash
   cut off. It changes nothing.

## Other rules
- A treatment is its plot, date and name, so two sprayings of one plot on one day need two names,
  such as `spray am` and `spray pm`.
- A crash includes a power cut, as long as the disk honors a sync and a torn write harms only the
  bytes that were being written.
- The engine stores only treatments, never arbitrary bytes. So no record can spell a node.
- Plots and names are compared byte by byte, so case matters and `green-10` sorts before `green-2`.
- A plot or a name can't be empty, or start or end with an ASCII space. Nor can it, or a note, have
  a tab, a line break, a control character or a mark that changes the direction of text. Dates are
  YYYY-MM-DD, and may be in the future.
- A second `add` of a treatment is refused even if its note differs. To change a note, remove the
  treatment and add it again.
- Only `add` makes a log. The other commands report a missing one, so that a mistyped folder doesn't
  look like an empty log. A `scan` that matches nothing prints nothing, and exits with 0.
- `find` and `scan` never recover, so they work on a full disk. After a crash they're slower until
  the next `add`, `remove` or `recover`.
- Recovery needs room on the disk for a second copy of the records.
- A log in the first format is converted by a recovery, which the first `add` or `remove` starts
  with even if it's then refused. So neither works on such a log if the disk is full or the chain is
  broken. A misplaced or stale link from before the conversion may go unnoticed.
- A crash never breaks the bottom chain. If something else does, a command that reaches the break
  fails and prints no records, and recovery leaves the file as it is, since it would lose all that
  follows. A command needn't notice a break that its search jumps past.
- Once a lost write has changed which nodes are on the chain, `recover` and a `scan` of all
  plots keep failing, whatever is added or removed. They also fail if both of the header's tallies
  are lost.
- Where a `scan` of all plots succeeds, `salvage` prints just the same. Otherwise it prints what it
  can in the same form and order, says that treatments may be missing, and exits with 3.
- A treatment's own bytes are its checksum, sizes, plot, date, name and note. In the first format
  they also include its link. If a lost write let it be added twice, `salvage` gives the
  later note.
- A command waits for as long as another is changing the log. A change also waits for readers, so
  lookups that keep overlapping may hold it up.

# Notes

## Open questions
- **What makes two treatments the same?** SPEC.md doesn't say. Here it's the plot, the date and the
  treatment's name, so a command that a crash cut off can be run again without logging anything
  twice. Two sprayings of one plot on one day need two names, such as `spray am` and `spray pm`.
- **Does "killed" include a power cut?** It's taken to, as long as the disk honors a sync and a torn
  write harms only the bytes that were being written.

## Rules that must always hold
1. A treatment that I was told was added is still there after a crash.
2. A treatment that I was told was removed never comes back.
3. A crash in the middle of a change leaves all of it or none of it. I never see half a record, and
   my other records are untouched.
4. A search gives just what a walk along the bottom chain gives, whatever the upper links say.
5. Recovery keeps exactly the records on the bottom chain, and rebuilds every upper link from them.
6. If the file is damaged, I'm told so. Damage is never passed off as a shorter or different log.
7. Commands that run at the same time act as if they took turns.

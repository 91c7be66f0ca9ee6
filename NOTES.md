# Notes

## Open questions about the spec
None.

## Rules that must always hold
Each rule about an index holds whether it's on one field or several.

1. An edit that was acknowledged is never lost, whenever the process is killed or the power fails.
2. An acknowledged update has set every field that its line names.
3. A command that gave up waiting has made no edit that it didn't acknowledge.
4. An order that was changed or deleted is never found under its old value.
5. An index is called ready only when it matches the table exactly, and it goes on matching. The
   values of its fields never run together.
6. A query gives exactly the orders that meet all its conditions, each once and by number, and its
   counts are of those same orders. That holds whichever indexes are ready or half built, and it
   reads the table until one is ready.
7. A build that was stopped resumes from its saved progress.
8. Edits go on during a build, and one that's left running finishes however steadily they come.
9. Once an index on several fields has been started, no version that wouldn't keep it up to date
   can edit the store.
10. Once a drop has been acknowledged, the index stays gone until someone starts a new build of it,
    whenever the process is killed or the power fails. Nothing of it shows again, even in that
    build, however long its disk space has to wait.
11. A drop changes no order and no other index, and getting its space back never fails an edit.
12. A file that's damaged, or that held orders and is lost, is reported. It's never read as other
    data, and neither it nor its store is taken for an empty or a new one.
13. If `verify` exits with 0, no command finds damage in that store unless its files are harmed
    afterwards.

## Other rules

### Orders and edits
- An order's number is a whole number from 1 to 2^63 - 1. It can be used again after a delete.
- A field that `add` isn't given is empty, and one that `update` isn't given keeps its value.
- A field holds any UTF-8 text. Other bytes are refused, with exit code 2.
- `apply` stops at the first line that's refused or invalid, which includes a blank line or an
  unknown field. The edits before it are kept and acknowledged.
- An edit that wasn't acknowledged is there whole or not at all.

### Queries
- A query reads the store as it was when the query began, and may see an edit an instant before
  it's synced.
- `find` and `search` compare exactly, so case and spaces count. The empty text is a value like any
  other, and every value begins with it.
- Conditions that contradict each other aren't an error. The search finds nothing, and reads no
  entry of the index that it chose.
- With no matches, `--count` prints 0, and `--count-by` prints nothing.
- `verify` stops at the first index that doesn't match. `find` and `search` stop at an index entry
  that the table doesn't bear out, having printed only the orders before it by number, and no count.

### Builds and drops
- Indexes are listed by comparing their fields in turn, in the order tram, defect, status, mechanic,
  note. So `tram` comes before `tram,status`, and that before `defect`.
- `build` on a ready index succeeds and changes no data.
- Nothing restarts a build that was killed or gave up: the user runs `build` again. Until then,
  edits behind an unfinished scan keep going into its side log.
- `--batch-size` and `--steps` apply to one run, and aren't saved with the build. A build that's run
  a few steps at a time may fall behind the orders that are being added.
- The final check is one step, and starts again if it's killed. If it finds a mismatch, or a restore
  sets the build back meanwhile, `build` exits with 3.
- A `build` counts as running from when it has read the store, which is before its first turn, until
  it reads what to print. It reports each of its indexes that was dropped in that time, even one
  that it had finished, or that someone has begun again. It takes no step of that new build.
- Restoring a backup from before a drop brings the index back. A `build` of it that began after the
  drop, and is still running, reports it as dropped.

### Turns
- A turn holds an flock on the folder, which README.md's backup command relies on. Removing the lock
  files doesn't end a turn.
- A command that's suspended in its turn, or as the next in line, keeps every writer out until it's
  resumed or killed.
- Writers that are waiting have the same chance at each turn, and aren't served in order. So beside
  eight flat-out `apply`s one can wait several seconds, and a short `--wait` can run out.
- Each step of a build takes one turn, so busy editors slow a build down.

### The store's folder
- `init` on an existing store succeeds and changes no data.
- A command keeps to the folder that it opened. If that's moved or replaced meanwhile, a change that
  has begun is saved there, and the next one stops the command with exit code 3.
- A running `apply` doesn't notice if its segments are deleted, and goes on acknowledging edits. The
  next command reports the damage.
- Each new file in the store gets the permissions that `head` has, whatever its writer's umask.
- The store's folder is its own. Whenever a segment is written, what a killed writer left half
  written is removed, and so is any file that's named like a segment and isn't in use. Its files
  can't be links, and a restore that copies files into it has to hold the folder's flock.

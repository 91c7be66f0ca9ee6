# Notes

## Open questions about the spec
- **What is in a work order?** The spec names only the defect code. Here an order has a number that
  the user chooses, and five text fields: tram, defect, status, mechanic and note.
- **Who restarts a build after a kill?** There is no daemon, so the user runs `build` again. Until
  then the index isn't used, and edits keep going into its side log.

## Rules that must always hold
1. An edit that was acknowledged is never lost, whenever the process is killed or the power fails.
2. An order that was changed or deleted is never found under its old value.
3. An index is called ready only when it matches the table exactly, and it goes on matching.
4. A query gives the same answer with or without an index, and reads the table until one is ready.
5. A build that was stopped resumes from its saved progress.
6. Edits go on during a build, and the build finishes however steadily they come.
7. A damaged file is reported, and is never taken for an empty one or read as other data.

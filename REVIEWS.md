# Reviews

## 2027-01-07, of 9f3d4ad

One bug, which is of speed. I found no lost edit, wrong answer or panic.

### Bug: one long note makes loading other orders take minutes

`depot` here is the program from `stet build`. Order 2000000 gets a 1 MB note, as from a pasted log:

    depot d init
    python3 -c 'print("{\"op\":\"add\",\"id\":2000000,\"note\":\"%s\"}" % ("brake log " * 10**5))' \
      | depot d apply
    seq 2 1000000 | sed 's/.*/{"op":"add","id":&,"note":"job &"}/' | depot d apply > /dev/null

- **The right answer:** the last command takes a few seconds. It takes 3.2 s if the same note is on
  order 1. NOTES.md allows any text in a field, the store has no index, and none of these edits
  touches that order. The only cost of long values that NOTES.md names is for loading an index.
- **What it did:** it took 198 s. The orders were all saved. With a 100 KB note, a like load took
  22 s.
- **It also happens when the numbers just count up.** Run `depot d build note` after `init`, and put
  the long note on order 1. The load then takes 259 s, against 35 s if that note is `brake`.

### For the owner to decide

README.md or NOTES.md names each of these. I tried them, and they could hurt a user.

1. **A drop on a nearly full disk soon stops edits.** That's just when someone might drop an index.
   I stood in for the disk with a limit of 20 MB on a file, on a store of 110 MB. With no drop,
   5,200 edits went through. After `drop note`, about 500 did (1,100 in a second run). Then `add`,
   `update` and `delete` exited with 3, for want of room for a second copy of the store. Nothing was
   lost, and edits worked again without the limit. Should they go on, and the space come back later?
2. **A running `apply` acknowledges edits that can't be read back,** if the segments are deleted
   under it. It printed `added 2000002` and exited with 0, and `get 2000002` reported a damaged
   store. Should it stop at its next change?
3. **After one drop, older copies of `depot` call a sound store damaged.** The three that I built
   all did, and changed nothing. Someone who believes them and restores a backup loses edits. This
   is the open question in NOTES.md.
4. **A build that's suspended in its turn, as by Ctrl-Z, keeps every writer out.** `update` gave up
   with 3, and so did the `drop` that would have called the build off. Neither says who is in the
   way. Killing the build let edits go on.

### What I tried

- 120 random runs of 250 steps against a model in Python: edits, paused builds, drops, rebuilds,
  finds, searches, counts and the choice of index. They had NULs, odd Unicode, values up to 70 KB
  and numbers up to 2^63 - 1.
- Two minutes of three editors, up to eight builders, drops, `verify` and `flock` backups at once,
  with about 1,000 editors stopped by signals.
- A kill, an I/O error and a full disk at the file system calls of a drop, and of the edit and the
  build that follow one. I also read the order of their syncs.
- On a million orders: builds, drops, a drop during a build, a build beside two flat-out `apply`s,
  deleting nearly all, and `list` piped into `apply`. Also an index on 100,000 notes of 2 KB.
- Odd arguments and JSON lines, a line that's cut short, closed and full standard streams, and an
  empty or zeroed `head`.
- A store behind a link, copied by hard links, inside another store, shared by a group, restored
  from before a drop, and written by three earlier versions.

I didn't try real power cuts, a network disk or a second user's account.

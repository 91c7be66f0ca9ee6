# Reviews

## 2027-01-07, second review, of 9ab8b2a

I found no new bug in the program. The code is the same as in the review below, so its bug and its
four questions still stand.

### For the owner to decide

None of these is a wrong answer from `depot`, but each could hurt a user.

1. **The backup command in NOTES.md can silently make no backup.** With `ln -s real d`, every
   command works on `d`. But `flock d cp -r d copy` exits with 0 and copies just the link: after
   `depot d delete 1`, `depot copy get 1` finds nothing. And on a real folder, running the command a
   second time puts the new backup inside `copy`, so `depot copy` still shows the old orders. That's
   how `cp` works, but NOTES.md calls this a sound backup, and gives no other way to make one.
2. **`verify` can pass a store whose damage will stop edits.** It reads only the table and the ready
   indexes, as README.md says. On 100,000 orders I ran `build defect --steps 90`, and flipped a bit
   in an entry of that index. `verify` and `status` exited with 0. An `apply` stopped with 3 after
   61,112 adds, calling the store damaged, and `verify` still passed. `drop defect` mended it, but
   the message names only the segment. Should `verify` read everything, for checking a backup?
3. **One damaged order stops all edits soon after a drop, and hides the later orders from `list`.**
   On 200,000 orders with an index on `tram`, I flipped a bit in order 777. With no drop, 20,000
   adds went through. After `drop tram`, about 1,600 did, and then `add` exited with 3, as did
   `delete 777`. `list` stops after order 760, though `get 5000` works. The damage is reported, as
   rule 7 asks. Should there be a way to get the sound orders out?
4. **Paused builds slow edits more than ready indexes do.** Changing the status of a million orders
   took 10 s with no index, and 45 s with `tram`, `defect`, `status`, `mechanic` and `tram,status`
   ready. With those five paused by `--steps 999` it took 178 s, though finishing them afterwards
   took only 19 s. README.md says just that each index adds work to every edit.

### What I tried

- Up to 1,000 `add`s at once, 200 racing for one number, and racing `init`s on a new folder. Also
  commands with slowed system calls beside a flat-out `apply`, and a slow reader during a drop and
  the merges after it.
- A flipped bit at 182 places in a store with ready indexes and a side log. Seven queries each gave
  the right answer or reported the damage. I then tried edits and drops on each copy.
- An indexed note of 1.1 GB, and a build under edits on 400,000 notes of 4 KB, which made a segment
  of 5 GB. There the slowest edit took 9 s, and `get` 3 s, as NOTES.md warns of long values.
- A million orders in falling and in random order, with numbers that are multiples of 2^12 to 2^43,
  and with values in patterns that slow some sorts.
- Every Unicode character but NUL, by argument and by JSON, through `find` and `search` with
  indexes. Values that look like options, odd names for DIR, and the largest `--wait`,
  `--batch-size` and `--steps`.
- Repeated and escaped JSON names, nulls, byte-order marks, CR LF, input that comes a byte at a
  time, and non-blocking pipes. An update's `"note":null` keeps the note, and an add's is refused.
- Six signals during queries and `verify`, a read-only store, unreadable files, and running out of
  file descriptors in the middle of an `apply`.

I didn't try real power cuts, a network disk or a second user's account either.

## 2027-01-07, of 9f3d4ad

One bug, which is of speed. I found no lost edit, wrong answer or panic.

### Bug: one long note makes loading other orders take minutes

`depot` here is the program from `stet build`. Order 2000000 gets a 1 MB note, as from a pasted log:

    depot d init
    python3 -c 'print("{\"op\":\"add\",\"id\":2000000,\"note\":\"%s\"}" % ("brake log " * 10**5))' \
      | depot d apply
    seq 2 1000000 | sed 's/.*/{"op":"add","id":&,"note":"job &"}/' | depot d apply > /dev/null

- **The right answer:** the last command takes a few seconds. It takes 3.2 s if the same note is on
  order 1. NOTES.md allows any text in a field, the store has no index, and none of these edits
  touches that order. The only cost of long values that NOTES.md names is for loading an index.
- **What it did:** it took 198 s. The orders were all saved. With a 100 KB note, a like load took
  22 s.
- **It also happens when the numbers just count up.** Run `depot d build note` after `init`, and put
  the long note on order 1. The load then takes 259 s, against 35 s if that note is `brake`.

### For the owner to decide

README.md or NOTES.md names each of these. I tried them, and they could hurt a user.

1. **A drop on a nearly full disk soon stops edits.** That's just when someone might drop an index.
   I stood in for the disk with a limit of 20 MB on a file, on a store of 110 MB. With no drop,
   5,200 edits went through. After `drop note`, about 500 did (1,100 in a second run). Then `add`,
   `update` and `delete` exited with 3, for want of room for a second copy of the store. Nothing was
   lost, and edits worked again without the limit. Should they go on, and the space come back later?
2. **A running `apply` acknowledges edits that can't be read back,** if the segments are deleted
   under it. It printed `added 2000002` and exited with 0, and `get 2000002` reported a damaged
   store. Should it stop at its next change?
3. **After one drop, older copies of `depot` call a sound store damaged.** The three that I built
   all did, and changed nothing. Someone who believes them and restores a backup loses edits. This
   is the open question in NOTES.md.
4. **A build that's suspended in its turn, as by Ctrl-Z, keeps every writer out.** `update` gave up
   with 3, and so did the `drop` that would have called the build off. Neither says who is in the
   way. Killing the build let edits go on.

### What I tried

- 120 random runs of 250 steps against a model in Python: edits, paused builds, drops, rebuilds,
  finds, searches, counts and the choice of index. They had NULs, odd Unicode, values up to 70 KB
  and numbers up to 2^63 - 1.
- Two minutes of three editors, up to eight builders, drops, `verify` and `flock` backups at once,
  with about 1,000 editors stopped by signals.
- A kill, an I/O error and a full disk at the file system calls of a drop, and of the edit and the
  build that follow one. I also read the order of their syncs.
- On a million orders: builds, drops, a drop during a build, a build beside two flat-out `apply`s,
  deleting nearly all, and `list` piped into `apply`. Also an index on 100,000 notes of 2 KB.
- Odd arguments and JSON lines, a line that's cut short, closed and full standard streams, and an
  empty or zeroed `head`.
- A store behind a link, copied by hard links, inside another store, shared by a group, restored
  from before a drop, and written by three earlier versions.

I didn't try real power cuts, a network disk or a second user's account.

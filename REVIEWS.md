# Reviews

## 2027-01-09, second review, at 123fe30

**One bug was found.** It can lose a reported update, but only if a map's name is changed at a bad moment.

### Bug: if MAP comes to name another map during an update, either map can be ruined
That happens when a link such as `current` is pointed at another map, or a backup is moved into MAP's place. No
document warns against it. Each case below happened in three runs of three, and starts from this:

    forest create a 16384 16384; echo 'grow 0 0 100 100' | forest update a
    forest create b 100 100; ln -s a current

*The long update* is `echo 'grow 0 0 16384 16384' | forest update current &`, which takes a few seconds.

1. **Another map loses a reported update for good, and every writer exits with 0.**
   - Input: leave `b` with a journal, as a full disk would, by
     `(trap '' XFSZ; ulimit -f 8; echo 'grow 0 0 3 1' | forest update b)` in bash. That reports update 1 as "safe in
     the journal", and `check b` says `ok`. Start the long update, run `ln -sfn b current` half a second later, and wait.
   - Right answer: `b` still has its patch of 3 cells. By rule 6 in NOTES.md a reported update is never lost, and
     the long update was made to `a`.
   - What it did: the long update succeeded, with no warning. `b/journal` was gone, and `check`, `patches`, `history`
     and `restore` on `b` all said "the map is damaged: page N is missing".
2. **A kill leaves half an update, and both maps damaged.**
   - Input: run `echo 'grow 0 0 3 1' | forest update b`, with no fault. Start the long update, run
     `ln -sfn b current` half a second later, and `kill` the update once `a/pages` has grown past 1 MB.
   - Right answer: `a` has all of the update or none of it (rule 6), and `b` is as it was.
   - What it did: `status a` and `history a` showed update 2, but `at`, `check` and `restore` said that pages were
     missing. `b` was refused with "its journal was written for other pages". `mv b/journal a/` mended both, but
     NOTES.md only says to move such a journal away, and not that another map may need it.
3. **With no fault at all, `history` shows an update and then drops it.**
   - Input: `cp -r a backup`. Start the long update on `a` itself, and half a second later run
     `mv a old; mv backup a`. Run `history a` while `a/journal` exists, and again once the update has ended.
   - Right answer: the two agree, since NOTES.md says that what `history` shows can't be lost.
   - What it did: the first listed update 2, and the second didn't. The update exited with 0, and was only in `old`.

### What else was tried, all on the built program, and found sound
- 4,950 runs with one system call failed or signalled, at each call from the first use of the map, in `create`,
  `update`, `restore`, a recovery, and a reader with a journal. Each left the old map or the new, and could be run again.
- 1,605 imitation power cuts: a journal beside pages whose 512-byte sectors were old, new, garbled or missing. All
  recovered byte for byte. 856 flipped bits in pages and journals gave no wrong answer, and `check` found each.
- Running out of memory, at 17 limits. Each left the map as it was.
- A picture of 72,000 by 72,000 cells, killed with a journal of 4.7 GB, then read, recovered, split and restored.
- 16,000 updates to forests that are only just connected, with 21,000 splits, against a new model of the identities.
- Spirals, ladders, fishbones, rivers and diagonals of 80,000 tiles or more, with up to 33,000 cuts at once, and
  16,384 edits of one row each. No command took over 8 s.
- Closed and full standard streams, a sender that paused for two minutes, and over 30 spellings of a map's path.

### For the owner to decide
These come on top of the first review's eight points, and are smaller.

1. **A map's path can't end in `/.`.** `status m/.` exits with 2 and "an invalid path", though `.`, `m/` and `m/./`
   work. `create n/. 3 3` fails in the same way, and leaves the folder `n`.
2. **Running out of memory gives exit code 102** and "stopped: Memory". README.md only lists 1, 2 and 3.
3. **The journal doesn't take the pages' permissions.** After `chmod 600 m/pages`, a killed update left its
   journal, which has the changed tiles, with mode 644. To keep a map private, close its folder.

## 2027-01-09, at e12a5fd (with `restore`)

**No bug was found.** The first two points under "For the owner to decide" matter most.

### What was tried, all on the built program
- About 2,300 random maps and 110,000 updates, loads and restores, against a new model written from the
  documents' rules. Reports, `compare`, `history`, `show` and `patches` with `--as-of`, and `check` all agreed.
  Tiles had sides from 1 to 64, and some maps were at the far corner of the largest size.
- 120 restores killed at random, 68 of them leaving a journal. Six writers at once. Pages that couldn't grow, a
  pages file cut short or emptied, maps and edits reached through links or pipes, and a map inside another.
- Maps made by two older versions, then updated, looked back at and restored by this one.
- Odd WHENs, dates, paths, lines of edits and PBM headers.
- Noise, combs, long strips, 2 million edits in one update, and 4,000 updates to one corner. A 16,384-square map of
  17 million patches was killed with a 1.1 GB journal, and recovered.

### For the owner to decide
Each was seen, and breaks no rule that README.md or NOTES.md gives, but could hurt a user.

1. **After a restore, an identity can name a different patch than it did at WHEN.** Notes on it then apply to the
   wrong forest, and `patch ID` answers with no warning. On `create m 12 1`, make three updates:
   `grow 0 0 2 1` with `grow 4 0 6 1`, then `clear 4 0 6 1`, then `grow 0 0 12 1`. Then `restore m 1`.

       at update 1:        1 1 . . 2 2 2 2 2 2 . .
       after the restore:  3 3 . . 1 1 1 1 1 1 . .

   The spec's rule for splits asks for this, and the ticket asks for the first line. The documents say that a
   vanished patch comes back under a *new* identity, which doesn't prepare a user for it. `compare m 1 4` prints
   `became 1 -> 3` and `became 2 -> 1`, so notes have to be moved all at once. Should a restore be exempt from that rule?
2. **The ticket's own case, a cloud over a whole patch, doesn't get its identity back.** On `create m 8 3`, update
   with `grow 0 0 3 1`, then `clear 0 0 4 3`, and `restore m 1`. The patch returns under a new identity, and
   `patch m 1` is refused. Taking a restore back loses identities too: a piece that it had merged gets a new one.
   The ticket asks for the "identities of that time". This is the open question in NOTES.md.
3. **A mistyped year can't be taken back.** After `update m --date 2206-02-01`, both
   `restore m 1 --date 2026-02-01` and every update with a true date are refused, for good. A restore dated 2206
   works, but doesn't lift that. Should a future date be refused, or a restore take the date back too?
4. **Another map's journal is accepted if the headers match.** Take two 8 by 3 maps, one with `grow 0 0 3 1` and
   one with `grow 0 2 3 1`. Put a journal left by the first one's next update beside the second one's pages. The
   second's forest and past silently become the first's, and `check` says `ok`. It takes equal sizes and totals,
   and a copy into a folder that isn't empty.
5. **A copy made during an update answers wrongly, with exit code 0.** With early pages from before a split and
   later ones from after it, `status` said 8 forested, and `patches` listed one patch of 5. `check` refused every such copy.
6. **Readers can hold an update off without limit.** Four loops of `show` kept a one-cell update waiting for all of
   the 30 s that it was given. So did an unread listing of over 128 MB, for 5 s. The message for a long wait
   speaks of WASI and a `.saving~` file, which a user can't act on.
7. **Many very wide clearings in one update are slow.** On the largest map, with 60,000 scattered trees, a clearing
   of 20,000 by 20,000 cells at each took 30 s. Clearings of 100 by 100 changed the same cells in 3 s.
8. **A small restore reads the past of the whole map.** On 4,096 by 4,096 cells of noise, loaded twice, clearing 3
   cells read 0.2 MB, and taking that back read 17 MB. NOTES.md says that rule 7 holds for a restore, which is so
   only if an untouched tile's old cells don't count.

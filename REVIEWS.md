# Reviews

## 2027-01-09, at e12a5fd (with `restore`)

**No bug was found.** The first two points under "For the owner to decide" matter most.

### What was tried, all on the built program
- About 2,300 random maps and 110,000 updates, loads and restores, against a new model written from the
  documents' rules. Reports, `compare`, `history`, `show` and `patches` with `--as-of`, and `check` all agreed.
  Tiles had sides from 1 to 64, and some maps were at the far corner of the largest size.
- 120 restores killed at random, 68 of them leaving a journal. Six writers at once. Pages that couldn't grow, a
  pages file cut short or emptied, maps and edits reached through links or pipes, and a map inside another.
- Maps made by two older versions, then updated, looked back at and restored by this one.
- Odd WHENs, dates, paths, lines of edits and PBM headers.
- Noise, combs, long strips, 2 million edits in one update, and 4,000 updates to one corner. A 16,384-square map of
  17 million patches was killed with a 1.1 GB journal, and recovered.

### For the owner to decide
Each was seen, and breaks no rule that README.md or NOTES.md gives, but could hurt a user.

1. **After a restore, an identity can name a different patch than it did at WHEN.** Notes on it then apply to the
   wrong forest, and `patch ID` answers with no warning. On `create m 12 1`, make three updates:
   `grow 0 0 2 1` with `grow 4 0 6 1`, then `clear 4 0 6 1`, then `grow 0 0 12 1`. Then `restore m 1`.

       at update 1:        1 1 . . 2 2 2 2 2 2 . .
       after the restore:  3 3 . . 1 1 1 1 1 1 . .

   The spec's rule for splits asks for this, and the ticket asks for the first line. The documents say that a
   vanished patch comes back under a *new* identity, which doesn't prepare a user for it. `compare m 1 4` prints
   `became 1 -> 3` and `became 2 -> 1`, so notes have to be moved all at once. Should a restore be exempt from that rule?
2. **The ticket's own case, a cloud over a whole patch, doesn't get its identity back.** On `create m 8 3`, update
   with `grow 0 0 3 1`, then `clear 0 0 4 3`, and `restore m 1`. The patch returns under a new identity, and
   `patch m 1` is refused. Taking a restore back loses identities too: a piece that it had merged gets a new one.
   The ticket asks for the "identities of that time". This is the open question in NOTES.md.
3. **A mistyped year can't be taken back.** After `update m --date 2206-02-01`, both
   `restore m 1 --date 2026-02-01` and every update with a true date are refused, for good. A restore dated 2206
   works, but doesn't lift that. Should a future date be refused, or a restore take the date back too?
4. **Another map's journal is accepted if the headers match.** Take two 8 by 3 maps, one with `grow 0 0 3 1` and
   one with `grow 0 2 3 1`. Put a journal left by the first one's next update beside the second one's pages. The
   second's forest and past silently become the first's, and `check` says `ok`. It takes equal sizes and totals,
   and a copy into a folder that isn't empty.
5. **A copy made during an update answers wrongly, with exit code 0.** With early pages from before a split and
   later ones from after it, `status` said 8 forested, and `patches` listed one patch of 5. `check` refused every such copy.
6. **Readers can hold an update off without limit.** Four loops of `show` kept a one-cell update waiting for all of
   the 30 s that it was given. So did an unread listing of over 128 MB, for 5 s. The message for a long wait
   speaks of WASI and a `.saving~` file, which a user can't act on.
7. **Many very wide clearings in one update are slow.** On the largest map, with 60,000 scattered trees, a clearing
   of 20,000 by 20,000 cells at each took 30 s. Clearings of 100 by 100 changed the same cells in 3 s.
8. **A small restore reads the past of the whole map.** On 4,096 by 4,096 cells of noise, loaded twice, clearing 3
   cells read 0.2 MB, and taking that back read 17 MB. NOTES.md says that rule 7 holds for a restore, which is so
   only if an untouched tile's old cells don't count.

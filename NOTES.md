# Notes

## Rules that must always hold
1. Two cells are in the same patch exactly when forest connects them edge to edge, wherever the
   tile edges fall.
2. When a patch splits, its largest piece keeps its identity, and a tie goes to the piece that
   comes first.
3. An identity names one patch. It lasts while updates happen elsewhere, and is never used again.
4. Every area is exact, and the areas add up to the number of forested cells.
5. A report or a comparison names every split and merger between its two maps, and none that isn't there.
   Comparing one update with the next gives that next update's report, apart from the first line.
6. An update happens whole or not at all, whatever crashes, and one that was reported is never lost.
7. An update reads no cells, old or present, of a tile that it doesn't touch, except for small old tiles that
   share a page of the past's index with one that it does. The only other exception is a restore that takes
   back an update from before format 4, which has no list of its tiles (FORMATS.md).
8. What the map says of an earlier update is exactly what it said at the time, whatever updates or
   crashes came after.
9. Looking back and comparing never change the map.
10. After a restore, a cell is forest exactly if it was forest just after WHEN. A restore is an update, so every
    rule holds for it too, and it can itself be taken back.
11. A command reads and changes only the map that it opened.
12. A journal is only ever applied to the pages that it was written for. FORMATS.md gives the limits for
    maps with no stamp and for torn headers.

## Other rules
### Identities
- Identities count up from 1. New patches of one update are numbered in reading order: the top row first,
  and then from the left.
- Only the maps before and after an update are compared, so a patch that's cut and bridged at once hasn't split.
  A piece that regrows at once may end up the larger patch, and still get the new identity.
- In a merger, a patch's size is the number of cells that it brings. If its largest piece merges into something
  larger, its identity ends, and no other piece gets it.
- A patch has `vanished` exactly when all of its cells are cleared, even if forest grows beside it. So in a
  comparison, one whose identity has moved off cells that are still forest may have `became` and `appeared`,
  but no `vanished`.
- The cell that's printed for a patch is its first when it gets a new identity. Later updates may
  move it to any cell of the patch.

### Edits and dates
- A line of edits ends in LF, CR LF or CR.
- One bad line, or one cell outside the map, refuses the whole update.
- Edits that leave every cell as it was print `no change`, and aren't counted as an update. So an
  update that was interrupted can be run again. They record no date, but a date that isn't allowed still
  refuses them.
- A date that's both too early and in the future is refused as future.
- An update is refused if one rectangle of growth or one picture covers more tiles than there are
  kilobytes of memory. A whole update has no limit, so it can still fill the machine. One that runs out
  of memory before its commit leaves the map as it was.

### The past and restores
- A WHEN that's all digits is a number, however long, and one with a sign is malformed. A date never
  means an update that has no date.
- `compare` orders FROM and TO by the updates that they mean, so two dates that mean one update may come
  in either order.
- The past takes room in proportion to what changed, and is never dropped. Looking back at a cell or a
  small window reads neither the whole map nor every update since.
- If a map has updates from before format 3, which began to keep the past, a WHEN before the last of those is
  refused with that update's number, even in a restore to 0.
- A restore touches the tiles whose cells have changed since WHEN, even if they've changed back.
- In a restore's merger, the identity that the patch had at WHEN stays if it arrives, unless the largest to
  arrive is the largest piece of a split (rule 2). An identity whose cells the restore all clears is gone (rule 3).
- A restore prints `no change` if the cells are as they were at WHEN, even if the identities aren't.

### Files and crashes
- A command opens MAP before it reads any input. MAP may be a link, but `pages` and `journal` may not.
- If a commit reaches the journal but its pages can't be written, the command warns and succeeds.
  Readers see the update, and the next writer finishes it, even if its own update is then refused.
- An update may have been committed though its command failed or was killed. `history` tells, and
  what it shows can't be lost: a reader that finds a journal syncs it first, and fails if the disk does.
- A journal that's left from another update or another map is refused as "written for other pages",
  and neither file is changed. Move it away and run `check`, but never delete any other journal. That goes
  for a copy of the map too, once either has been updated without the other, even by the same edits.
- Copy a map with its journal, into an empty folder. `flock -s MAP cp -r MAP COPY` keeps updates out meanwhile.
  Run `check` on any other copy, since other commands may answer from its mixed pages, or build on them.
- Once this program has created or updated a map, those that wrote earlier formats call it damaged.

### Taking turns
- Commands wait for an update that's in progress. An update waits for the readers that are in, and new ones
  wait behind it. If those take over 4 s, it lets others in for as long again, and then tries for twice as long,
  so a reader that's stuck doesn't shut the other readers out for good. It also lets them in if the map is
  still held once the readers have left, as by `flock -s`.
- After 10 s a waiting command says "the map is in use", once, and goes on waiting. Looking needs no right to write.
- A command lets go of the map before it prints, so a loop over its output can update the map. Only a
  listing of over 128 MB is printed sooner, and holds updates up until it's read.

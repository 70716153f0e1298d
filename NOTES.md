# Notes

## Open questions about the spec
- **Does rule 15 forbid reading a page that two tiles share?** A tile's old cells are kept in the past's index
  if they take under 1 KB, so the page that a restore reads for one tile can have a few neighbors' too. It doesn't
  look at them, and an update reads the same page. That's taken to be allowed, since a page for each old tile
  would more than double what a small clearing adds to a solid forest.

## Rules that must always hold
1. Two cells are in the same patch exactly when forest connects them edge to edge, wherever the
   tile edges fall.
2. When my patch splits, its largest piece keeps its identity, and a tie goes to the piece that
   comes first.
3. An identity names one patch. It lasts while updates happen elsewhere, and is never used again.
4. Every area is exact, and the areas add up to the number of forested cells.
5. Every split and merger is reported, and none is reported that didn't happen.
6. An update happens whole or not at all, whatever crashes, and one that was reported is never lost.
7. An update never rereads the cells of a tile that it doesn't touch.
8. What the map says of an earlier update is exactly what it said at the time, whatever updates or
   crashes came after.
9. A comparison names every split and merger between its two maps, and none that isn't there. For one
   update and the next, its lines after the first are that next update's report.
10. Looking back and comparing never change the map.
11. After a restore, a cell is forest exactly if it was forest just after WHEN.
12. A restore can itself be taken back, by restoring to the update before it.
13. A command reads and changes only the map that it opened.
14. A journal is only ever applied to the pages that it was written for. README.md gives the limits for
    older maps and torn headers.
15. A restore reads no cells, old or present, of a tile that it doesn't touch, unless it takes back an older
    program's update.

## Other rules
- In a merger, of the identities that arrive, the one that brings the most cells stays, with ties settled
  by position. A piece's position is its first cell in reading order: the top row first, then the left.
- Only the maps before and after an update are compared. A piece is all the cells of one old patch that
  end up in one new patch, so new growth doesn't count toward its size, and a patch that's cut and bridged
  at once hasn't split. If the largest piece merges into something larger, the identity ends, and no other
  piece gets it. So a piece that regrows at once may end up the larger patch, and still get the new identity.
- Identities count up from 1. New patches of one update are numbered in reading order.
- A patch that's wholly cleared has vanished, even if the same update grows forest beside it. In a
  comparison, as in a report, a patch has `vanished` only when all of its cells are cleared. So one whose identity
  has moved off cells that are still forest may have `became` and `appeared`, but no `vanished`.
- A restore is an update, so rules 1 to 9 hold for it, and it touches the tiles whose cells have changed since
  WHEN, even if they've changed back. Identities pass as in any update, but for mergers: there the identity
  that the patch had at WHEN stays if it arrives, however few cells it brings. It only gives way if the largest
  to arrive is the largest piece of a split (rule 2). An identity that has ended, or whose cells the restore
  all clears, is gone (rule 3).
- A restore prints `no change` if the cells are as they were at WHEN, even if the identities aren't.
- Edits that leave every cell as it was print `no change`, and aren't counted as an update. So an
  update that was interrupted can be run again. They record no date.
- Once a map has a dated update, one with an earlier date or with none is refused, even if it would
  change nothing. The same date again is fine. A date that's both too early and in the future is refused as
  future. Like any refused update, it still finishes an earlier one that was left in the journal.
- A WHEN that's all digits is a number, however long, and one with a sign is malformed. A date never
  means an update that has no date.
- `compare` orders FROM and TO by the updates that they mean, so two dates that mean one update may come
  in either order.
- The past takes room in proportion to what changed, and is never dropped. Looking back at a cell or a
  small window reads neither the whole map nor every update since.
- A map from an older program can be looked at as far back as that program's last update, and an earlier
  WHEN is refused with that update's number, even in a restore to 0. Once this program has created or
  updated a map, older ones call it damaged.
- A line of edits ends in LF, CR LF or CR.
- One bad line, or one cell outside the map, refuses the whole update.
- The cell that's printed for a patch is its first when it gets a new identity. Later updates may
  move it to any cell of the patch.
- If a commit reaches the journal but its pages can't be written, the command warns and succeeds.
  Readers see the update, and the next writer finishes it. So copy a map with its journal, into an
  empty folder.
- A journal that's left from another update or another map is refused as "written for other pages",
  and neither file is changed. Move it away and run `check`, but never delete any other journal. That goes
  for a copy of the map too, once either has been updated without the other, even by the same edits.
- A command opens MAP once, before it reads any input, and keeps to that folder wherever it's moved. MAP
  may be a link, but `pages` and `journal` may not.
- `flock -s MAP cp -r MAP COPY` keeps updates out while a map is copied. Run `check` on any other copy,
  since other commands may answer from its mixed pages, or build on them.
- An update may have been committed though its command failed or was killed. `history` tells, and
  what it shows can't be lost: a reader that finds a journal syncs it first, and fails if the disk does.
- Commands wait for an update that's in progress. An update waits for the readers that are in, and new ones
  wait behind it. If those take over 4 s, it lets others in for as long again, and then tries for twice as long,
  so a reader that's stuck doesn't shut the other readers out for good. It also lets them in if the map is
  still held once the readers have left, as by `flock -s`.
- After 10 s a waiting command says "the map is in use", once, and goes on waiting. Looking needs no right to write.
- A command lets go of the map before it prints, so a loop over its output can update the map. Only a
  listing of over 128 MB is printed sooner, and holds updates up until it's read.
- An update is refused if one rectangle of growth or one picture covers more tiles than there are
  kilobytes of memory. A whole update has no limit, so it can still fill the machine. One that runs out
  of memory before its commit leaves the map as it was.

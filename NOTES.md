# Notes

## Open questions about the spec
- **Which patch keeps its identity in a merger?** The spec doesn't say. It mirrors a split here: of
  the identities that arrive, the one that brings the most cells stays, with ties settled by position.
- **What is "position"?** A piece's first cell in reading order: the top row first, then the left.
- **What is a piece when one update both clears and regrows?** Only the maps before and after the
  update are compared. A piece is all the cells of one old patch that end up in one new patch, so
  new growth doesn't count toward its size, and a patch that's cut and bridged at once hasn't split.
  If the largest piece merges into something larger, the identity ends, and no other piece gets it.
  So a piece that regrows at once may end up the larger patch, and still get the new identity.
- **Should a waiting update go ahead of new readers?** It doesn't, so readers that keep overlapping hold
  it off for as long as they do. If it did, one long `check` and an update would stall every reader.
- **Should a whole update have a limit on memory?** Only each rectangle has one, and a loose one (below),
  so an update can still fill the machine. A tighter limit would refuse some that fit.
- **Should every command notice a copy that was made during an update?** Others than `check` may answer
  from its mixed pages, or build on them. To stop that, each page would have to name its update, which
  is a new file format.

## Rules that must always hold
1. Two cells are in the same patch exactly when forest connects them edge to edge, wherever the
   tile edges fall.
2. When my patch splits, its largest piece keeps its identity, and a tie goes to the piece that
   comes first.
3. An identity names one patch. It lasts while updates happen elsewhere, and is never used again.
4. Every area is exact, and the areas add up to the number of forested cells.
5. Every split and merger is reported, and none is reported that didn't happen.
6. An update happens whole or not at all, whatever crashes, and one that was reported is never lost.
7. An update never rereads the cells of a tile that it doesn't touch.

## Other rules
- Identities count up from 1. New patches of one update are numbered in reading order.
- A patch that's wholly cleared has vanished, even if the same update grows forest beside it.
- Edits that leave every cell as it was print `no change`, and aren't counted as an update. So an
  update that was interrupted can be run again.
- A line of edits ends in LF, CR LF or CR.
- One bad line, or one cell outside the map, refuses the whole update.
- The cell that's printed for a patch is its first when it gets a new identity. Later updates may
  move it to any cell of the patch.
- If a commit reaches the journal but its pages can't be written, the command warns and succeeds.
  Readers see the update, and the next writer finishes it. So copy a map with its journal, into an
  empty folder.
- A journal that's left from another update or another map is refused as "written for other pages",
  and neither file is changed. Move it away and run `check`, but never delete any other journal. It's
  known by the map's header (its size, totals and roots), and one from the first version is trusted.
- `flock -s MAP cp -r MAP COPY` keeps updates out while a map is copied. Run `check` on any other copy.
- An update may have been committed though its command failed or was killed. `history` tells, and
  what it shows can't be lost: a reader that finds a journal syncs it first, and fails if the disk does.
- Commands wait for an update that's in progress, and an update waits for the readers.
- A command lets go of the map before it prints, so a loop over its output can update the map. Only a
  listing of over 128 MB is printed sooner, and holds updates up until it's read.
- An update is refused if one rectangle of growth or one picture covers more tiles than there are
  kilobytes of memory. One that runs out of memory before its commit leaves the map as it was.

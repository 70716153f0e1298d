# Forest Patches Across Tiles

`forest` keeps a map of forested and cleared cells in files, up to 2,147,483,648 cells on a side.
Each connected patch has a lasting identity and an exact area. Every update is one journaled commit,
which reports its splits and mergers without rereading the cells of tiles that it doesn't touch.
The map keeps its past, so you can look at it as it was, compare any two of its updates, and take back
a mistaken one.

Build it with `stet build -o forest`. Then:

    $ ./forest create woods 100000 100000
    $ echo 'grow 0 0 200 100' | ./forest update woods
    update 1: 0 cleared, 20000 grown, 20000 forested
    appeared 1
    area 1 0 -> 20000
    $ echo 'clear 80 0 2 100' | ./forest update woods
    update 2: 200 cleared, 0 grown, 19800 forested
    split 1 -> 1 2
    area 1 20000 -> 11800
    area 2 0 -> 8000
    $ ./forest patches woods
    patch 1 area 11800 at 82 0
    patch 2 area 8000 at 0 0
    $ ./forest show woods 78 0 6 2
    2 2 . . 1 1
    2 2 . . 1 1
    $ echo 'grow 80 50 2 1' | ./forest update woods
    update 3: 0 cleared, 2 grown, 19802 forested
    merged 1 2 -> 1
    area 1 11800 -> 19802
    area 2 8000 -> 0
    $ ./forest at woods 0 0 --as-of 2
    patch 2 area 8000 at 0 0
    $ ./forest compare woods 1 3
    compare 1 to 3: 198 cleared, 0 grown, 19802 forested
    area 1 20000 -> 19802
    $ ./forest restore woods 1
    update 4: 0 cleared, 198 grown, 20000 forested
    area 1 19802 -> 20000
    $ ./forest check woods
    ok: 1 patches, 20000 forested

## Commands
MAP is a folder, and a command keeps to the one that it opened, even if that's moved or a link to it is
repointed. X counts from 0 at the left, and Y from 0 at the top.

| Command | What it does |
|-|-|
| `create MAP WIDTH HEIGHT [--tile SIDE]` | Makes a map with no forest. A tile's side is 1 to 64, and 64 by default |
| `update MAP [FILE]` | Applies lines of `clear X Y [WIDTH HEIGHT]` and `grow X Y [WIDTH HEIGHT]`, in order, as one update. It reads standard input if there's no FILE, and `#` begins a comment |
| `load MAP PICTURE [--left X] [--top Y]` | Makes the cells under a PBM picture (P1 or P4) match it, as one update. Black is forest |
| `restore MAP WHEN [--date YYYY-MM-DD]` | Puts the forest back as it was just after WHEN, as one update |
| `patches MAP`, `patch MAP ID`, `at MAP X Y` | Prints every patch, one patch, or the patch at a cell, with its area and one of its cells |
| `show MAP X Y WIDTH HEIGHT` | Prints each cell's patch, or a dot if it's cleared |
| `compare MAP FROM TO` | Prints what changed between two WHENs, as a report does |
| `history MAP [--from NUMBER]` | Prints past updates' reports again |
| `status MAP` | Prints the map's size and totals |
| `check MAP` | Reads the whole map, checks its patches against its cells, and finds damage in its past |

A report has lines for `split`, `merged`, `appeared` and `vanished`, and an `area` line for each patch
whose area changed, where 0 means that there's no such patch. After a split the largest piece keeps
the identity, and so does the largest patch in a merger. A tie goes to the one whose first cell is
higher up, or else further left. Growth in the same update doesn't count toward a size.

`update` and `load` take `--date YYYY-MM-DD`, the day that the forest was observed, which goes in the
report. Once a map has a dated update, one with an earlier date or with none is refused. So is a date later
than tomorrow, in UTC by the machine's clock, unless it's the date of the map's latest update. That's the only
guard against a mistyped date: any other goes unnoticed, and shuts out the dates before it for good.

`status`, `patches`, `patch`, `at` and `show` take `--as-of WHEN`, and answer as they would have just
after that update. WHEN is an update's number, with 0 for the empty map, or a date, which means the last
update dated on or before it, and may be in the future. A map from an older program goes back as far as
that program's last update.

`compare` looks only at its two maps, so a cut that has healed is no split. After the mergers, it prints
`became OLD -> NEW` where all that's left of a patch is in one with another identity, which has no other
old patch's cells. A patch whose cells were all cleared, but whose identity lives on in new forest, has
both `vanished` and `appeared`.

`restore` brings back the cells, patches and areas of WHEN, and 0 clears the map. It's the map's next
update, with a report and a `--date` like any other, so restoring to the update before it takes it back.
Give it the mistaken update's date, and looking back at that day shows the corrected forest. If every cell
is already as it was, it prints `no change`.

**A restore doesn't bring back every identity.** Pieces that it joins up get the identity that their patch
had at WHEN, if one of them still has it, even the smallest. But an identity is never used again, so a patch
that had vanished or merged since comes back under a new one, and a split's largest piece still keeps its own.
So **after a restore, an identity can name a different patch than it did at WHEN.** To move your notes,
`compare` WHEN with the restore: it prints `became OLD -> NEW` for each such patch. Move them all at once,
since `became 1 -> 3` may come with `became 2 -> 1`.

[NOTES.md](NOTES.md) has the finer points, and says how to copy a map safely.

The exit code is 1 for a request that's refused, 2 for bad arguments or a failed read or write, and
3 for a damaged map.

## How it works
`MAP/pages` has checksummed pages of 4 KB. Each tile with any forest has one, with its cells and their
local patch numbers. Four B+ trees hold the tiles' page numbers, the graph, the patches and the
history. A commit is saved whole in `MAP/journal` before any page is overwritten.

[FORMATS.md](FORMATS.md) lists the formats, and says which pages a journal is used with.

An update renumbers its tiles, and relinks them from the edge labels that the graph keeps. Then it
follows the graph out from each change, only until it knows what came apart ([src/search.stet](src/search.stet)).
So it walks the pieces that break off or change identity, but usually not the rest of a vast patch.

The same commit keeps the values that the update replaces: the totals, the cells of the tiles that
changed, the identities of their local patches, and the patches' records ([src/past.stet](src/past.stet)).
Each tile's and each patch's old values are kept together, so looking back is a lookup for each, and a
date is found by binary search. One small clearing adds about 2 KB in a solid forest, and 16 KB in a
checkerboard. `compare` visits every tile, but only reads the cells of those that changed.
Each update also lists the tiles that it changes, so `restore` reads and repaints just those that have
changed since WHEN, and a small one costs about what a small update does. Older programs kept no lists, so
taking back one of their updates reads the past of every tile.

On a map of 16,384 by 16,384 cells with 59,000 patches, loading it all took 10 s and 350 MB of memory,
one small clearing under 10 ms, and 100 scattered edits 20 ms. An update is held in memory until it
commits, so load a larger map as several pictures. On a map of that size, a restore took under 10 ms to take
back a small clearing, and 9 s and 380 MB to take back a whole picture. A restore can't be made in parts.

## What's proved, and what isn't
The steps of an update are proved one by one, and a restore takes the same steps. It's only tested that
each step is given the right input, and that its result is what's stored. So it's tested, and not proved,
that the whole map ends up with the right patches, identities and areas.

Below, a *local patch* is forest that's connected within one tile, and a *link* joins two of those across a
tile's edge. A *piece* is all the cells of one old patch that end up in one new patch. The proofs take the
stored links, tile edges and count of identities to be sound, which `check` audits.

**Proved**
- *Edits.* Growth or a picture reaches every tile under it. A clearing reaches every tile under it that an
  earlier edit of the update reached. In a tile, an edit sets all of its own cells as it says, and no others.
  Reading the edits or the picture, keeping their order, and finding the other forested tiles under a clearing
  are only tested.
- *Restores.* Given the cells that a tile had, a restore sets just that tile, to just those cells. Finding the
  tiles that have changed, and their old cells, is only tested.
- *A tile.* Two cells are in one local patch exactly when forest connects them edge to edge within
  the tile. Each local patch's area and first cell are exact. Every tile fits in a page, and reads
  back from its bytes as it was.
- *Links.* After a tile changes, its links to each neighbor, and theirs back, join just the local patches
  whose cells share an edge. Every tile whose links change is passed on to be saved.
- *The search for what split or merged.* A local patch that has lost a cell is never taken to be unchanged.
  Each new one is joined to all that it's linked to, and so is every other that the search reaches, except
  where it stops. Those that are joined get one identity, and those that it never reaches keep theirs.
  Each area is the exact sum of the parts that were reached and the part that was left unseen.
  It's only tested that the search starts from the right places, that it never joins what's apart, and
  that what it leaves unexplored of a patch is still connected.
- *Splits and ties.* Only a patch's largest piece can keep its identity. A tie goes to the piece that comes
  first in reading order, on a map of any width. If a patch has any cells left, its identity only ends when
  that piece merges with one at least as large, or by the next rule.
- *Mergers in a restore.* A piece is marked if its identity is the one that the merged patch had at WHEN.
  If it's also its own patch's largest piece, that identity stays, unless the largest piece of a split is
  in the merger too and is at least as large. A split's largest piece only loses its identity in a merger
  with one at least as large. It's only tested that the right pieces are marked, and that none is marked
  in an `update` or a `load`.
- *New identities.* A patch's identity either comes from one of its pieces, or is new, from a count that the
  update moves past it. No two patches of an update get the same one. It's only tested that the count
  reaches the next update, so that no identity is used again, and that new ones go in reading order.
- *Reports.* Given the areas, and which old patches have cells in which new ones, a report has every
  split, merger, `became`, appearance, vanishing and change of area, and none that didn't happen. Each split and
  merger names just its own patches. The order and the wording are only tested.
- *Comparisons.* Their lines come from the same proved step as a report's. Given one tile's patches at both
  times, its counts of cleared and grown cells are exact, and so is which old patches have cells in which new ones.
  Finding the tiles and their patches, and skipping the cells of those that didn't change, are only tested.
- *Dates.* Once a map has saved a date, an update with an earlier one or with none is refused, even if it would
  change nothing. So is one dated later than tomorrow by the clock, unless that's the map's own date. No other is
  refused for its date. An update's own date goes in its commit and its report.
  That the date reaches the next update is only tested.
- *Looking changes nothing.* Only `create`, `update`, `load` and `restore` make any of the calls by which
  the program writes, cuts or removes a file.
- *One map.* A command opens at most one folder by its name. Apart from its edits or its picture, it reaches
  every file from that open folder.
- *Untouched tiles.* An update only asks for the cells of tiles that its edits' rectangles touch.
  That no other tile's page is read to answer is only tested. The proof leaves out what's read of the past.
- *The journal's order.* No page is overwritten until a journal has been durably saved, in a commit or
  in recovery, and no update prints its report before that. The pages are synced before the journal is
  removed. If a journal is found, a writer finishes it first, and a reader makes it durable before answering.
  It's only tested that the journal holds the whole update, that the next command finds it, and that this
  order survives a crash.

**Checked as it runs**
- Every page and journal that's read has to match its checksum, and a page has to be of the right kind.
- A journal has to have been written for the map's pages, within the limits in FORMATS.md. It's proved
  that none is finished or looked through without passing that check.
- A tile that's changed, or shown as it is now, has to agree with the graph.
- A comparison is refused unless its cleared and grown cells account for the two maps' totals.
- An update is refused unless the areas change by just as much as the number of forested cells. It's
  proved that no update is committed without passing that check.

**Only tested**
- Patches, identities, areas and reports across tiles, against a model that floods the whole map, with
  tiles of several sizes, and with the pages of all untouched tiles garbled during each update. Maps
  of up to 67 million forested cells go through the built program.
- That looking back gives what the map said at the time, also after crashes and kills, and that a date
  means the right update. Comparisons are tested against the model, and against the next update's report.
- That a whole restore brings back just the cells of WHEN, uses no identity again, and can be taken back.
  It's tested against the model, under faults, and beside other commands.
- That a restore needs no page of a tile that hasn't changed since WHEN, old or present. But old cells of under
  1 KB are kept in the past's index, beside those of a few other tiles, and an update or a restore reads that
  page whole.
- That a small clearing adds kilobytes, and that looking back at a cell reads few pages.
- Recovery from a kill, a power cut or a failing disk, a power cut during recovery, and commands that
  run at the same time.
- That a command gives the same result, and leaves the other map alone, if two are swapped at any of its steps.
- That the check on a journal accepts just its own pages, among maps and copies that look alike.
- That readers who keep overlapping only hold an update off for about one of their runs, or a few if each takes
  over 4 s. And that `flock -s MAP` keeps updates out, and lets readers in while they wait.
- That a copy with pages from two versions causes no panic, and only passes `check` if it can be used.
- That a command whose output isn't being read holds no update up, to a limit of 128 MB.
- That small updates to a vast patch read few pages, and that freed pages are used again.
- That a small map from the first version, with a journal, can still be read and updated, and looked
  at as of its last update.
- The B+ tree, the page and picture formats, and the commands.
- `check`, with a forged map for each fault that it names. Only its adding up of the areas is proved.

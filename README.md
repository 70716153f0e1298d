# Forest Patches Across Tiles

`forest` is for researchers who follow a forest as it's cleared and regrows, and need to know when a patch breaks
apart. It keeps a map of forested and cleared cells in a folder. A *patch* is all the forest that's connected edge
to edge, and each one has a lasting identity and an exact area. You tell the program what has changed, and it
reports which patches split, merged, appeared or vanished. It also keeps the map's past, so you can look at the
forest as it was, compare any two times, and take back a mistake.

## An example
Build the program with `stet build -o forest`. Then make a map, and plant a forest of 200 by 100 cells in its top
left corner:

    $ ./forest create woods 100000 100000
    $ echo 'grow 0 0 200 100' | ./forest update woods
    update 1: 0 cleared, 20000 grown, 20000 forested
    appeared 1
    area 1 0 -> 20000

A road that's 2 cells wide cuts it in two. The larger piece is still patch 1, and the other becomes patch 2:

    $ echo 'clear 80 0 2 100' | ./forest update woods
    update 2: 200 cleared, 0 grown, 19800 forested
    split 1 -> 1 2
    area 1 20000 -> 11800
    area 2 0 -> 8000
    $ ./forest patches woods
    patch 1 area 11800 at 82 0
    patch 2 area 8000 at 0 0
    $ ./forest show woods 78 0 6 2
    2 2 . . 1 1
    2 2 . . 1 1

Trees grow across the road, and the patches merge:

    $ echo 'grow 80 50 2 1' | ./forest update woods
    update 3: 0 cleared, 2 grown, 19802 forested
    merged 1 2 -> 1
    area 1 11800 -> 19802
    area 2 8000 -> 0

You can still ask about an earlier update, compare two of them, or put the forest back as it was:

    $ ./forest at woods 0 0 --as-of 2
    patch 2 area 8000 at 0 0
    $ ./forest compare woods 1 3
    compare 1 to 3: 198 cleared, 0 grown, 19802 forested
    area 1 20000 -> 19802
    $ ./forest restore woods 1
    update 4: 0 cleared, 198 grown, 20000 forested
    area 1 19802 -> 20000
    $ ./forest check woods
    ok: 1 patches, 20000 forested

## Commands
MAP is a folder, and a command keeps to the one that it opened, even if that's moved or a link to it is
repointed. X counts from 0 at the left, and Y from 0 at the top. WHEN is an update's number, with 0 for the empty
map, or else a date, which means the last update dated on or before it, and may be in the future.

| Command | What it does |
|-|-|
| `create MAP WIDTH HEIGHT [--tile SIDE]` | Makes a map with no forest. A tile's side is 1 to 64, and 64 by default |
| `update MAP [FILE]` | Applies lines of `clear X Y [WIDTH HEIGHT]` and `grow X Y [WIDTH HEIGHT]`, in order, as one update. It reads standard input if there's no FILE, and `#` begins a comment |
| `load MAP PICTURE [--left X] [--top Y]` | Makes the cells under a PBM picture (P1 or P4) match it, as one update. Black is forest |
| `restore MAP WHEN` | Puts the forest back as it was just after WHEN, as one update |
| `patches MAP`, `patch MAP ID`, `at MAP X Y` | Prints every patch, one patch, or the patch at a cell, with its area and one of its cells |
| `show MAP X Y WIDTH HEIGHT` | Prints each cell's patch, or a dot if it's cleared |
| `compare MAP FROM TO` | Prints what changed between two WHENs, as a report does |
| `history MAP [--from NUMBER]` | Prints past updates' reports again |
| `status MAP` | Prints the map's size and totals |
| `check MAP` | Reads the whole map, checks its patches against its cells, and finds damage in its past |

[NOTES.md](NOTES.md) has the finer points, and says how to copy a map safely.

### Reports and identities
A report has lines for `split`, `merged`, `appeared` and `vanished`, and an `area` line for each patch
whose area changed, where 0 means that there's no such patch. After a split the largest piece keeps
the identity, and so does the largest patch in a merger. A tie goes to the one whose first cell is
higher up, or else further left. Growth in the same update doesn't count toward a size.

### Dates
`update`, `load` and `restore` take `--date YYYY-MM-DD`, the day that the forest was observed, which goes in the
report. Once a map has a dated update, one with an earlier date or with none is refused. So is a date later
than tomorrow, in UTC by the machine's clock, unless it's the date of the map's latest update. That's the only
guard against a mistyped date: any other goes unnoticed, and shuts out the dates before it for good.

### Looking back
`status`, `patches`, `patch`, `at` and `show` take `--as-of WHEN`, and answer as they would have just after that
update. If a map was begun by a version of the program that kept no past, it goes back as far as that version's
last update.

`compare` looks only at its two maps, so a cut that has healed is no split. After the mergers, it prints
`became OLD -> NEW` where all that's left of a patch is in one with another identity, which has no other
old patch's cells. A patch whose cells were all cleared, but whose identity lives on in new forest, has
both `vanished` and `appeared`.

### Taking back a mistake
`restore` brings back the cells, patches and areas of WHEN, and 0 clears the map. It's the map's next
update, with a report like any other, so restoring to the update before it takes it back.
Give it the mistaken update's date, and looking back at that day shows the corrected forest. If every cell
is already as it was, it prints `no change`.

**A restore doesn't bring back every identity.** Pieces that it joins up get the identity that their patch
had at WHEN, if one of them still has it, even the smallest. But an identity is never used again, so a patch
that had vanished or merged since comes back under a new one, and a split's largest piece still keeps its own.
So **after a restore, an identity can name a different patch than it did at WHEN.** To move your notes,
`compare` WHEN with the restore: it prints `became OLD -> NEW` for each such patch. Move them all at once,
since `became 1 -> 3` may come with `became 2 -> 1`.

### Exit codes
A command exits with 1 if the request is refused, with 2 for bad arguments or a failed read or write, and with 3
if the map is damaged. If it runs out of memory, it exits with 102.

### Keeping a map private
To keep a map private, close its folder to others, as with `chmod 700 MAP`. It isn't enough to protect the file
`pages`, since each update also writes its tiles to a journal, and that doesn't take the pages' permissions.

## Size and speed
A map can be up to 2,147,483,648 cells on a side. An update is held in memory until it commits, so load a large
map as several pictures. A restore can't be made in parts.

On a map of 16,384 by 16,384 cells with 59,000 patches, loading it all took 10 s and 350 MB of memory. One small
clearing took under 10 ms, and 100 scattered edits took 20 ms. A restore took under 10 ms to take back a small
clearing, and 9 s and 380 MB to take back a whole picture.

## How it works
The map is cut into square tiles, and each tile with any forest is stored in a page of its own. A *local patch* is
forest that's connected within one tile, and a stored graph has a *link* wherever two of those touch across a
tile's edge.

An update renumbers the local patches of the tiles that it touches, and repairs their links, without reading the
cells of other tiles. Then it searches the graph out from each change, only until it knows what came apart
([src/search.stet](src/search.stet)). So it walks the pieces that break off or change identity, but usually not
the rest of a vast patch. All of its changes are saved in a journal before any page is overwritten, so a crash
leaves the whole update or none of it.

The same commit keeps the values that the update replaces ([src/past.stet](src/past.stet)). Each tile's and each
patch's old values are kept together, so looking back is a lookup for each. One small clearing adds about 2 KB in
a solid forest, and 16 KB in a checkerboard. `compare` visits every tile, but only reads the cells of those that
changed. Each update also lists the tiles that it changes, so `restore` repaints just those that have changed
since WHEN.

[FORMATS.md](FORMATS.md) describes the files, the earlier formats that still open, and how a journal is matched
to its map.

## What's proved, and what's only tested
The steps of an update are proved one by one, and a restore takes the same steps. It's only tested that
each step is given the right input, and that its result is what's stored. So **it's tested, and not proved,
that the whole map ends up with the right patches, identities and areas.**

### Proved
The proofs take the stored links, tile edges and count of identities to be sound, which `check` audits. A *piece*
is all the cells of one old patch that end up in one new patch.

- *Edits.* Growth or a picture reaches every tile under it. A clearing reaches every tile under it that an
  earlier edit of the update reached. In a tile, an edit sets all of its own cells as it says, and no others.
- *Untouched tiles.* An update only asks for the present cells of tiles that its edits' rectangles touch.
- *A tile.* Two cells are in one local patch exactly when forest connects them edge to edge within
  the tile. Each local patch's area and first cell are exact. Every tile fits in a page, and reads
  back from its bytes as it was.
- *Links.* After a tile changes, its links to each neighbor, and theirs back, join just the local patches
  whose cells share an edge. Every tile whose links change is passed on to be saved.
- *The search.* A local patch that has lost a cell is never taken to be unchanged.
  Each new one is joined to all that it's linked to, and so is every other that the search reaches, except
  where it stops. Those that are joined get one identity, and those that it never reaches keep theirs.
  Each area is the exact sum of the parts that were reached and the part that was left unseen.
- *Splits and ties.* Only a patch's largest piece can keep its identity. A tie goes to the piece that comes
  first in reading order, on a map of any width. If a patch has any cells left, its identity only ends when
  that piece merges with one at least as large, or with one that a restore has marked.
- *New identities.* A patch's identity either comes from one of its pieces, or is new, from a count that the
  update moves past it. No two patches of an update get the same one.
- *Restores.* Given the cells that a tile had, a restore sets just that tile, to just those cells. If a patch's
  largest piece is marked as having the identity that the merged patch had at WHEN, that identity stays, unless
  the largest piece of a split is in the merger too and is at least as large. A split's largest piece only loses
  its identity in a merger with one at least as large.
- *Reports.* Given the areas, and which old patches have cells in which new ones, a report has every
  split, merger, `became`, appearance, vanishing and change of area, and none that didn't happen. Each split and
  merger names just its own patches.
- *Comparisons.* Their lines come from the same proved step as a report's. Given one tile's patches at both
  times, its counts of cleared and grown cells are exact, and so is which old patches have cells in which new ones.
- *Dates.* Once a map has saved a date, an update with an earlier one or with none is refused, even if it would
  change nothing. So is one dated later than tomorrow by the clock, unless that's the map's own date. The check
  of dates refuses no other. An update's own date goes in its commit and its report.
- *Files.* Only `create`, `update`, `load` and `restore` make any of the calls by which the program writes, cuts
  or removes a file. A command opens at most one folder by its name. Apart from its edits or its picture, it
  reaches every file from that open folder.
- *The journal.* No page is overwritten until a journal has been durably saved, in a commit or
  in recovery, and no update prints its report before that. The pages are synced before the journal is
  removed. If a journal is found, a writer finishes it first, and a reader makes it durable before answering.
- *The audit.* The step of `check` that adds up the areas only passes if they equal the count of forested cells.

### Checked as the program runs
- Every page and journal that's read has to match its checksum, and a page has to be of the right kind.
- A journal has to have been written for the map's pages, within the limits in FORMATS.md. It's proved
  that none is finished or looked through without passing that check.
- A tile that's changed, or shown as it is now, has to agree with the graph.
- A comparison is refused unless its cleared and grown cells account for the two maps' totals.
- An update is refused unless the areas change by just as much as the number of forested cells. It's
  proved that no update is committed without passing that check.

### Only tested
- *The whole map.* Patches, identities, areas and reports agree with a slow model that floods the whole map, with
  tiles of several sizes. Maps of up to 67 million forested cells go through the built program.
- *Edits.* Lines and pictures are read correctly, edits keep their order, and a clearing finds all the forested
  tiles under it.
- *Untouched tiles.* An update works with the pages of all other tiles garbled, and a restore needs none of their
  old pages either. But old cells of under 1 KB are kept in the past's index, beside those of a few other tiles,
  and an update or a restore reads that page whole.
- *The search.* It starts from the right places and never joins what's apart, and what it leaves unexplored of a
  patch is still connected.
- *New identities.* The count reaches the next update, so no identity is used again. New ones go in reading order.
- *Restores.* A restore finds the tiles that have changed and their old cells, and marks the right pieces, while
  an `update` or a `load` marks none. As a whole, it brings back just the cells of WHEN, and can be taken back.
- *Reports.* Their lines have the right order and wording.
- *Comparisons.* They find the right tiles and patches, though they skip the cells of tiles that didn't change.
  They agree with the model, and with the next update's report.
- *Dates.* An update's date reaches the next update, and a date given as WHEN means the right one.
- *Looking back.* It gives what the map said at the time, also after crashes and kills.
- *The journal.* It holds the whole update, and the next command finds it. A map recovers from a kill, a failing
  disk or a power cut, even one during recovery. The power cuts are simulated. Among maps and copies that look
  alike, a journal is only accepted by its own.
- *Commands at the same time.* They act as if one ran after the other. Readers who keep overlapping only hold an
  update off for about one of their runs, or a few if each takes over 4 s. A command whose output isn't being read
  holds no update up, to a limit of 128 MB. `flock -s MAP` keeps updates out, and lets readers in while they wait.
- *Moves and copies.* If two maps are swapped at any step of a command, it gives the same result, and leaves the
  other map alone. A copy with pages from two updates causes no panic, and only passes `check` if it can be used.
- *Costs.* Small updates to a vast patch read few pages, and so does looking back at a cell. A small clearing adds
  kilobytes, and freed pages are used again.
- *Earlier formats.* Two small maps from earlier versions, each with a journal, can still be read and updated.
- *The audit.* `check` finds each fault that it names, in a map that's forged to have it.
- *The rest.* The B+ trees, the layout of a page and the command line have tests, and no proofs.

## Working on the program
A change has to pass `stet prove --thorough`, and then `stet test --thorough --scripts`.

Start reading at [src/commands.stet](src/commands.stet), and then [src/update.stet](src/update.stet). Each module's
tests are beside it. Those in src/scenes/ run whole commands on a simulated machine, and the scripts in test/ run
the built program. src/helpers/ has what the modules' tests share. The slow model in
[src/model.tests](src/model.tests) must share no code with the program, or one slip would change both.

# Forest Patches Across Tiles

`forest` keeps a map of forested and cleared cells in files, up to 2,147,483,648 cells on a side.
Each connected patch has a lasting identity and an exact area. Every update is one journaled commit,
which reports its splits and mergers without rereading the cells of tiles that it doesn't touch.

Build it with `stet build -o forest`. Then:

    $ ./forest create woods 100000 100000
    $ echo 'grow 0 0 200 100' | ./forest update woods
    update 1: 0 cleared, 20000 grown, 20000 forested
    appeared 1
    area 1 0 -> 20000
    $ echo 'clear 80 0 2 100' | ./forest update woods
    update 2: 200 cleared, 0 grown, 19800 forested
    split 1 -> 1 2
    area 1 20000 -> 11800
    area 2 0 -> 8000
    $ ./forest patches woods
    patch 1 area 11800 at 82 0
    patch 2 area 8000 at 0 0
    $ ./forest show woods 78 0 6 2
    2 2 . . 1 1
    2 2 . . 1 1
    $ echo 'grow 80 50 2 1' | ./forest update woods
    update 3: 0 cleared, 2 grown, 19802 forested
    merged 1 2 -> 1
    area 1 11800 -> 19802
    area 2 8000 -> 0
    $ ./forest check woods
    ok: 1 patches, 19802 forested

## Commands
MAP is a folder. X counts from 0 at the left, and Y from 0 at the top.

| Command | What it does |
|-|-|
| `create MAP WIDTH HEIGHT [--tile SIDE]` | Makes a map with no forest. A tile's side is 1 to 64, and 64 by default |
| `update MAP [FILE]` | Applies lines of `clear X Y [WIDTH HEIGHT]` and `grow X Y [WIDTH HEIGHT]`, in order, as one update. It reads standard input if there's no FILE, and `#` begins a comment |
| `load MAP PICTURE [--left X] [--top Y]` | Makes the cells under a PBM picture (P1 or P4) match it, as one update. Black is forest |
| `patches MAP`, `patch MAP ID`, `at MAP X Y` | Prints every patch, one patch, or the patch at a cell, with its area and one of its cells |
| `show MAP X Y WIDTH HEIGHT` | Prints each cell's patch, or a dot if it's cleared |
| `history MAP [--from NUMBER]` | Prints past updates' reports again |
| `status MAP` | Prints the map's size and totals |
| `check MAP` | Reads the whole map, and checks its patches against its cells |

A report has lines for `split`, `merged`, `appeared` and `vanished`, and an `area` line for each patch
whose area changed, where 0 means that there's no such patch. After a split the largest piece keeps
the identity, and so does the largest patch in a merger. A tie goes to the one whose first cell is
higher up, or else further left. [NOTES.md](NOTES.md) has the finer points.

The exit code is 1 for a request that's refused, 2 for bad arguments or a failed read or write, and
3 for a damaged map.

## How it works
`MAP/pages` has checksummed pages of 4 KB. Each tile with any forest has one, with its cells and their
local patch numbers. Four B+ trees hold the tiles' page numbers, the graph, the patches and the
history. A commit is saved whole in `MAP/journal` before any page is overwritten.

An update renumbers its tiles, and relinks them from the edge labels that the graph keeps. Then it
follows the graph out from each change, only until it knows what came apart ([src/search.stet](src/search.stet)).
So it walks the pieces that break off or change identity, but usually not the rest of a vast patch.

On a map of 16,384 by 16,384 cells with 59,000 patches, loading it all took 10 s and 350 MB of memory,
one small clearing under 10 ms, and 100 scattered edits 20 ms. An update is held in memory until it
commits, so load a larger map as several pictures.

## What's proved, and what isn't
**Proved**
- Within a tile, two cells get the same local number exactly when forest connects them edge to edge,
  and the local areas add up to the tile's forested cells.
- Given the pieces that an update leaves, only a patch's largest piece keeps its identity, with ties
  settled by position. No identity goes to two patches, and one with any cells left only ends when its
  largest piece merges with a piece that's at least as large. Finding the pieces is only tested.
- An update only loads the cells of the tiles that it has listed as touched. Making that list is only
  tested.
- A commit overwrites no page, and doesn't succeed, until its journal has been saved. The journal is
  only removed after the pages have been synced.

**Checked as it runs**
- Every page and journal that's read has to match its checksum.
- An update is refused unless the areas change by just as much as the number of forested cells.

**Only tested**
- Patches, identities, areas and reports across tiles, against a model that floods the whole map, with
  tiles of several sizes. Maps of up to 67 million forested cells go through the built program.
- Recovery from a kill, a power cut or a failing disk, and commands that run at the same time.
- That small updates to a vast patch read few pages, and work with other tiles' pages destroyed.
- The B+ tree, the page and picture formats, the commands, and `check` itself.

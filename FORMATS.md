# A map's files and their formats

A map is a folder. Its file `pages` holds checksummed pages of 4 KB. Page 0 is the header. Each tile with any
forest has a page for its cells, and B+ trees hold the tiles' page numbers, the graph, the patches, the history
and the past. A commit is saved whole in the file `journal` before any page is overwritten, and the journal is
removed once its pages are in place.

## The formats
The program reads all four formats, and writes the last. No file stores its format's number. Each format only
adds fields, which read as empty in an earlier one, and a map gains them at its next update.

| Format | What it added | What the program does without that | Recorded in saved/ |
|-|-|-|-|
| 1 | Tiles, the graph, patches, the history and the journal | | 0001 |
| 2 | The header that a journal replaces (`Journal.header_before`) | Matches the journal by its count of pages | 0002 |
| 3 | Dates (`Totals.date`, `Report.date`) | Takes the updates to have no date | 0003 |
| 3 | The past (`Root.past`) | Looks back no further than the last update that was made without it | 0003 |
| 4 | A stamp in the header (`Header.stamp`) | Matches a journal by the rest of the header | 0004 |
| 4 | The checksums of the pages that a journal overwrites (`Journal.checksums_before`) | Matches the journal by the header alone | 0005 |
| 4 | A list of the tiles that each update changes (`Past.changed`) | Reads the past of every tile to take such an update back | 0006 |

Records 0007 and 0008 change no bytes. They only note that a type moved, and that some constants got names.

[src/scenes/older_formats.tests](src/scenes/older_formats.tests) opens real maps of formats 1 and 3, each with a journal.

## Which pages a journal is used with
Every commit puts a new random stamp in the header. A journal is refused as "written for other pages" unless the
header, and each page that it would overwrite, is from just before or after its own commit, or is torn. A map
that's copied whole with its journal still recovers. The check has three limits:

- A map from before format 4 has no stamp until its next update. The journal of that update is also accepted by
  another such map, if their headers and all the pages that it overwrites are the same.
- A journal of format 2 or 3 is accepted by any unstamped map with the same header (size, totals and roots), and
  one of format 1 by any with as many pages. A stamped map refuses both.
- A header that a power cut has torn shows no stamp, and its journal has to be able to mend it. Then the other
  pages that a journal would overwrite decide, and one from before format 4 is trusted if the file is long enough.

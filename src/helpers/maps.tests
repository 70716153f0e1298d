// Makes, opens and changes the map that a test keeps in the folder "map" of its fake disk.
import system { FakeDisk }
import time { Date }
import ../edits { Edit }
import ../grid { Grid, Length, TileSide }
import ../page
import ../pager { Access }
import ../restore
import ../store { Store }
import ../update { Request }
import ../view { View }

with Fs, Disk, FileInfo, FileControl = FakeDisk.new()

pub fn create_map(width: Length, height: Length, tile_side: TileSide) {
  store.create("map", Grid { width, height, tile_side })
}

pub fn open_map(access: Access) -> Store { Store.open(pager.open_folder("map", access), access) }

// Makes one update. Returns its report, which is empty if nothing changed.
pub fn apply_edits(changes: [Edit], date: Date? = none) -> Text {
  update.apply(open_map(:writing), Request.of_edits(changes), date)?.report.lines() else ""
}

pub fn apply_lines(lines: Str, date: Date? = none) -> Text {
  grid = open_map(:reading).grid()
  apply_edits(edits.parse(grid, lines), date)
}

// Returns the restore's report, which is empty if nothing changed.
pub fn restore_to(number: Size) -> Text {
  map = open_map(:writing)
  request = restore.back_to(View.of(map, number))
  update.apply(map, request)?.report.lines() else ""
}

// Makes these pages fail their checksums. Doing it again undoes it.
pub fn garble(numbers: [page.Number]) {
  for number in numbers { Fs.files["map/pages"][number * page.size] ^= 1 }
}

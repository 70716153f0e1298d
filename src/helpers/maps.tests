// Makes, opens and changes the map that a test keeps in the folder "map" of its fake disk.
import system { FakeDisk }
import time { Date }
import ../edits
import ../grid { Grid, Length, TileSide }
import ../page
import ../pager { Access }
import ../restore
import ../store { Store }
import ../update
import ../view { View }

with Fs, Disk, FileInfo, FileControl = FakeDisk.new()

pub fn create_map(width: Length, height: Length, tile_side: TileSide) {
  store.create("map", Grid { width, height, tile_side })
}

pub fn open_map(access: Access) -> Store { Store.open(pager.open_folder("map", access), access) }

// Makes one update from lines of edits. Returns its report, which is empty if nothing changed.
pub fn apply_lines(lines: Str, date: Date? = none) -> Text {
  map = open_map(:writing)
  changes = edits.parse(map.grid(), lines)
  update.apply(map, changes, date)?.report.lines() else ""
}

// Returns the restore's report, which is empty if nothing changed.
pub fn restore_to(number: Size) -> Text {
  map = open_map(:writing)
  plan = restore.Plan.back_to(View.of(map, number))
  update.apply(map, plan.changes, homes: plan.homes)?.report.lines() else ""
}

// Makes these pages fail their checksums. Doing it again undoes it.
pub fn garble(numbers: [page.Number]) {
  for number in numbers { Fs.files["map/pages"][number * page.size] ^= 1 }
}

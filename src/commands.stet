// What each command does, and what it prints.
import io
import runtime
import time { Date }
import ./audit
import ./comparison
import ./edits { BadLine, Edit }
import ./grid { Cell, Coordinate, Grid, Length, TileSpan }
import ./identity { PatchId }
import ./journal
import ./pager
import ./picture
import ./refusal { Refused }
import ./report { Report }
import ./restore
import ./store { Patch, Store }
import ./update { Request }
import ./view { View }
import ./when { When }

pub fn create(path: Path, grid: Grid) {
  store.create(path, grid) catch io.Error { reason: :exists, .. } {
    fail Refused { reason: "{path} exists already" }
  }
}

fn no_map(name: Str) -> Refused { Refused { reason: "there's no map in {name}" } }

// A command gets its map in two steps, and this is the first. From here on it keeps to this folder,
// even if that's moved. It holds nobody up yet, so a command with input reads all of that between
// the two steps, however slow the sender is.
fn open_folder(path: Path, access: pager.Access) -> io.Folder {
  pager.open_folder(path, access) catch io.Error { reason: :missing, .. } { fail no_map("{path}") }
}

// The second step waits for the command's turn, which lasts until the result is dropped. A `create`
// that was cut short may have left an empty folder, which is the same as none.
fn lock_map(take folder: io.Folder, access: pager.Access) -> Store {
  missing = no_map(folder.name)
  Store.open(folder, access) catch io.Error { reason: :missing, .. } { fail missing }
}

fn lock_to_read(path: Path) -> Store { lock_map(open_folder(path, :reading), :reading) }

// With no WHEN, it's the map as it is now.
fn look(map: Store, as_of: When?) -> View {
  when = as_of else return View.latest(map)
  when.view(map)
}

pub fn apply_edits(
  path: Path,
  read_input: fn() -> List<u8> fails io.Error,
  date: Date?,
  print: fn([u8]) fails io.Error,
) {
  folder = open_folder(path, :writing)
  input = read_input()
  map = lock_map(folder, :writing)
  changes = edits.parse(map.grid(), input) catch BadLine(line) {
    fail Refused { reason: "line {line.number}: {line.problem.message}" }
  }

  commit_and_report(map, Request.of_edits(changes), date, print)
}

// Makes the cells under a picture match it. `corner` is where its top left pixel goes.
pub fn load_picture(
  path: Path,
  read_input: fn() -> List<u8> fails io.Error,
  corner: Cell,
  date: Date?,
  print: fn([u8]) fails io.Error,
) {
  folder = open_folder(path, :writing)
  input = read_input()
  pixels = picture.parse(input) catch problem {
    fail Refused { reason: "the picture can't be read: {problem.message}" }
  }

  map = lock_map(folder, :writing)
  rect = map.grid().rect(corner.x, corner.y, pixels.width, pixels.height)
    else fail Refused { reason: "the picture isn't all inside the map" }
  commit_and_report(map, Request.of_edits([Edit { rect, paint: :picture(pixels) }]), date, print)
}

// Puts the forest back as it was, in a new update.
pub fn restore_to(path: Path, when: When, date: Date?, print: fn([u8]) fails io.Error) {
  map = lock_map(open_folder(path, :writing), :writing)
  request = restore.back_to(look(map, when))
  commit_and_report(map, request, date, print)
}

fn commit_and_report(
  take map: Store,
  request: Request,
  date: Date?,
  print: fn([u8]) fails io.Error,
) {
  // An update is only reported once it can't be lost.
  claim before Report.lines(_) { journal.is_durable() }

  // One mistyped width could otherwise take all of the machine's memory.
  if runtime.read(:memory_limit) is some(memory)
      and request.changes.any(change => change.is_too_large(map.grid(), memory)) {
    fail Refused { reason: "that update is too large for memory, so make it in parts" }
  }

  committed = update.apply(map, request, date) else return print("no change\n")
  if committed.outcome is :journaled(cause) {
    Log.line("forest: the update is safe in the journal, and the next one will finish it: {cause}")
  }

  print(committed.report.lines())
}

pub fn status(path: Path, as_of: When?, print: fn([u8]) fails io.Error) {
  map = lock_to_read(path)
  (grid, totals) = (map.grid(), look(map, as_of).totals)
  print("width {grid.width}\nheight {grid.height}\ntile {grid.tile_side}\n")
  print("updates {totals.updates}\npatches {totals.patches}\nforested {totals.forested}\n")
}

pub fn check(path: Path, print: fn([u8]) fails io.Error) {
  map = lock_to_read(path)
  audit.check(map)
  print("ok: {map.totals().patches} patches, {map.totals().forested} forested\n")
}

pub fn history(path: Path, from: Size, print: fn([u8]) fails io.Error) {
  lock_to_read(path).each_report(from, report => print(report.lines()))
}

pub fn patches(path: Path, as_of: When?, print: fn([u8]) fails io.Error) {
  look(lock_to_read(path), as_of).each_patch((id, found) => print(patch_line(id, found)))
}

pub fn patch(path: Path, as_of: When?, id: PatchId, print: fn([u8]) fails io.Error) {
  map = lock_to_read(path)
  seen = look(map, as_of)
  if id >= seen.totals.next_id { fail Refused { reason: "there has never been a patch {id}" } }
  found = seen.patch(id) else fail Refused { reason: "patch {id} has merged or vanished" }
  print(patch_line(id, found))
}

pub fn patch_at(
  path: Path,
  as_of: When?,
  x: Coordinate,
  y: Coordinate,
  print: fn([u8]) fails io.Error,
) {
  map = lock_to_read(path)
  seen = look(map, as_of)
  if map.grid().rect(x, y, 1, 1) is none { fail Refused { reason: "that cell is outside the map" } }
  id = seen.patch_at(Cell { x, y }) else return print("cleared\n")
  print(patch_line(id, seen.existing_patch(id)))
}

// Prints a line for each row of cells, with each cell's patch, or a dot if it's cleared.
pub fn show(
  path: Path,
  as_of: When?,
  corner: Cell,
  width: Length,
  height: Length,
  print: fn([u8]) fails io.Error,
) {
  map = lock_to_read(path)
  seen = look(map, as_of)
  (grid, side) = (map.grid(), map.grid().tile_side)
  window = grid.rect(corner.x, corner.y, width, height)
    else fail Refused { reason: "that isn't all inside the map" }
  span = grid.tiles_under(window)
  for row in span.top..span.bottom {
    keys = seen.tiles_in(TileSpan { ..span, top: row, bottom: row + 1 })
    band = Map.of(keys, key => (key, seen.cell_patches(key)))
    for y in max(window.top, row * side)..min(window.bottom, (row + 1) * side) {
      for x in window.left..window.right {
        cell = Cell { x, y }
        id = if band.get(grid.tile_of(cell)) is some(ids) { ids[grid.index_of(cell)] } else { none }
        if id is some(known) { print("{known}") } else { print(".") }
        print(if x + 1 == window.right { "\n" } else { " " })
      }
    }
  }
}

pub fn compare(path: Path, from: When, to: When, print: fn([u8]) fails io.Error) {
  map = lock_to_read(path)
  (before, after) = (look(map, from), look(map, to))
  (first, last) = (before.totals.updates, after.totals.updates)
  if first > last {
    fail Refused { reason: "update {first} is later than update {last}" }
  }

  print(comparison.between(before, after).lines())
}

fn patch_line(id: PatchId, found: Patch) -> Text {
  "patch {id} area {found.area} at {found.marker.x} {found.marker.y}\n"
}

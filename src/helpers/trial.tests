// Takes a map and the model through the same steps, and expects them to agree after each.
import ../audit
import ../comparison
import ../edits { Edit }
import ../grid { Cell, Grid, Length, Rect, TileKey, TileSide }
import ../model { Model }
import ../page
import ../view { View }
import ./inputs { forest_in, painted }
import ./maps { apply_edits, create_map, garble, open_map, restore_to }

// `models` and `reports` have an entry for each update's number, from 0 for the empty map.
pub data Trial { grid: Grid, models: List<Model>, reports: List<Text> = [""] }

pub fn Trial.new(width: Length, height: Length, tile_side: TileSide) -> Trial {
  create_map(width, height, tile_side)
  Trial { grid: Grid { width, height, tile_side }, models: [Model.new(width, height)] }
}

pub fn Trial.last(self) -> Size { @models.size - 1 }

pub fn Trial.model(self) -> read Model { @models[@last()] }

pub fn Trial.forest(self) -> List<Bool> { @model().ids.map(id => id != 0) }

fn Trial.cell(self, at: Size) -> Cell { Cell { x: at % @grid.width, y: at / @grid.width } }

// Makes an update, and returns its report. It looks at no cells afterwards, so a test may garble
// some for good.
pub fn Trial.update(edit self, changes: [Edit]) -> Text {
  var forest = @forest()
  for change in changes {
    for cell in cells_in(change.rect) {
      forest[cell.y * @grid.width + cell.x] = change.paint is :grow
    }
  }

  // While the update runs, the pages of the tiles that it doesn't touch fail their checksums.
  untouched = @untouched_pages(changes)
  garble(untouched)
  printed = apply_edits(changes)
  garble(untouched)

  var next = copy @model()
  expect printed == (next.update(forest) else "")
  @record(next, printed)
  printed
}

// Makes one update that sets every cell, and then checks them all.
pub fn Trial.observe(edit self, forest: [Bool]) -> Text {
  printed = @update(List.filled_by(forest.size, at => {
    cell = @cell(at)
    painted(if forest[at] { :grow } else { :clear }, cell.x, cell.y)
  }))

  @check_cells()
  printed
}

pub fn Trial.draw(edit self, drawing: Str) -> Text { @observe(forest_in(drawing)) }

pub fn Trial.restore(edit self, number: Size) {
  (before, printed) = (@last(), restore_to(number))
  var next = copy @model()
  expect printed == (next.restore(@models[number]) else "")
  @record(next, printed)
  @check_cells()

  // These don't rest on the model's rule: the cells are back, and no identity is used again.
  ids = @stored_ids()
  expect ids.map(id => id != 0) == @models[number].ids.map(id => id != 0)
  expect ids.all(id => id == 0 or @models[before].ids.has(id) or id >= @models[before].next_id)
  if printed != "" {
    expect @compare(before, @last()).cut('\n').1 == printed.cut('\n').1
  }
}

// Returns what's printed for a comparison of two updates.
pub fn Trial.compare(self, from: Size, to: Size) -> Text {
  map = open_map(:reading)
  printed = comparison.between(View.of(map, from), View.of(map, to)).lines()
  expect printed == @models[from].compare(@models[to])
  printed
}

// Keeps the outcome of a step, unless it changed nothing, and checks the patches against it.
fn Trial.record(edit self, take next: Model, printed: Str) {
  if printed != "" {
    @models.push(next)
    @reports.push(printed)
  }

  map = open_map(:reading)
  var areas = Map<Int, Int>()
  map.each_patch((id, patch) => {
    areas[id] = patch.area
    expect @model().ids[patch.marker.y * @grid.width + patch.marker.x] == id
  })

  expect areas == @model().areas()
  expect map.totals().patches == areas.size and map.totals().forested == areas.values().sum()
}

pub fn Trial.check_cells(self) {
  audit.check(open_map(:reading))
  expect @stored_ids() == @model().ids
}

// Returns each cell's patch in the map on disk, or 0 if it's cleared.
pub fn Trial.stored_ids(self) -> List<Int> {
  map = open_map(:reading)
  List.filled_by(@grid.width * @grid.height, at => View.latest(map).patch_at(@cell(at)) else 0)
}

// Finds the pages of the tiles that hold none of the edits' cells.
pub fn Trial.untouched_pages(self, changes: [Edit]) -> List<page.Number> {
  var touched = Set<TileKey>()
  for change in changes {
    for cell in cells_in(change.rect) { touched.add(@grid.tile_of(cell)) }
  }

  map = open_map(:reading)
  everywhere = Rect { left: 0, top: 0, right: @grid.width, bottom: @grid.height }
  map.tiles_in(everywhere).filter(key => not touched.has(key)).filter_map(key => map.tile_page(key))
}

fn cells_in(rect: Rect) -> List<Cell> {
  var cells = List<Cell>()
  for y in rect.top..rect.bottom {
    for x in rect.left..rect.right { cells.push(Cell { x, y }) }
  }

  cells
}

// The geometry of a map: its cells, and the square tiles that they're grouped in.

// With sides of this length, the number of cells in a map still fits in an Int.
pub const max_length = 1 << 31

// A tile of this side fills most of a page, if its cells are as broken up as they can be.
pub const max_tile_side = 64

pub type Coordinate = Int where 0 <= it < max_length
pub type Length = Int where 1 <= it <= max_length
pub type TileSide = Int where 1 <= it <= max_tile_side

// x counts from the left, and y from the top.
pub data Cell { x: Coordinate, y: Coordinate }

// The cell's place in reading order: the top row first, and then from the left.
pub fn Cell.position(self) -> Int { @y * max_length + @x }

// Every tie is settled by positions, so they have to be in that order on a map of any width.
pub proof fn positions_are_in_reading_order(a: Cell, b: Cell) {
  claim (a.position() < b.position()) == (a.y < b.y or (a.y == b.y and a.x < b.x))
}

pub fn earlier(a: Cell, b: Cell) -> Cell {
  claim result == if (b.y, b.x) < (a.y, a.x) { b } else { a }

  if b.position() < a.position() { b } else { a }
}

// A tile's row and column in one number, so that keys are in reading order too.
pub type TileKey = Int where 0 <= it < max_length * max_length

pub spec fn column_of(tile: TileKey) -> Int { tile % max_length }

pub spec fn row_of(tile: TileKey) -> Int { tile / max_length }

pub fn tile_key(column: Coordinate, row: Coordinate) -> TileKey {
  claim column_of(result) == column and row_of(result) == row

  row * max_length + column
}

pub table Edge | step_x: Int | step_y: Int {
  top          | 0           | -1
  left         | -1          | 0
  right        | 1           | 0
  bottom       | 0           | 1
}

pub table opposite(edge: Edge) -> Edge {
  :top    => :bottom
  :left   => :right
  :right  => :left
  :bottom => :top
}

// Tiles on the right and at the bottom may reach past the map. Their cells there stay cleared.
pub data Grid { width: Length, height: Length, tile_side: TileSide }

pub fn Grid.tile_of(self, cell: Cell) -> TileKey {
  tile_key(cell.x / @tile_side, cell.y / @tile_side)
}

// The cell's index among its tile's cells, in reading order.
pub fn Grid.index_of(self, cell: Cell) -> Size {
  cell.y % @tile_side * @tile_side + cell.x % @tile_side
}

pub fn Grid.cell_at(self, tile: TileKey, index: Size) -> Cell {
  Cell {
    x: tile % max_length * @tile_side + index % @tile_side,
    y: tile / max_length * @tile_side + index / @tile_side,
  }
}

// No two cells share a place in a tile.
pub proof fn cells_are_found_again(grid: Grid, cell: Cell) {
  claim grid.index_of(cell) < grid.tile_side * grid.tile_side
  claim grid.cell_at(grid.tile_of(cell), grid.index_of(cell)) == cell
}

// So a fragment's first cell in its tile is also its first on the map.
pub proof fn indexes_are_in_reading_order(grid: Grid, tile: TileKey, a: Size, b: Size) {
  claim if grid.cell_at(tile, a) returns first and grid.cell_at(tile, b) returns second {
    (first.position() < second.position()) == (a < b)
  }
}

// Whether the tile has any of the map's cells.
pub spec fn Grid.has_tile(self, tile: TileKey) -> Bool {
  column_of(tile) * @tile_side < @width and row_of(tile) * @tile_side < @height
}

pub spec fn is_across(tile: TileKey, edge: Edge, other: TileKey) -> Bool {
  (column, row) = (column_of(tile), row_of(tile))
  (column_of(other), row_of(other)) == match edge {
    :top => (column, row - 1)
    :left => (column - 1, row)
    :right => (column + 1, row)
    :bottom => (column, row + 1)
  }
}

// Returns the tile across an edge, or none at the map's border.
pub fn Grid.neighbor(self, tile: TileKey, edge: Edge) -> TileKey? {
  claim every other: TileKey {
    (result == other) == (@has_tile(other) and is_across(tile, edge, other))
  }

  (column, row) = (tile % max_length + edge.step_x, tile / max_length + edge.step_y)
  if not (0 <= column * @tile_side < @width and 0 <= row * @tile_side < @height) { return none }
  tile_key(column, row)
}

// The index of a cell along one edge of a tile, counting from the left or from the top.
pub spec fn rim_index(side: Int, edge: Edge, at: Int) -> Int {
  match edge {
    :top => at
    :left => at * side
    :right => at * side + side - 1
    :bottom => (side - 1) * side + at
  }
}

// Whether `b` is the cell across one edge of the cell `a`.
spec fn is_beside(a: Cell, edge: Edge, b: Cell) -> Bool {
  b.x == a.x + edge.step_x and b.y == a.y + edge.step_y
}

// Where a cell is along an edge of its tile.
spec fn Grid.along(self, cell: Cell, edge: Edge) -> Int {
  if edge is :top | :bottom { cell.x % @tile_side } else { cell.y % @tile_side }
}

// Cells of two tiles share an edge exactly when they're at the same place on rims that face.
pub proof fn rims_face_each_other(grid: Grid, a: Cell, edge: Edge, b: Cell) {
  claim (is_beside(a, edge, b) and grid.tile_of(a) != grid.tile_of(b))
      == (is_across(grid.tile_of(a), edge, grid.tile_of(b))
        and grid.index_of(a) == rim_index(grid.tile_side, edge, grid.along(a, edge))
        and grid.index_of(b) == rim_index(grid.tile_side, opposite(edge), grid.along(a, edge))) by {
    cases edge
  }
}

// A rectangle of cells, or of tiles where it's called a TileSpan. `right` and `bottom` are just
// past it.
pub data Rect { left: Coordinate, top: Coordinate, right: Length, bottom: Length }
  where left < right and top < bottom

// A rectangle whose numbers are the columns and rows of tiles.
pub type TileSpan = Rect

// Returns none if the rectangle is empty, or isn't all inside the map.
pub fn Grid.rect(self, x: Int, y: Int, width: Int, height: Int) -> Rect? {
  if not (0 <= x and 0 < width <= @width - x and 0 <= y and 0 < height <= @height - y) {
    return none
  }

  Rect { left: x, top: y, right: x + width, bottom: y + height }
}

// Whether a rectangle of cells has any of the tile's.
pub spec fn Grid.touches(self, rect: Rect, tile: TileKey) -> Bool {
  (left, top) = (column_of(tile) * @tile_side, row_of(tile) * @tile_side)
  left < rect.right
    and rect.left < left + @tile_side
    and top < rect.bottom
    and rect.top < top + @tile_side
}

// The tiles that a rectangle of cells reaches.
pub fn Grid.tiles_under(self, rect: Rect) -> TileSpan {
  claim every tile: TileKey { result.has_tile(tile) == @touches(rect, tile) }

  TileSpan {
    left: rect.left / @tile_side,
    top: rect.top / @tile_side,
    right: rect.right.ceil_div(@tile_side),
    bottom: rect.bottom.ceil_div(@tile_side),
  }
}

pub fn Rect.area(self) -> Int { (@right - @left) * (@bottom - @top) }

// This is for a TileSpan.
pub fn Rect.has_tile(self, tile: TileKey) -> Bool {
  @left <= tile % max_length < @right and @top <= tile / max_length < @bottom
}

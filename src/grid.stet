// The geometry of a map: its cells, and the square tiles that they're grouped in.

// With sides of this length, the number of cells in a map still fits in an Int.
pub const max_length = 1 << 31

// A tile of this side fills most of a page, if its cells are as broken up as they can be.
pub const max_tile_side = 64

pub type Coordinate = Int where 0 <= it < max_length
pub type Length = Int where 1 <= it <= max_length
pub type TileSide = Int where 1 <= it <= max_tile_side

// x counts from the left, and y from the top.
pub data Cell { x: Coordinate, y: Coordinate }

// The cell's place in reading order: the top row first, and then from the left.
pub fn Cell.position(self) -> Int { @y * max_length + @x }

pub fn earlier(a: Cell, b: Cell) -> Cell {
  if b.position() < a.position() { b } else { a }
}

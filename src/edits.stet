// The changes that an update asks for, and how they fall on tiles.
import ./grid { Grid, Rect, TileKey, tile_key }

pub type Paint = clear | grow

pub data Edit { rect: Rect, paint: Paint }

// Lists each tile's edits, by their indexes. `stored_in` finds the tiles that have forest.
pub fn by_tile<E>(
  grid: Grid,
  edits: [Edit],
  stored_in: fn(Rect) -> List<TileKey> fails E,
) -> Map<TileKey, List<Size>> {
  var plan = Map<TileKey, List<Size>>()
  for index, change in edits {
    span = grid.tiles_under(change.rect)

    // A vast clearing only matters where there's forest, or where an earlier edit may put some.
    keys = if change.paint is :clear and span.area() > plan.size {
      Set.of(stored_in(span) + plan.keys().filter(key => span.has_tile(key))).keys()
    } else {
      every_tile(span)
    }

    for key in keys { plan.get_or_insert(key, []).push(index) }
  }

  plan
}

fn every_tile(span: Rect) -> List<TileKey> {
  var keys = List<TileKey>()
  for row in span.top..span.bottom {
    for column in span.left..span.right { keys.push(tile_key(column, row)) }
  }

  keys
}

// Makes the part of the edit that's in one tile. `forest` has that tile's cells.
pub fn Edit.apply(self, grid: Grid, key: TileKey, edit forest: [Bool]) {
  (corner, side) = (grid.cell_at(key, 0), grid.tile_side)
  for y in max(@rect.top, corner.y)..min(@rect.bottom, corner.y + side) {
    for x in max(@rect.left, corner.x)..min(@rect.right, corner.x + side) {
      forest[(y - corner.y) * side + x - corner.x] = @paint is :grow
    }
  }
}

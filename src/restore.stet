// The edits that put the forest back as it was. A restore is an update that's made of them.
import ./edits { Edit }
import ./grid { Grid, Rect, TileKey, column_of, row_of }
import ./picture { Picture }
import ./update { Request }
import ./view { View }

// The result has an edit and homes for each tile whose cells have changed since.
pub fn back_to(then: View) -> Request {
  var request = Request { changes: [], homes: Map() }
  then.each_changed_tile((key, cells) => {
    request.changes.push(repaint(then.grid(), key, cells.forest()))
    request.homes[key] = then.fragment_patches(key)
  })

  request
}

spec fn is_on_map(grid: Grid, key: TileKey, at: Int) -> Bool {
  column_of(key) * grid.tile_side + at % grid.tile_side < grid.width
    and row_of(key) * grid.tile_side + at / grid.tile_side < grid.height
}

// Returns the edit that gives a tile these cells. It leaves out those that reach past the map.
fn repaint(grid: Grid, key: TileKey, forest: [Bool]) -> Edit {
  require forest.size == grid.tile_side * grid.tile_side

  // It touches no other tile, and sets each of this one's cells that's on the map.
  claim every other: TileKey { grid.touches(result.rect, other) == (other == key) }
  claim every at, is_forest in forest {
    result.covers(grid, key, at) == is_on_map(grid, key, at)
      and if is_on_map(grid, key, at) { result.paints(grid, key, at) == is_forest }
  }

  (corner, side) = (grid.cell_at(key, 0), grid.tile_side)
  (width, height) = (min(side, grid.width - corner.x), min(side, grid.height - corner.y))
  Edit {
    rect: Rect {
      left: corner.x,
      top: corner.y,
      right: corner.x + width,
      bottom: corner.y + height,
    },
    paint: :picture(Picture.of(width, height, forest, side)),
  }
}

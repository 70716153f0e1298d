// The edits that put the forest back as it was. A restore is an update that's made of them.
import ./edits { Edit }
import ./grid { Grid, Rect, TileKey }
import ./picture { Picture }
import ./view { View }

// There's one for each tile whose cells have changed since.
pub fn edits_back_to(then: View) -> List<Edit> {
  var changes = List<Edit>()
  then.each_changed_tile((key, cells) => changes.push(repaint(then.grid(), key, cells.forest())))
  changes
}

// Returns the edit that gives a tile these cells. It leaves out those that reach past the map.
fn repaint(grid: Grid, key: TileKey, forest: [Bool]) -> Edit {
  (corner, side) = (grid.cell_at(key, 0), grid.tile_side)
  (width, height) = (min(side, grid.width - corner.x), min(side, grid.height - corner.y))
  Edit {
    rect: Rect {
      left: corner.x,
      top: corner.y,
      right: corner.x + width,
      bottom: corner.y + height,
    },
    paint: :picture(Picture.of(width, height, forest, side)),
  }
}

// Short ways for a test to write cells, tiles and edits.
import random
import ../edits { Edit, Paint }
import ../grid { Rect }
import ../tile { Tile }

// A drawing has # for forest and a dot for a cleared cell, with spaces between its rows.
pub fn forest_in(drawing: Str) -> List<Bool> {
  drawing.replace(" ", "").bytes.map(cell => cell == '#')
}

pub fn drawing_of(width: Size, height: Size, is_forest: fn(Int, Int) -> Bool) -> Text {
  rows = List.filled_by(
    height,
    y => List.filled_by(width, x => if is_forest(x, y) { "#" } else { "." }).join(""),
  )
  rows.join(" ")
}

pub fn drawn_tile(drawing: Str) -> Tile { Tile.label(drawing.words().count(), forest_in(drawing)) }

pub fn painted(paint: Paint, x: Int, y: Int, width: Int = 1, height: Int = 1) -> Edit {
  Edit { rect: Rect { left: x, top: y, right: x + width, bottom: y + height }, paint }
}

// Returns lines of edits for a square map. One in ten may be of any size, and the rest are at most
// `usual_reach` cells wide and high.
pub fn scattered_edits(edit rng: random.Rng, side: Size, count: Size, usual_reach: Size) -> Text {
  lines = List.filled_by(count, _ => {
    (x, y) = (rng.below(side), rng.below(side))
    reach = if rng.below(10) == 0 { side } else { usual_reach }
    (width, height) = (1 + rng.below(min(reach, side - x)), 1 + rng.below(min(reach, side - y)))
    "{if rng.below(2) == 0 { "grow" } else { "clear" }} {x} {y} {width} {height}"
  })

  lines.join("\n")
}

// Changes from one cell to `most` cells, though it may change one back.
pub fn flip_some(edit rng: random.Rng, edit forest: [Bool], most: Size) {
  for _ in 0..=rng.below(most) {
    at = rng.below(forest.size)
    forest[at] = not forest[at]
  }
}

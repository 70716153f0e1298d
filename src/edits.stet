// The changes that an update asks for, and how they fall on tiles.
import ./grid { Grid, Rect, TileKey, TileSpan, column_of, row_of, tile_key }
import ./picture { Picture }

// A picture is as large as its edit's rectangle.
pub type Paint = clear | grow | picture(Picture)

pub data Edit { rect: Rect, paint: Paint }

pub table Problem | message: Str {
  not_an_edit     | "expected clear or grow, and then X Y or X Y WIDTH HEIGHT"
  empty           | "a width and a height have to be at least 1"
  outside         | "that isn't all inside the map"
}

pub data BadLine { number: Int, problem: Problem }

// Reads one edit from each line, which may end in LF, CR LF or CR. A # begins a comment.
pub fn parse(grid: Grid, input: [u8]) -> List<Edit> {
  var changes = List<Edit>(), number = 0
  for part in input.split('\n') {
    for line in (part.strip_suffix("\r") else part).split('\r') {
      number += 1
      words = line.cut('#').0.words().list()
      if words.is_empty() { continue }
      changes.push(parse_words(grid, words) catch problem { fail BadLine { number, problem } })
    }
  }

  changes
}

fn parse_words(grid: Grid, words: [[u8]]) -> Edit {
  paint = match words[0].utf8() {
    some("clear") => Paint.clear
    some("grow") => Paint.grow
    else => fail Problem.not_an_edit
  }

  var numbers = List<Int>()
  for word in words[1..] { numbers.push(word.to_int() else fail Problem.not_an_edit) }
  if numbers.size == 2 { numbers.extend([1, 1]) }
  [x, y, width, height] = numbers else fail Problem.not_an_edit
  if width < 1 or height < 1 { fail Problem.empty }
  Edit { rect: grid.rect(x, y, width, height) else fail Problem.outside, paint }
}

// An update holds more than this in memory for each tile that it changes.
const least_bytes_per_tile = 1024

// Whether the edit alone is too large for that much memory. A clearing skips bare tiles, so its
// rectangle doesn't tell.
pub fn Edit.is_too_large(self, grid: Grid, memory: Int) -> Bool {
  @paint is not :clear and grid.tiles_under(@rect).area() > memory / least_bytes_per_tile
}

// The edits that fall on each tile, by their indexes.
pub type Plan = Map<TileKey, List<Size>>

spec fn is_confined(grid: Grid, edits: [Edit], plan: Plan) -> Bool {
  every key, indexes in plan {
    not indexes.is_empty()
      and every index in indexes { index < edits.size and grid.touches(edits[index].rect, key) }
  }
}

spec fn is_listed(plan: Plan, key: TileKey, index: Int) -> Bool {
  plan.get(key) is some(indexes) and any listed in indexes { listed == index }
}

spec fn is_listed_before(plan: Plan, key: TileKey, index: Int) -> Bool {
  plan.get(key) is some(indexes) and not indexes.is_empty() and indexes[0] < index
}

// Whether one edit is listed for all the tiles that it has to be.
spec fn is_spread(grid: Grid, edits: [Edit], plan: Plan, index: Int) -> Bool {
  0 <= index < edits.size and every key: TileKey {
    if grid.touches(edits[index].rect, key)
        and (edits[index].paint is not :clear or is_listed_before(plan, key, index)) {
      is_listed(plan, key, index)
    }
  }
}

// Lists each tile's edits. `stored_in` finds the tiles that have forest.
pub fn by_tile<E>(
  grid: Grid,
  edits: [Edit],
  stored_in: fn(TileSpan) -> List<TileKey> fails E,
) -> Plan {
  // A tile is only listed for the edits that touch it.
  claim if succeeds { is_confined(grid, edits, result) }

  // Only a clearing may skip a tile, and not one that's listed for an earlier edit.
  claim if succeeds {
    every index in 0..edits.size { is_spread(grid, edits, result, index) }
  }

  var plan = Plan()
  for index, change in edits {
    invariant is_confined(grid, edits, plan)
    invariant every done in 0..index { is_spread(grid, edits, plan, done) }

    span = grid.tiles_under(change.rect)

    // A clearing only matters where there's forest, or where an earlier edit may put some.
    keys = if change.paint is :clear {
      Set.of(stored_in(span).filter(key => span.has_tile(key)) + planned_in(plan, span)).keys()
    } else {
      every_tile(span)
    }

    prove every key in keys { grid.touches(change.rect, key) }
    for at, key in keys {
      invariant is_confined(grid, edits, plan)
      invariant every done in 0..index { is_spread(grid, edits, plan, done) }
      invariant every done in keys[..at] { is_listed(plan, done, index) }
      invariant every other: TileKey {
        if grid.touches(change.rect, other) and is_listed_before(plan, other, index) {
          keys.has(other)
        }
      }

      plan.get_or_insert(key, []).push(index)
    }
  }

  plan
}

fn planned_in(plan: Plan, span: TileSpan) -> List<TileKey> {
  claim every key: TileKey { result.has(key) == (span.has_tile(key) and plan.has(key)) }

  if span.area() > plan.size {
    plan.keys().filter(key => span.has_tile(key))
  } else {
    every_tile(span).filter(key => plan.has(key))
  }
}

fn every_tile(span: TileSpan) -> List<TileKey> {
  claim every key: TileKey { result.has(key) == span.has_tile(key) }

  var keys = List<TileKey>()
  for row in span.top..span.bottom {
    for column in span.left..span.right {
      invariant every key: TileKey {
        keys.has(key) == (span.has_tile(key) and (row_of(key), column_of(key)) < (row, column))
      }

      keys.push(tile_key(column, row))
    }
  }

  keys
}

// Whether the tile's cell with this index is in the edit's rectangle.
pub spec fn Edit.covers(self, grid: Grid, key: TileKey, at: Int) -> Bool {
  x = column_of(key) * grid.tile_side + at % grid.tile_side
  y = row_of(key) * grid.tile_side + at / grid.tile_side
  @rect.left <= x < @rect.right and @rect.top <= y < @rect.bottom
}

// Whether the edit leaves forest in a cell that it covers.
pub spec fn Edit.paints(self, grid: Grid, key: TileKey, at: Int) -> Bool {
  x = column_of(key) * grid.tile_side + at % grid.tile_side
  y = row_of(key) * grid.tile_side + at / grid.tile_side
  match @paint {
    :clear => false
    :grow => true
    :picture(pixels) => pixels.is_black(x - @rect.left, y - @rect.top)
  }
}

// Makes the part of the edit that's in one tile. `forest` has that tile's cells.
pub fn Edit.apply(self, grid: Grid, key: TileKey, edit forest: [Bool]) {
  require forest.size == grid.tile_side * grid.tile_side

  claim every at in 0..forest.size {
    if not @covers(grid, key, at) { forest[at] == (old forest)[at] }
  }

  claim every at in 0..forest.size {
    if @covers(grid, key, at) { forest[at] == @paints(grid, key, at) }
  }

  (corner, side) = (grid.cell_at(key, 0), grid.tile_side)
  for y in max(@rect.top, corner.y)..min(@rect.bottom, corner.y + side) {
    invariant every at in 0..forest.size {
      if @covers(grid, key, at) and corner.y + at / side < y {
        forest[at] == @paints(grid, key, at)
      }
    }

    for x in max(@rect.left, corner.x)..min(@rect.right, corner.x + side) {
      invariant every at in 0..forest.size {
        if @covers(grid, key, at) and (corner.y + at / side, corner.x + at % side) < (y, x) {
          forest[at] == @paints(grid, key, at)
        }
      }

      forest[(y - corner.y) * side + x - corner.x] = match @paint {
        :clear => false
        :grow => true
        :picture(pixels) => pixels.is_forest(x - @rect.left, y - @rect.top)
      }
    }
  }
}

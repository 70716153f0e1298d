// One tile's cells, with its own local patch numbers.
//
// A *fragment* is a local patch: a set of forested cells that are connected inside the tile.
// Fragments are numbered from 0, in the reading order of their first cells.
import cursor
import graph { UnionFind }
import cursor/bits { number_at }
import ./bit_page { agree_before, is_blank_from, put, same_bits_make_the_same_number }
import ./grid { Edge, TileSide, max_tile_side, rim_index }
import ./page

// A checkerboard has the most fragments, with one for every second cell.
const number_bits = 11

// The number of a cell's fragment, or `cleared`.
pub type Label = i16
pub const cleared: Label = -1

// `labels` has the cells in reading order.
pub type Tile { pub readonly side: TileSide, pub readonly labels: List<Label> }
  claim @labels.size == @side * @side and is_numbered(@side, @labels)

// Whether each number fits in its bits, and is the same all along a run of forest in a row.
spec fn is_numbered(side: Int, labels: [Label]) -> Bool {
  0 < side and every at, label in labels {
    cleared <= label < 1 << number_bits
      and (at % side == 0
        or label == cleared
        or labels[at - 1] == cleared
        or labels[at - 1] == label)
  }
}

// `first` is the index of the fragment's first cell in its tile.
pub data Extent { first: Size, area: Size }

pub fn Tile.bare(side: TileSide) -> Tile {
  Tile { side, labels: List.filled(side * side, cleared) }
}

// Whether a cell has the same value as each forested cell that touches it on the left or above.
spec fn agrees_at<T: Exact + Equal>(side: Int, forest: [Bool], values: [T], at: Int) -> Bool {
  0 < side
    and 0 <= at < forest.size
    and values.size == forest.size
    and if forest[at] {
      (at % side == 0 or not forest[at - 1] or values[at - 1] == values[at])
        and (at < side or not forest[at - side] or values[at - side] == values[at])
    }
}

// Whether forested cells that share an edge always have the same value.
spec fn follows_forest<T: Exact + Equal>(side: Int, forest: [Bool], values: [T]) -> Bool {
  values.size == forest.size and every at in 0..forest.size { agrees_at(side, forest, values, at) }
}

// Numbers the fragments of a tile, given which of its cells are forested.
pub fn Tile.label(side: TileSide, forest: [Bool]) -> Tile {
  require forest.size == side * side

  claim result.labels.size == forest.size
  claim every at in 0..forest.size { (result.labels[at] != cleared) == forest[at] }

  // Cells that forest connects have the same number.
  claim follows_forest(side, forest, result.labels)

  // Cells with the same number are connected: no way to divide the tile parts them without cutting
  // through forest.
  claim every half: List<Bool> {
    if follows_forest(side, forest, half) {
      every a in 0..forest.size {
        every b in 0..forest.size {
          if forest[a] and result.labels[a] == result.labels[b] { half[a] == half[b] }
        }
      }
    }
  }

  firsts = first_cells(side, forest)
  var labels = List<Label>(), count = 0
  for at, first in firsts {
    invariant labels.size == at and count >= 0

    // Each fragment starts a run, and a row has at most one run for every two cells.
    invariant 2 * count
      <= max_tile_side * (at / side) + at % side + Int(at % side != 0 and forest[at - 1])
    invariant every k in 0..at {
      if forest[k] {
        0 <= labels[k] < count and labels[k] == labels[firsts[k]]
      } else {
        labels[k] == cleared
      }
    }

    invariant every a in 0..at {
      every b in 0..at {
        if forest[a] and labels[a] == labels[b] { firsts[a] == firsts[b] }
      }
    }

    if not forest[at] {
      labels.push(cleared)
    } else if first == at {
      labels.push(Label(count))
      count += 1
    } else {
      labels.push(labels[first])
    }
  }

  Tile { side, labels }
}

// For each cell, returns the first cell that forest connects it to.
fn first_cells(side: TileSide, forest: [Bool]) -> List<Size> {
  claim follows_forest(side, forest, result)
  claim every k in 0..forest.size {
    result[k] <= k and forest[result[k]] == forest[k] and result[result[k]] == result[k]
  }

  claim every half: List<Bool> {
    if follows_forest(side, forest, half) {
      every k in 0..forest.size { half[result[k]] == half[k] }
    }
  }

  var sets = UnionFind.new()
  for at, is_forest in forest {
    invariant every k in 0..at {
      if forest[k] and k % side != 0 and forest[k - 1] {
        sets.smallest_in_set(k - 1) == sets.smallest_in_set(k)
      }
    }

    // The same goes for the cell above, as for the one on the left.
    invariant every k in 0..at {
      if forest[k] and k >= side and forest[k - side] {
        sets.smallest_in_set(k - side) == sets.smallest_in_set(k)
      }
    }

    invariant every half: List<Bool> {
      if follows_forest(side, forest, half) {
        every k in 0..forest.size { half[sets.smallest_in_set(k)] == half[k] }
      }
    }

    if not is_forest { continue }
    if at % side != 0 and forest[at - 1] { _ = sets.union(at - 1, at) }
    if at >= side and forest[at - side] { _ = sets.union(at - side, at) }
  }

  sets.labels(forest.size)
}

pub fn Tile.forest(self) -> List<Bool> { @labels.map(label => label != cleared) }

pub spec fn starts_at(labels: [Label], number: Int, first: Int) -> Bool {
  0 <= first < labels.size
    and labels[first] == number
    and every at in 0..first { labels[at] != number }
}

// Returns where each fragment starts and how large it is, by its number.
pub fn Tile.extents(self) -> List<Extent> {
  claim result.sum(extent => extent.area) == @labels.count(label => label != cleared)
  claim every label in @labels { label < result.size }
  claim every number, extent in result {
    extent.area == @labels.count(label => label == number)
      and starts_at(@labels, number, extent.first)
  }

  var extents = List<Extent>()
  for at, label in @labels {
    invariant every done in @labels[..at] { done < extents.size }
    invariant every number, extent in extents {
      extent.area == @labels[..at].count(done => done == number)
        and starts_at(@labels, number, extent.first)
    }

    if label == cleared { continue }
    if label == extents.size { extents.push(Extent { first: at, area: 0 }) }
    extents[label].area += 1
  }

  extents
}

// Returns the labels along one edge, from the left or from the top.
pub fn Tile.rim(self, edge: Edge) -> List<Label> {
  claim result.size == @side
  claim every at, label in result { @labels.get(rim_index(@side, edge, at)) == label }

  (start, step) = match edge {
    :top => (0, 1)
    :left => (0, @side)
    :right => (@side - 1, @side)
    :bottom => ((@side - 1) * @side, 1)
  }

  List.filled_by(@side, at => @labels[start + at * step])
}

// A page has one bit for each cell. A cell that starts a run of forest in its row is followed by
// the run's fragment number.
pub fn Tile.encode(self) -> List<u8> {
  claim spells(result, self)
  claim result.size <= page.capacity
  claim never panics

  var stored = List.filled(page.capacity, u8(0)), position = 0, column = 0
  for at, label in @labels {
    invariant column == at % @side and position == offset(@side, @labels, at)
    invariant stored.size == page.capacity and is_blank_from(stored, position)
    invariant every done in 0..at { has_cell(stored, @side, @labels, done) }

    proof cells_fit(@side, @labels, at + 1)
    spec before = stored
    if label != cleared {
      put(edit stored, position, 1, 1)
      if column == 0 or @labels[at - 1] == cleared {
        put(edit stored, position + 1, label, number_bits)
        position += number_bits
      }
    }

    position += 1
    column = if column + 1 == @side { 0 } else { column + 1 }
    proof cells_stay(before, stored, @side, @labels, at)
  }

  // An update holds every page that it writes, so the spare room isn't kept.
  used = stored[..position.ceil_div(8)]
  proof cells_stay(stored, used, @side, @labels, @labels.size)
  copy used
}

// Returns none if the page ends too soon.
pub fn Tile.decode(side: TileSide, stored: [u8]) -> Tile? {
  claim every cells: Tile {
    if cells.side == side and spells(stored, cells) { result == cells }
  }

  var input = bits.reader(stored), labels = List<Label>()
  {
    for row in 0..side {
      invariant labels.size == row * side and is_numbered(side, labels)
      invariant every cells: Tile {
        if cells.side == side and spells(stored, cells) {
          labels.is_prefix_of(cells.labels)
            and input.position == offset(side, cells.labels, labels.size)
        }
      }

      var label = cleared
      for column in 0..side {
        invariant label == if column == 0 { cleared } else { labels[labels.size - 1] }

        prove labels.size % side == column and labels.size < side * side
        prove every cells: Tile {
          if cells.side == side and spells(stored, cells) {
            has_cell(stored, side, cells.labels, labels.size)
          }
        }

        if input.unsigned(1) == 0 {
          label = cleared
        } else if label == cleared {
          label = Label(input.unsigned(number_bits))
        }

        labels.push(label)
      }
    }
  } catch cursor.Error(_) {
    return none
  }

  Tile { side, labels }
}

// Every tile fits in a page, and reads back from it.
pub proof fn tiles_read_back(cells: Tile) { claim Tile.decode(cells.side, cells.encode()) == cells }

spec fn starts_run(side: Int, labels: [Label], at: Int) -> Bool {
  0 < side
    and 0 <= at < labels.size
    and labels[at] != cleared
    and (at % side == 0 or labels[at - 1] == cleared)
}

spec fn runs_before(side: Int, labels: [Label], end: Int) -> Int {
  claim result >= 0

  if end <= 0 {
    0
  } else {
    runs_before(side, labels, end - 1) + Int(starts_run(side, labels, end - 1))
  }
}

// Where a cell's bit is in the page.
spec fn offset(side: Int, labels: [Label], at: Int) -> Int {
  at + number_bits * runs_before(side, labels, at)
}

spec fn has_cell(stored: [u8], side: Int, labels: [Label], at: Int) -> Bool {
  0 <= at < labels.size
    and offset(side, labels, at + 1) <= 8 * stored.size
    and number_at(stored, offset(side, labels, at), 1) == Int(labels[at] != cleared)
    and if starts_run(side, labels, at) {
      number_at(stored, offset(side, labels, at) + 1, number_bits) == labels[at]
    }
}

spec fn spells(stored: [u8], cells: Tile) -> Bool {
  every at in 0..cells.labels.size { has_cell(stored, cells.side, cells.labels, at) }
}

// A row has at most one run for every two cells, and one more if it ends in forest.
proof fn runs_are_few(side: TileSide, labels: [Label], end: Int) {
  require 0 <= end <= labels.size
  claim 2 * runs_before(side, labels, end)
    <= max_tile_side * (end / side)
      + end % side
      + Int(end % side != 0 and labels[end - 1] != cleared)

  if end > 0 { runs_are_few(side, labels, end - 1) }
}

proof fn cells_fit(side: TileSide, labels: [Label], end: Int) {
  require 0 <= end <= labels.size, labels.size == side * side
  claim offset(side, labels, end) <= 8 * page.capacity

  runs_are_few(side, labels, labels.size)
}

// The cells that have been written don't depend on what comes after them.
proof fn cells_stay(was: [u8], now: [u8], side: Int, labels: [Label], end: Int) {
  require end >= 0,
    offset(side, labels, end) <= 8 * now.size,
    agree_before(was, now, offset(side, labels, end))
  require every at in 0..end { has_cell(was, side, labels, at) }
  claim every at in 0..end { has_cell(now, side, labels, at) }
}

// One tile's cells, with its own local patch numbers.
//
// A *fragment* is a local patch: a set of forested cells that are connected inside the tile.
// Fragments are numbered from 0, in the reading order of their first cells.
import cursor
import graph { UnionFind }
import cursor/bits
import ./grid { Edge, TileSide, rim_index }

// A checkerboard has the most fragments, with one for every second cell.
const number_bits = 11

// The number of a cell's fragment, or `cleared`.
pub type Label = i16
pub const cleared: Label = -1

// `labels` has the cells in reading order.
pub type Tile { pub readonly side: TileSide, pub readonly labels: List<Label> }

// `first` is the index of the fragment's first cell in its tile.
pub data Extent { first: Size, area: Size }

pub fn Tile.bare(side: TileSide) -> Tile {
  Tile { side, labels: List.filled(side * side, cleared) }
}

// Whether a cell has the same value as each forested cell that touches it on the left or above.
spec fn agrees_at<T: Exact + Equal>(side: Int, forest: [Bool], values: [T], at: Int) -> Bool {
  0 < side
    and 0 <= at < forest.size
    and values.size == forest.size
    and if forest[at] {
      (at % side == 0 or not forest[at - 1] or values[at - 1] == values[at])
        and (at < side or not forest[at - side] or values[at - side] == values[at])
    }
}

// Whether forested cells that share an edge always have the same value.
spec fn follows_forest<T: Exact + Equal>(side: Int, forest: [Bool], values: [T]) -> Bool {
  values.size == forest.size and every at in 0..forest.size { agrees_at(side, forest, values, at) }
}

// Numbers the fragments of a tile, given which of its cells are forested.
pub fn Tile.label(side: TileSide, forest: [Bool]) -> Tile {
  require forest.size == side * side

  claim result.labels.size == forest.size
  claim every at in 0..forest.size { (result.labels[at] != cleared) == forest[at] }

  // Cells that forest connects have the same number.
  claim follows_forest(side, forest, result.labels)

  // Cells with the same number are connected: no way to divide the tile parts them without cutting
  // through forest.
  claim every half: List<Bool> {
    if follows_forest(side, forest, half) {
      every a in 0..forest.size {
        every b in 0..forest.size {
          if forest[a] and result.labels[a] == result.labels[b] { half[a] == half[b] }
        }
      }
    }
  }

  firsts = first_cells(side, forest)
  var labels = List<Label>(), count = 0
  for at, first in firsts {
    invariant labels.size == at and count >= 0
    invariant every k in 0..at {
      if forest[k] {
        0 <= labels[k] < count and labels[k] == labels[firsts[k]]
      } else {
        labels[k] == cleared
      }
    }

    invariant every a in 0..at {
      every b in 0..at {
        if forest[a] and labels[a] == labels[b] { firsts[a] == firsts[b] }
      }
    }

    if not forest[at] {
      labels.push(cleared)
    } else if first == at {
      labels.push(Label(count))
      count += 1
    } else {
      labels.push(labels[first])
    }
  }

  Tile { side, labels }
}

// For each cell, returns the first cell that forest connects it to.
fn first_cells(side: TileSide, forest: [Bool]) -> List<Size> {
  claim follows_forest(side, forest, result)
  claim every k in 0..forest.size {
    result[k] <= k and forest[result[k]] == forest[k] and result[result[k]] == result[k]
  }

  claim every half: List<Bool> {
    if follows_forest(side, forest, half) {
      every k in 0..forest.size { half[result[k]] == half[k] }
    }
  }

  var sets = UnionFind.new()
  for at, is_forest in forest {
    invariant every k in 0..at {
      if forest[k] and k % side != 0 and forest[k - 1] {
        sets.smallest_in_set(k - 1) == sets.smallest_in_set(k)
      }
    }

    invariant every k in 0..at {
      if forest[k] and k >= side and forest[k - side] {
        sets.smallest_in_set(k - side) == sets.smallest_in_set(k)
      }
    }

    invariant every half: List<Bool> {
      if follows_forest(side, forest, half) {
        every k in 0..forest.size { half[sets.smallest_in_set(k)] == half[k] }
      }
    }

    if not is_forest { continue }
    if at % side != 0 and forest[at - 1] { _ = sets.union(at - 1, at) }
    if at >= side and forest[at - side] { _ = sets.union(at - side, at) }
  }

  sets.labels(forest.size)
}

pub fn Tile.forest(self) -> List<Bool> { @labels.map(label => label != cleared) }

// Returns where each fragment starts and how large it is, by its number.
pub fn Tile.extents(self) -> List<Extent> {
  claim result.sum(extent => extent.area) == @labels.count(label => label != cleared)

  var extents = List<Extent>()
  for at, label in @labels {
    if label == cleared { continue }
    if label == extents.size { extents.push(Extent { first: at, area: 0 }) }
    extents[label].area += 1
  }

  extents
}

// Returns the labels along one edge, from the left or from the top.
pub fn Tile.rim(self, edge: Edge) -> List<Label> {
  claim result.size == @side
  claim every at, label in result { @labels.get(rim_index(@side, edge, at)) == label }

  (start, step) = match edge {
    :top => (0, 1)
    :left => (0, @side)
    :right => (@side - 1, @side)
    :bottom => ((@side - 1) * @side, 1)
  }

  List.filled_by(@side, at => @labels[start + at * step])
}

// A page has one bit for each cell. A cell that starts a run of forest in its row is followed by
// the run's fragment number.
pub fn Tile.encode(self) -> List<u8> {
  var out = bits.Writer.new()
  for row in @labels.chunks(@side) {
    var left = cleared
    for label in row {
      out.put(Int(label != cleared), 1)
      if label != cleared and left == cleared { out.put(label, number_bits) }
      left = label
    }
  }

  out.finish()
}

// Returns none if the page ends too soon.
pub fn Tile.decode(side: TileSide, page: [u8]) -> Tile? {
  var input = bits.reader(page), labels = List<Label>()
  {
    for _ in 0..side {
      var label = cleared
      for _ in 0..side {
        if input.unsigned(1) == 0 {
          label = cleared
        } else if label == cleared {
          label = Label(input.unsigned(number_bits))
        }

        labels.push(label)
      }
    }
  } catch cursor.Error(_) {
    return none
  }

  Tile { side, labels }
}

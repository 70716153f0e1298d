// What an update does to one tile's fragments.
import graph { UnionFind }
import ./grid { Grid, TileKey }
import ./identity { PatchId }
import ./patch_graph { FragmentId, Outline }
import ./tile { Label, Tile }

// The cells of the old patch `source` that are in the new fragment `number`. `first` is an index.
pub data Overlap { number: Size, source: PatchId, first: Size, area: Size }

// A fragment that has just the cells that it had is *intact*, and stays in its patch for now. Every
// other old fragment is *wounded*, and every other new one is *fresh* and has no patch.
pub data Revision {
  before: Outline,
  after: Outline,
  renumbered: List<Size?>,  // The new number of each old fragment that's intact.
  overlaps: List<Overlap>,  // These are for the fresh fragments.
  cleared: Int,
  grown: Int,
}

// How many of the first `size` cells are forested in `was` and not in `now`.
spec fn count_lost(was: [Label], now: [Label], size: Int) -> Int {
  range_list(0, size).count(at => was.get(at) != tile.cleared and now.get(at) == tile.cleared)
}

// `before` is the outline of `old_cells`.
pub fn Revision.of(take before: Outline, old_cells: Tile, new_cells: Tile) -> Revision {
  require old_cells.labels.size == new_cells.labels.size

  claim result.cleared == count_lost(old_cells.labels, new_cells.labels, old_cells.labels.size)
  claim result.grown == count_lost(new_cells.labels, old_cells.labels, old_cells.labels.size)

  // A fragment that has lost a cell is never taken to be intact, so the search starts from it.
  claim every at, label in old_cells.labels {
    if label != tile.cleared and new_cells.labels[at] == tile.cleared {
      result.renumbered.get(label) is some(none)
    }
  }

  var after = Outline.of(new_cells), cleared = 0, grown = 0
  var has_lost_cells = List.filled(before.fragments.size, false)
  for at, old_label in old_cells.labels {
    invariant cleared == count_lost(old_cells.labels, new_cells.labels, at)
    invariant grown == count_lost(new_cells.labels, old_cells.labels, at)
    invariant has_lost_cells.size == before.fragments.size
    invariant every done, label in old_cells.labels[..at] {
      if label != tile.cleared and new_cells.labels[done] == tile.cleared {
        has_lost_cells.get(label) == true
      }
    }

    match (old_label != tile.cleared, new_cells.labels[at] != tile.cleared) {
      (true, false) => {
        has_lost_cells[old_label] = true
        cleared += 1
      }
      (false, true) => grown += 1
      else => {}
    }
  }

  // A fragment that lost no cells is inside one new fragment, so their areas tell if it's all of
  // it.
  var renumbered = List<Size?>()
  for number, fragment in before.fragments {
    invariant renumbered.size == number
    invariant every done in 0..number {
      if has_lost_cells[done] { renumbered[done] is none }
    }

    successor = new_cells.labels[fragment.first]
    if not has_lost_cells[number] and after.fragments[successor].area == fragment.area {
      after.fragments[successor].patch = fragment.patch
      renumbered.push(Size(successor))
    } else {
      renumbered.push(none)
    }
  }

  var overlaps = Map<(Size, PatchId), Overlap>()
  for at, old_label in old_cells.labels {
    number = new_cells.labels[at]
    if old_label == tile.cleared or number == tile.cleared or renumbered[old_label] is not none {
      continue
    }

    source = before.fragments[old_label].stored_patch()
    overlaps.get_or_insert((number, source), Overlap {
      number,
      source,
      first: at,
      area: 0,
    }).area += 1
  }

  Revision { before, after, renumbered, overlaps: overlaps.values(), cleared, grown }
}

// A *wound* is a set of wounded fragments that were linked together. For each, this returns the
// intact fragments that were linked to it, by their new numbers.
pub fn wound_borders(grid: Grid, revisions: Map<TileKey, Revision>) -> List<List<FragmentId>> {
  var index_of = Map<FragmentId, Size>()
  var wounds = UnionFind.new()
  var contacts = List<(Size, FragmentId)>()
  for key, revision in revisions {
    for number, new_number in revision.renumbered {
      if new_number is not none { continue }
      id = FragmentId { tile: key, number }
      index = index_of.get_or_insert(id, index_of.size)
      for neighbor in revision.before.neighbors(grid, id) {
        match successor(revisions, neighbor) {
          some(intact) => contacts.push((index, intact))
          none => _ = wounds.union(index, index_of.get_or_insert(neighbor, index_of.size))
        }
      }
    }
  }

  var borders = Map<Size, List<FragmentId>>()
  for (index, intact) in contacts { borders.get_or_insert(wounds.find(index), []).push(intact) }
  borders.values()
}

// Returns the id that an old fragment has after the update, or none if it's wounded.
fn successor(revisions: Map<TileKey, Revision>, id: FragmentId) -> FragmentId? {
  revision = revisions.get(id.tile) else return id
  number = revision.renumbered.get(id.number) else fail patch_graph.dangling_link()
  FragmentId { tile: id.tile, number: try number }
}

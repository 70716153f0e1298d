// What an update does to one tile's fragments.
import ./identity { PatchId }
import ./patch_graph { Outline }
import ./tile { Tile }

// The cells of the old patch `source` that are in the new fragment `number`. `first` is an index.
pub data Overlap { number: Size, source: PatchId, first: Size, area: Size }

// A fragment that has just the cells that it had is *intact*, and stays in its patch for now. Every
// other old fragment is *wounded*, and every other new one is *fresh* and has no patch.
pub data Revision {
  before: Outline,
  after: Outline,
  renumbered: List<Size?>,  // The new number of each old fragment that's intact.
  overlaps: List<Overlap>,  // These are for the fresh fragments.
  cleared: Int,
  grown: Int,
}

// `before` is the outline of `old_cells`.
pub fn Revision.of(take before: Outline, old_cells: Tile, new_cells: Tile) -> Revision {
  require old_cells.labels.size == new_cells.labels.size

  var after = Outline.of(new_cells), cleared = 0, grown = 0
  var has_lost_cells = List.filled(before.fragments.size, false)
  for at, old_label in old_cells.labels {
    match (old_label != tile.cleared, new_cells.labels[at] != tile.cleared) {
      (true, false) => {
        has_lost_cells[old_label] = true
        cleared += 1
      }
      (false, true) => grown += 1
      else => {}
    }
  }

  // A fragment that lost no cells is inside one new fragment, so their areas tell if it's all of
  // it.
  var renumbered = List<Size?>()
  for number, fragment in before.fragments {
    successor = new_cells.labels[fragment.first]
    if not has_lost_cells[number] and after.fragments[successor].area == fragment.area {
      after.fragments[successor].patch = fragment.patch
      renumbered.push(Size(successor))
    } else {
      renumbered.push(none)
    }
  }

  var overlaps = Map<(Size, PatchId), Overlap>()
  for at, old_label in old_cells.labels {
    number = new_cells.labels[at]
    if old_label == tile.cleared or number == tile.cleared or renumbered[old_label] is not none {
      continue
    }

    source = before.fragments[old_label].stored_patch()
    overlaps.get_or_insert((number, source), Overlap {
      number,
      source,
      first: at,
      area: 0,
    }).area += 1
  }

  Revision { before, after, renumbered, overlaps: overlaps.values(), cleared, grown }
}

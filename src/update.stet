// One update, from its edits to its commit.
part update_terms

import time { Date }
import ./dates
import ./edits { Edit }
import ./grid { Grid, TileKey }
import ./identity { PatchId, Piece, name_patches }
import ./page { Damaged }
import ./pager { Pager }
import ./report { Report }
import ./revision { Revision }
import ./search { Homes, Search }
import ./store { Patch, Store, Totals }
import ./tile { Tile }
import ./tree { Tree }

// What an update is asked to do. Only a restore has homes.
pub data Request { changes: List<Edit>, homes: Homes }

pub fn Request.of_edits(take changes: List<Edit>) -> Request { Request { changes, homes: Map() } }

pub data Committed { report: Report, outcome: pager.Outcome }

// Makes the edits in order, as one update. If no cell ends up changed, it commits nothing and
// returns none, so it's safe to repeat an update that may have been made already.
pub fn apply(take map: Store, request: Request, date: Date? = none) -> Committed? {
  // A date that isn't allowed is refused, even if no cell would change, and is never saved.
  claim if succeeds { is_allowed_now((old map).totals(), date) }
  claim before Store.commit(_, _, _, saved, summary) {
    saved.date == date and summary.date == date and is_allowed_now((old map).totals(), date)
  }

  // Identities come from the search's pieces or are new, and patches are saved under no others.
  claim before name_patches(pieces, _, _, _) { came_from_the_search(pieces) }
  claim before Store.commit(_, _, _, saved, _) { reuses_no_identity((old map).totals(), saved) }
  claim before Store.commit(_, _, patches, _, _) { are_all_named(patches) }

  // The saved areas change by just as much as the count of forested cells.
  claim before Store.commit(_, _, patches, saved, summary) {
    counts_agree((old map).totals(), saved, summary)
      and change_areas_by(patches, summary.grown - summary.cleared)
  }

  // The only cells that are read are those of the tiles that the edits touch.
  claim before Store.read_tile(_, key) {
    is_under_an_edit((old map).grid(), request, key) and is_planned(key)
  }

  // Every other page is read for a tree or the free list, which refuse a tile's page.
  claim never uses files except [
    Store.read_tile,
    Tree.get,
    Tree.get_each,
    Tree.scan,
    Tree.apply,
    Pager.add,
    Pager.commit,
  ]

  dates.check(map.totals().date, date, Clock.now())
  plan = edits.by_tile(map.grid(), request.changes, span => map.tiles_in(span))
  revisions = relabel(edit map, request.changes, plan)
  if revisions.is_empty() { return none }

  var search = Search.run(map, revisions, request.homes), totals = map.totals()
  (pieces, targets, before) = (copy search.pieces, search.new_patches(), search.old_patches())
  ids = name_patches(
    pieces,
    targets.keys(),
    target => targets[target].marker.position(),
    edit totals.next_id,
  )
  after = Map.of_pairs(targets.map((target, patch) => (ids[target], patch)))

  var cleared = 0, grown = 0
  for _, revision in revisions {
    (cleared, grown) = (cleared + revision.cleared, grown + revision.grown)
  }

  if total_area(after) - total_area(before) != grown - cleared {
    fail Damaged { detail: "the patches' areas wouldn't add up to the forested cells" }
  }

  totals.updates += 1
  totals.date = date
  totals.forested += grown - cleared
  totals.patches += after.size - before.size

  descents = pieces.map(piece => (piece.source, ids[piece.target]))
  events = report.events(areas(before), areas(after), descents)
  summary = Report {
    number: totals.updates,
    cleared,
    grown,
    forested: totals.forested,
    events,
    date,
  }

  outcome = map.commit(search.into_graph(ids), patch_changes(before, after), totals, summary)
  Committed { report: summary, outcome }
}

// Edits and renumbers the tiles that the edits touch, and returns those that changed.
fn relabel(edit map: Store, changes: [Edit], plan: edits.Plan) -> Map<TileKey, Revision> {
  claim before Store.read_tile(_, key) { plan.has(key) }

  grid = map.grid()
  var revisions = Map<TileKey, Revision>()
  for key, indexes in plan {
    old_cells = map.read_tile(key)
    var forest = old_cells.forest()
    for index in indexes { changes[index].apply(grid, key, edit forest) }
    new_cells = Tile.label(grid.tile_side, forest)
    if new_cells == old_cells { continue }
    revisions[key] = Revision.of(map.read_outline_of(key, old_cells), old_cells, new_cells)
    map.write_tile(key, old_cells, new_cells)
  }

  revisions
}

fn total_area(patches: Map<PatchId, Patch>) -> Int { patches.values().sum(patch => patch.area) }

fn areas(patches: Map<PatchId, Patch>) -> Map<PatchId, Int> {
  Map.of_pairs(patches.map((id, patch) => (id, patch.area)))
}

fn patch_changes(
  before: Map<PatchId, Patch>,
  after: Map<PatchId, Patch>,
) -> List<(PatchId, Patch?)> {
  // The stored patches end up as `after` has them, and no other is touched.
  claim every (id, patch) in result { after.get(id) == patch and before.get(id) != patch }
  claim every id: PatchId {
    if before.get(id) != after.get(id) { result.has((id, after.get(id))) }
  }

  var changes = List<(PatchId, Patch?)>()
  for id, _ in before {
    if not after.has(id) { changes.push((id, none)) }
  }

  for id, patch in after {
    if before.get(id) != patch { changes.push((id, patch)) }
  }

  changes
}

// The terms in which an update's claims are stated. `was` is the map's totals before the update,
// and `saved` is the totals that it commits.
part of update

// Whether the rule for dates allows this one, by the clock as the update read it.
spec fn is_allowed_now(was: Totals, date: Date?) -> Bool {
  last Clock.now returned now and dates.is_allowed(was.date, date, now)
}

spec fn came_from_the_search(pieces: [Piece]) -> Bool {
  last Search.run returned search and search.pieces == pieces
}

// Whether each identity is either passed on by a piece, or is between the old count and the new.
spec fn reuses_no_identity(was: Totals, saved: Totals) -> Bool {
  saved.next_id >= was.next_id
    and last name_patches returned ids
    and every _, id in ids { was.next_id <= id < saved.next_id or is_passed_on(id) }
}

spec fn is_passed_on(id: PatchId) -> Bool {
  any Search.run returned search {
    any piece in search.pieces { piece.source == id }
  }
}

// Whether patches are only saved under the identities that `name_patches` gave.
spec fn are_all_named(patches: [(PatchId, Patch?)]) -> Bool {
  last name_patches returned ids and every (id, patch) in patches {
    patch is none or any _, named in ids { named == id }
  }
}

// Whether the count of forested cells changes by what the report says, and is the one reported.
spec fn counts_agree(was: Totals, saved: Totals, summary: Report) -> Bool {
  saved.forested == was.forested + summary.grown - summary.cleared
    and summary.forested == saved.forested
}

spec fn change_areas_by(patches: [(PatchId, Patch?)], change: Int) -> Bool {
  last patch_changes(before, after) returned made
    and made == patches
    and after.values().sum(patch => patch.area) == before.values().sum(patch => patch.area) + change
}

spec fn is_under_an_edit(grid: Grid, request: Request, key: TileKey) -> Bool {
  any change in request.changes { grid.touches(change.rect, key) }
}

// The plan also leaves out the bare tiles under a clearing.
spec fn is_planned(key: TileKey) -> Bool { last edits.by_tile returned plan and plan.has(key) }

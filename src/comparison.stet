// What changed between two views of a map. Nothing that happened in between counts.
import ./grid { Rect, TileKey }
import ./identity { PatchId }
import ./page { Damaged }
import ./report { Descent, Event }
import ./view { View }

// `from` and `to` are updates' numbers, and `forested` is the number of forested cells after `to`.
pub data Comparison {
  from: Int,
  to: Int,
  cleared: Int,
  grown: Int,
  forested: Int,
  events: List<Event>,
}

// What has been found in the tiles so far.
data Tally { descents: Set<Descent> = Set(), cleared: Int = 0, grown: Int = 0 }

pub fn between(from: View, to: View) -> Comparison {
  require from.totals.updates <= to.totals.updates

  grid = from.grid()
  span = grid.tiles_under(Rect { left: 0, top: 0, right: grid.width, bottom: grid.height })
  var tally = Tally {}
  for key in Set.of(from.tiles_in(span) + to.tiles_in(span)) {
    (before, after) = patches_in(from, to, key)
    if before.size != after.size { fail view.mismatch(grid, key) }
    tally.add(before, after)
  }

  if from.totals.forested + tally.grown - tally.cleared != to.totals.forested {
    fail Damaged { detail: "its past doesn't add up to the forested cells" }
  }

  Comparison {
    from: from.totals.updates,
    to: to.totals.updates,
    cleared: tally.cleared,
    grown: tally.grown,
    forested: to.totals.forested,
    events: report.events(areas(from), areas(to), tally.descents.keys()),
  }
}

// Returns the patch of each of a tile's cells in both views. If no cell has changed, each fragment
// stands for all of its cells.
fn patches_in(from: View, to: View, key: TileKey) -> (List<PatchId?>, List<PatchId?>) {
  if from.keeps_cells(key, to.totals.updates) {
    (from.fragment_patches(key), to.fragment_patches(key))
  } else {
    (from.cell_patches(key), to.cell_patches(key))
  }
}

// How many of the first `size` places have a patch in `was` and none in `now`.
spec fn count_lost(was: [PatchId?], now: [PatchId?], size: Int) -> Int {
  range_list(0, size).count(at => was.get(at) is some(some(_)) and now.get(at) is some(none))
}

// Whether one of the first `size` places is in both of the descent's patches.
spec fn shares_a_place(was: [PatchId?], now: [PatchId?], size: Int, descent: Descent) -> Bool {
  any at in 0..size {
    was.get(at) is some(some(source))
      and now.get(at) is some(some(heir))
      and (source, heir) == descent
  }
}

fn Tally.add(edit self, before: [PatchId?], after: [PatchId?]) {
  require before.size == after.size

  claim @cleared == old @cleared + count_lost(before, after, before.size)
  claim @grown == old @grown + count_lost(after, before, before.size)
  claim every descent: Descent {
    @descents.has(descent)
      == ((old @descents).has(descent) or shares_a_place(before, after, before.size, descent))
  }

  var last: Descent? = none
  for at, was in before {
    invariant if last is some(added) { @descents.has(added) }

    match (was, after[at]) {
      (some(source), some(heir)) => if last != (source, heir) {
        @descents.add((source, heir))
        last = (source, heir)
      }
      (some(_), none) => @cleared += 1
      (none, some(_)) => @grown += 1
      (none, none) => {}
    }
  }
}

fn areas(seen: View) -> Map<PatchId, Int> {
  var found = Map<PatchId, Int>()
  seen.each_patch((id, patch) => found[id] = patch.area)
  found
}

pub fn Comparison.lines(self) -> Text {
  "compare {@from} to {@to}: {@cleared} cleared, {@grown} grown, {@forested} forested\n"
    + report.lines_of(@events)
}

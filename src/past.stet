// What updates have replaced. The map as it was is today's, with these values put back.
import bytes { Bytes }
import ./archive { Archive }
import ./identity { PatchId }
import ./node { Key }
import ./page { Damaged }
import ./pager { Pager }
import ./patch_graph { Outline }
import ./store { Totals }
import ./tree { Change, Tree }

// Cells and identities are kept apart, since a split renames tiles whose cells it mayn't read.
pub data Past {
  // The first update that can be looked at: 0, or the last from before format 3 (FORMATS.md).
  earliest: Size,
  totals: Tree = Tree {},  // The Totals just after each update from that one on, but the last.
  cells: Archive = Archive {},  // Each tile's page, or none while it had no forest.
  identities: Archive = Archive {},  // Each tile's Identities, or none likewise.
  patches: Archive = Archive {},  // Each Patch, from the update that gave it its identity.
  // For each update but the last, the tiles whose cells the next one changed. Updates from before
  // format 4 made no such list.
  changed: Tree = Tree {},
}

// The keys are in order.
data ChangedTiles { keys: List<Key> }

ChangedTiles is Bytes { is_saved = true }

// The patch of each of a tile's fragments. The rest of an outline is only needed for updates.
pub data Identities { patches: List<PatchId?> }

pub Identities is Bytes { is_saved = true }

pub fn Identities.of(outline: Outline) -> Identities {
  Identities { patches: outline.fragments.map(fragment => fragment.patch) }
}

// The old values of all that one update changes.
pub data Replaced {
  totals: Totals,
  cells: List<Change>,
  identities: List<Change>,
  patches: List<Change>,
}

pub fn Past.keep(edit self, edit pages: Pager, take replaced: Replaced) {
  until = replaced.totals.updates
  @totals.apply(edit pages, [Change { key: until, value: bytes.encode(replaced.totals) }])
  tiles = ChangedTiles { keys: replaced.cells.map(change => change.key).sorted() }
  @changed.apply(edit pages, [Change { key: until, value: bytes.encode(tiles) }])
  @cells.keep(edit pages, until, take replaced.cells)
  @identities.keep(edit pages, until, take replaced.identities)
  @patches.keep(edit pages, until, take replaced.patches)
}

// For an update from the earliest on, but not the last.
pub fn Past.totals_after(self, pages: Pager, update: Size) -> Totals {
  totals = archive.decode<Totals>(@totals.get(pages, update) else fail missing_totals(update))
  if totals.updates != update { fail missing_totals(update) }
  totals
}

// Lists the tiles whose cells have changed since an update, in order, without reading any cells.
// Returns none unless every later update, up to the map's last, has its list.
pub fn Past.changed_since(self, pages: Pager, update: Size, last: Int) -> List<Key>? {
  var keys = Set<Key>(), lists = 0
  @changed.scan(pages, low: update, visit: (_, stored) => {
    keys.extend(archive.decode<ChangedTiles>(stored).keys)
    lists += 1
  })

  if update + lists == last { keys.keys().sorted() } else { none }
}

pub fn Past.each_page<E>(self, pages: Pager, visit: fn(page.Number) fails E) {
  for each_tree in [@totals, @changed] { each_tree.each_page(pages, visit) }
  for kept in [@cells, @identities, @patches] { kept.each_page(pages, visit) }
}

// Fails unless it has all that was kept, for a map that has had this many updates.
pub fn Past.check(self, pages: Pager, updates: Int) {
  var next = @earliest
  @totals.scan(pages, visit: (update, stored) => {
    if update != next or archive.decode<Totals>(stored).updates != update {
      fail missing_totals(next)
    }

    next += 1
  })

  if next != updates {
    fail Damaged { detail: "its past doesn't end at its last update" }
  }

  for kept in [@cells, @identities, @patches] { kept.check(pages) }
  @check_changed(pages, updates)
}

// Every update from the first that listed its tiles has to have listed just those that it changed.
fn Past.check_changed(self, pages: Pager, updates: Int) {
  var replaced = Map<Int, List<Key>>(), listed = List<(Int, List<Key>)>()
  @cells.each_version(pages, (key, version) => replaced.get_or_insert(version.until, []).push(key))
  @changed.scan(
    pages,
    visit: (until, stored) => listed.push((until, archive.decode<ChangedTiles>(stored).keys)),
  )
  for at, (until, keys) in listed {
    if until != updates - listed.size + at or keys != (replaced.get(until) else []) {
      fail Damaged { detail: "its past lists the wrong tiles" }
    }
  }
}

fn missing_totals(update: Int) -> Damaged {
  Damaged { detail: "the totals of update {update} are missing" }
}

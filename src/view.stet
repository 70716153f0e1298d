// A map as it was just after one update, which may be its last.
import ./archive { Archive, Version }
import ./grid { Cell, Grid, TileKey, TileSpan, tile_key }
import ./identity { PatchId }
import ./node { Key }
import ./page { Damaged }
import ./past { Identities, Past }
import ./store { Patch, Store, Totals }
import ./tile { Tile }

// `past` is empty in a view of the last update, since nothing has been replaced after that.
pub type View { map: read Store, past: Past, pub readonly totals: Totals }

pub fn View.latest(map: Store) -> View {
  View { map, past: Past { earliest: map.totals().updates }, totals: map.totals() }
}

pub fn View.of(map: Store, update: Size) -> View {
  require map.past().earliest <= update <= map.totals().updates

  if update == map.totals().updates { return View.latest(map) }
  View { map, past: map.past(), totals: map.past().totals_after(map.pages, update) }
}

pub fn View.grid(self) -> Grid { @map.grid() }

// Returns none if the key still has the value that it had then.
fn View.version(self, kept: Archive, key: Key) -> Version? {
  kept.version_at(@map.pages, key, @totals.updates)
}

// Returns none if no patch had that identity.
pub fn View.patch(self, id: PatchId) -> Patch? {
  if id >= @totals.next_id { return none }
  version = @version(@past.patches, id) else return @map.patch(id)
  archive.decode<Patch>(try version.value)
}

// For an identity that a cell had.
pub fn View.existing_patch(self, id: PatchId) -> Patch {
  @patch(id) else fail Damaged { detail: "patch {id} is missing" }
}

// Visits the patches in order of their identities.
pub fn View.each_patch<E>(self, visit: fn(PatchId, Patch) fails E) {
  var replaced = Deque<(PatchId, Patch)>()
  @past.patches.scan_at(@map.pages, @totals.updates, 1, @totals.next_id - 1, (id, value) => {
    if value is some(stored) {
      replaced.push_back((PatchId(id), archive.decode<Patch>(stored)))
    }
  })

  @map.each_patch((id, patch) => {
    var is_replaced = false
    while replaced.first() is some((earlier, was)) and earlier <= id {
      visit(earlier, was)
      is_replaced = earlier == id
      _ = replaced.pop_front()
    }

    if not is_replaced and id < @totals.next_id { visit(id, patch) }
  })

  for (id, was) in replaced { visit(id, was) }
}

// Lists the tiles that had any forest, among these columns and rows. It passes over the past of
// the tiles beside them too, so it suits a single row, or whole rows.
pub fn View.tiles_in(self, span: TileSpan) -> List<TileKey> {
  var keys = Set.of(@map.tiles_in(span))
  (low, high) = (tile_key(span.left, span.top), tile_key(span.right - 1, span.bottom - 1))
  @past.identities.scan_at(@map.pages, @totals.updates, low, high, (found, value) => {
    key = TileKey(found)
    if value is none { _ = keys.swap_remove(key) } else if span.has_tile(key) { keys.add(key) }
  })

  keys.keys().sorted()
}

// Whether no update changed a tile's cells after this one, up to and including a later one.
pub fn View.keeps_cells(self, key: TileKey, later: Int) -> Bool {
  version = @version(@past.cells, key) else return true
  version.until >= later
}

// Visits the tiles whose cells any later update has changed, with the cells that they had.
pub fn View.each_changed_tile<E>(self, visit: fn(TileKey, Tile) fails E) {
  match @past.changed_since(@map.pages, @totals.updates, @map.totals().updates) {
    some(keys) => @visit_listed_tiles(keys, visit)
    none => @scan_for_changed_tiles(visit)
  }
}

fn View.visit_listed_tiles<E>(self, keys: [Key], visit: fn(TileKey, Tile) fails E) {
  for key in keys {
    version = @version(@past.cells, key) else fail mismatch(@grid(), TileKey(key))
    visit(TileKey(key), @decode_tile(version.value))
  }
}

// An update from before format 4 didn't list its tiles, so this reads the past of every tile.
fn View.scan_for_changed_tiles<E>(self, visit: fn(TileKey, Tile) fails E) {
  @past.cells.scan_at(@map.pages, @totals.updates, 0, Int.max_value(), (key, stored) => {
    visit(TileKey(key), @decode_tile(stored))
  })
}

// Returns the patch of each of a tile's fragments.
pub fn View.fragment_patches(self, key: TileKey) -> List<PatchId?> {
  version =
    @version(@past.identities, key) else return Identities.of(@map.read_outline(key)).patches
  archive.decode<Identities>(version.value else return []).patches
}

// Returns the patch of each of a tile's cells, or none where it was cleared.
pub fn View.cell_patches(self, key: TileKey) -> List<PatchId?> {
  cells = match @version(@past.cells, key) {
    some(version) => @decode_tile(version.value)
    none if @version(@past.identities, key) is none => return @map.cell_patches(key)
    none => @map.read_tile(key)
  }

  patches = @fragment_patches(key)
  if cells.labels.any(label => label >= patches.size) { fail mismatch(@grid(), key) }
  cells.labels.map(label => if label == tile.cleared { none } else { patches[label] })
}

pub fn mismatch(grid: Grid, key: TileKey) -> Damaged {
  corner = grid.cell_at(key, 0)
  Damaged { detail: "the tile at {corner.x} {corner.y} doesn't match its past" }
}

fn View.decode_tile(self, value: List<u8>?) -> Tile {
  side = @grid().tile_side
  stored = value else return Tile.bare(side)
  Tile.decode(side, stored) else fail Damaged { detail: "a tile of its past can't be read" }
}

pub fn View.patch_at(self, cell: Cell) -> PatchId? {
  @cell_patches(@grid().tile_of(cell))[@grid().index_of(cell)]
}

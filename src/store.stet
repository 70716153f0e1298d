// A map in its files: the tiles' pages, and the trees that find tiles, outlines, patches and
// reports, and keep the past.
import bytes { Bytes }
import io
import time { Date }
import ./grid { Cell, Grid, TileKey, TileSpan, tile_key }
import ./identity { PatchId }
import ./node { Key }
import ./page { Damaged }
import ./pager { Pager }
import ./past { Identities, Past, Replaced }
import ./patch_graph { Graph, Outline }
import ./report { Report }
import ./tile { Tile }
import ./tree { Change, Tree }

// `marker` is a cell of the patch, and the first cell of one of its fragments. It may not be the
// patch's first, since finding that could take a search of the whole patch.
pub data Patch { area: Int, marker: Cell }

Patch is Bytes { is_saved = true }

pub data Totals {
  updates: Int = 0,
  forested: Int = 0,
  patches: Int = 0,
  next_id: PatchId = 1,
  date: Date? = none,  // The last update's.
}

pub Totals is Bytes { is_saved = true }

data Root {
  grid: Grid,
  totals: Totals = Totals {},
  tile_count: Int = 0,
  tiles: Tree = Tree {},     // The page of each tile that has any forest.
  outlines: Tree = Tree {},  // The Outline of each of those tiles.
  patches: Tree = Tree {},   // The Patch for each identity.
  history: Tree = Tree {},   // The Report for each update's number.
  past: Past? = none,        // It's none until an update in format 3 or later (FORMATS.md).
}

Root is Bytes { is_saved = true }

pub type Store {
  pub readonly pages: Pager,
  root: Root,
  tile_changes: List<Change> = [],
  replaced_cells: List<Change> = [],
}

pub fn create(path: Path, grid: Grid) { pager.create(path, bytes.encode(Root { grid })) }

pub fn Store.open(take folder: io.Folder, access: pager.Access) -> Store {
  pages = Pager.open(folder, access)
  root = bytes.try_decode<Root>(pages.root()) else fail Damaged { detail: "its root can't be read" }
  Store { pages, root }
}

pub fn Store.grid(self) -> Grid { @root.grid }

pub fn Store.totals(self) -> Totals { @root.totals }

pub fn Store.tile_count(self) -> Int { @root.tile_count }

pub fn Store.past(self) -> Past { @root.past else Past { earliest: @root.totals.updates } }

// Visits the page of each tile, and all those of the trees and the past.
pub fn Store.each_used_page<E>(self, visit: fn(page.Number) fails E) {
  for each_tree in [@root.tiles, @root.outlines, @root.patches, @root.history] {
    each_tree.each_page(@pages, visit)
  }

  @root.tiles.scan(@pages, visit: (_, stored) => visit(pager.number_in(stored)))
  @past().each_page(@pages, visit)
}

pub fn Store.tile_page(self, key: TileKey) -> page.Number? {
  pager.number_in(try @root.tiles.get(@pages, key))
}

// This is the only way to the cells that a tile has now. A View reads its old ones from the past.
pub fn Store.read_tile(self, key: TileKey) -> Tile {
  side = @root.grid.tile_side
  number = @tile_page(key) else return Tile.bare(side)
  Tile.decode(side, @pages.read(number, :tile))
    else fail Damaged { detail: "page {number} isn't a tile" }
}

// A tile is written at most once in a commit, and isn't read again until after it. `old_cells` is
// what it was read as.
pub fn Store.write_tile(edit self, key: TileKey, old_cells: Tile, cells: Tile) {
  has_forest = cells.labels.any(label => label != tile.cleared)
  stored_at = @tile_page(key)
  @replaced_cells.push(Change { key, value: stored_at.map(_ => old_cells.encode()) })
  match stored_at {
    some(number) if has_forest => @pages.write(number, :tile, cells.encode())
    some(number) => {
      @pages.free(number)
      @tile_changes.push(Change { key, value: none })
      @root.tile_count -= 1
    }
    none => if has_forest {
      number = @pages.add(:tile, cells.encode())
      @tile_changes.push(Change { key, value: pager.reference_to(number) })
      @root.tile_count += 1
    }
  }
}

// Lists the tiles that have any forest, among these columns and rows.
pub fn Store.tiles_in(self, span: TileSpan) -> List<TileKey> {
  var keys = List<TileKey>()
  for_each_band(
    span,
    @root.tile_count,
    (low, high) => @root.tiles.scan(@pages, low, high, (key, _) => {
      if span.has_tile(key) { keys.push(key) }
    }),
  )
  keys
}

// Calls `visit` with ranges of keys that cover the span. That's one for each row, unless there are
// more rows than tiles to find in them.
fn for_each_band<E>(span: TileSpan, tile_count: Int, visit: fn(TileKey, TileKey) fails E) {
  if span.bottom - span.top > tile_count {
    return visit(tile_key(span.left, span.top), tile_key(span.right - 1, span.bottom - 1))
  }

  for row in span.top..span.bottom {
    visit(tile_key(span.left, row), tile_key(span.right - 1, row))
  }
}

pub fn Store.read_outline(self, key: TileKey) -> Outline {
  patch_graph.read_outline(@pages, @root.grid, @root.outlines, key)
}

// For the outline of a tile whose cells have been read.
pub fn Store.read_outline_of(self, key: TileKey, cells: Tile) -> Outline {
  outline = @read_outline(key)
  outline.check_against(cells, @root.grid.cell_at(key, 0))
  outline
}

pub fn Store.each_outline<E>(self, visit: fn(TileKey, Outline) fails E) {
  @root.outlines.scan(@pages, visit: (key, stored) => visit(key, Outline.decode(stored)))
}

pub fn Store.graph(self) -> Graph { Graph.new(@root.grid, @root.outlines) }

// Returns none if no patch has that identity now.
pub fn Store.patch(self, id: PatchId) -> Patch? { decode_patch(try @root.patches.get(@pages, id)) }

// For an identity that the graph names.
pub fn Store.existing_patch(self, id: PatchId) -> Patch {
  @patch(id) else fail Damaged { detail: "patch {id} is missing" }
}

pub fn Store.each_patch<E>(self, visit: fn(PatchId, Patch) fails E) {
  @root.patches.scan(@pages, visit: (key, stored) => {
    id = PatchId.of(key) else fail Damaged { detail: "a patch has no identity" }
    visit(id, decode_patch(stored))
  })
}

fn decode_patch(stored: [u8]) -> Patch {
  bytes.try_decode<Patch>(stored) else fail Damaged { detail: "a patch can't be read" }
}

pub fn Store.each_report<E>(self, from: Size, visit: fn(Report) fails E) {
  @root.history.scan(@pages, low: from, visit: (number, stored) => {
    found = bytes.try_decode<Report>(stored)
      else fail Damaged { detail: "the report of update {number} can't be read" }
    visit(found)
  })
}

// Returns the patch of each of a tile's cells, or none where it's cleared.
pub fn Store.cell_patches(self, key: TileKey) -> List<PatchId?> {
  cells = @read_tile(key)
  fragments = @read_outline_of(key, cells).fragments
  cells.labels.map(label => if label == tile.cleared { none } else { fragments[label].patch })
}

// Commits the tiles that were written, along with these. A patch of none is one that has ended.
pub fn Store.commit(
  take self,
  take graph: Graph,
  patches: [(PatchId, Patch?)],
  totals: Totals,
  summary: Report,
) -> pager.Outcome {
  // The past is kept in the update's own commit.
  claim before Pager.commit(_, _) { Past.keep returned _ }

  var earlier = @past()
  replaced = Replaced {
    totals: @root.totals,
    cells: replace(edit @replaced_cells, []),
    identities: @replaced_identities(graph),
    patches: @replaced_patches(patches),
  }

  @root.totals = totals
  @root.tiles.apply(edit @pages, @tile_changes)
  @root.outlines = graph.store(edit @pages)
  @root.patches.apply(edit @pages, patches.map(((id, patch)) => Change {
    key: id,
    value: patch.map(kept => bytes.encode(kept)),
  }))

  @root.history.apply(edit @pages, [Change { key: summary.number, value: bytes.encode(summary) }])
  earlier.keep(edit @pages, replaced)
  @root.past = earlier
  (take @pages).commit(bytes.encode(@root))
}

// Leaves out the tiles whose outlines only change in other ways, as a neighbor's links often do.
fn Store.replaced_identities(self, graph: Graph) -> List<Change> {
  keys = graph.changed_tiles()
  var replaced = List<Change>()
  for at, stored in @root.outlines.get_each(@pages, keys.map(key => Key(key))) {
    was: Identities? = if stored is some(found) {
      Identities.of(Outline.decode(found))
    } else {
      none
    }

    if was != Identities.of(graph.outline(keys[at])) {
      replaced.push(Change { key: keys[at], value: was.map(kept => bytes.encode(kept)) })
    }
  }

  replaced
}

// A new identity replaces nothing, and the totals tell when it was given.
fn Store.replaced_patches(self, patches: [(PatchId, Patch?)]) -> List<Change> {
  ids = patches.map(((id, _)) => Key(id)).filter(id => id < @root.totals.next_id).sorted()
  stored = @root.patches.get_each(@pages, ids)
  List.filled_by(ids.size, at => Change { key: ids[at], value: stored[at] })
}

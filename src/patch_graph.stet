// The stored graph, whose links join fragments that touch across a tile's edge. It has all that's
// needed to follow a patch, and to link a tile to its neighbors, without reading any tile's cells.
import bytes { Bytes }
import ./grid { Cell, Edge, Grid, TileKey, opposite }
import ./identity { PatchId }
import ./page { Damaged }
import ./pager { Pager }
import ./tile { Label, Tile }
import ./tree { Tree }

// `first` is an index in the tile. `patch` is only none during an update that changes the fragment.
pub data Fragment { patch: PatchId?, first: Size, area: Size }

pub fn Fragment.stored_patch(self) -> PatchId { @patch else panic("a stored fragment has a patch") }

pub data FragmentId { tile: TileKey, number: Size }

// From a fragment of this tile to one of the tile across `edge`. That tile has the link back.
pub data Link { from: Size, edge: Edge, to: Size }

// One tile's part of the graph. `rims` has the labels along each Edge, and `links` is sorted.
pub data Outline { fragments: List<Fragment>, rims: List<List<Label>>, links: List<Link> = [] }

Outline is Bytes { is_saved = true }

// The outline has no links yet, and its fragments no patches.
pub fn Outline.of(cells: Tile) -> Outline {
  Outline {
    fragments: cells.extents()
      .map(extent => Fragment { patch: none, first: extent.first, area: extent.area }),
    rims: Edge.all.map(edge => cells.rim(edge)),
  }
}

pub fn Outline.decode(stored: [u8]) -> Outline {
  bytes.try_decode<Outline>(stored) else fail Damaged { detail: "a tile's outline can't be read" }
}

// A tile with no forest isn't stored.
pub fn read_outline(pages: Pager, grid: Grid, outlines: Tree, key: TileKey) -> Outline {
  if outlines.get(pages, key) is some(stored) { return Outline.decode(stored) }
  Outline { fragments: [], rims: Edge.all.map(_ => List.filled(grid.tile_side, tile.cleared)) }
}

// Works out the links across one edge, to the tile that has the outline `other`.
pub fn Outline.contacts(self, edge: Edge, other: Outline) -> List<Link> {
  var links = List<Link>()
  for at, from in @rims[Int(edge)] {
    to = other.rims[Int(opposite(edge))][at]
    if from != tile.cleared and to != tile.cleared { links.push_unique(Link { from, edge, to }) }
  }

  links
}

pub fn Link.order(self) -> (Int, Int, Int) { (@from, Int(@edge), @to) }

// Returns the fragments in other tiles that one of this tile's is linked to.
pub fn Outline.neighbors(self, grid: Grid, id: FragmentId) -> List<FragmentId> {
  start = @links.partition_point(link => link.from < id.number)
  end = @links.partition_point(link => link.from <= id.number)
  @links[start..end].map(link => FragmentId {
    tile: grid.neighbor(id.tile, link.edge) else panic("no link leaves the map"),
    number: link.to,
  })
}

// The graph during an update. Outlines are read as they're needed, and changed in memory.
pub type Graph {
  pub readonly grid: Grid,
  outlines: Tree,
  loaded: Map<TileKey, Outline> = Map(),
  changed: Set<TileKey> = Set(),
}

pub fn Graph.new(grid: Grid, outlines: Tree) -> Graph { Graph { grid, outlines } }

// A tile has to be loaded before anything else is done with its outline.
pub fn Graph.load(edit self, pages: Pager, key: TileKey) {
  if not @loaded.has(key) { @loaded[key] = read_outline(pages, @grid, @outlines, key) }
}

pub fn Graph.outline(self, key: TileKey) -> read Outline { @loaded[key] }

pub fn Graph.fragment(self, id: FragmentId) -> Fragment { @loaded[id.tile].fragments[id.number] }

pub fn Graph.neighbors(self, id: FragmentId) -> List<FragmentId> {
  @loaded[id.tile].neighbors(@grid, id)
}

// Gives tiles new outlines, and repairs the links between them and their neighbors.
pub fn Graph.replace(edit self, pages: Pager, take outlines: Map<TileKey, Outline>) {
  keys = outlines.keys()
  for key, outline in take outlines {
    @loaded[key] = outline
    @changed.add(key)
  }

  for key in keys {
    for edge in Edge.all {
      other = @grid.neighbor(key, edge) else continue
      @load(pages, other)
      @relink(key, edge, other)
      @relink(other, opposite(edge), key)
    }
  }
}

fn Graph.relink(edit self, key: TileKey, edge: Edge, other: TileKey) {
  var links = @loaded[key].contacts(edge, @loaded[other])
  links.extend(@loaded[key].links.filter(link => link.edge != edge))
  links.sort_by(link => link.order())
  if links == @loaded[key].links { return }
  @loaded[key].links = links
  @changed.add(key)
}

pub fn Graph.assign(edit self, id: FragmentId, patch: PatchId) {
  edit fragment = @loaded[id.tile].fragments[id.number]
  if fragment.patch == patch { return }
  fragment.patch = patch
  @changed.add(id.tile)
}

// Writes the outlines that changed, and returns the tree that has them all.
pub fn Graph.store(take self, edit pages: Pager) -> Tree {
  changes = @changed.map(key => tree.Change {
    key,
    value: if @loaded[key].fragments.is_empty() { none } else { bytes.encode(@loaded[key]) },
  })

  @outlines.apply(edit pages, changes)
  @outlines
}

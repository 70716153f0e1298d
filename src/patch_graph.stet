// The stored graph, whose links join fragments that touch across a tile's edge. It has all that's
// needed to follow a patch, and to link a tile to its neighbors, without reading any tile's cells.
import bytes { Bytes }
import ./grid { Cell, Edge, Grid, TileKey, is_across, opposite, rim_index }
import ./identity { PatchId }
import ./page { Damaged }
import ./pager { Pager }
import ./tile { Label, Tile }
import ./tree { Tree }

// `first` is an index in the tile. `patch` is only none during an update that changes the fragment.
pub data Fragment { patch: PatchId?, first: Size, area: Size }

pub fn Fragment.stored_patch(self) -> PatchId { @patch else panic("a stored fragment has a patch") }

pub data FragmentId { tile: TileKey, number: Size }

// From a fragment of this tile to one of the tile across `edge`. That tile has the link back.
pub data Link { from: Size, edge: Edge, to: Size }

// One tile's part of the graph. `rims` has the labels along each Edge, and `links` is sorted.
pub data Outline { fragments: List<Fragment>, rims: List<List<Label>>, links: List<Link> = [] }

Outline is Bytes { is_saved = true }

// The outline has no links yet, and its fragments no patches.
pub fn Outline.of(cells: Tile) -> Outline {
  claim every label in cells.labels { label < result.fragments.size }
  claim every number, fragment in result.fragments {
    fragment.area == cells.labels.count(label => label == number)
      and tile.starts_at(cells.labels, number, fragment.first)
  }

  claim every edge: Edge {
    result.rims.get(Int(edge)) is some(rim)
      and rim.size == cells.side
      and every at, label in rim { cells.labels.get(rim_index(cells.side, edge, at)) == label }
  }

  claim result.fragments.sum(fragment => fragment.area)
    == cells.labels.count(label => label != tile.cleared)

  Outline {
    fragments: cells.extents()
      .map(extent => Fragment { patch: none, first: extent.first, area: extent.area }),
    rims: Edge.all.map(edge => cells.rim(edge)),
  }
}

// Fails unless this is the outline of these cells, as it may not be in a copy that was made during
// an update.
pub fn Outline.check_against(self, cells: Tile, corner: Cell) {
  extents = @fragments.map(fragment => tile.Extent { first: fragment.first, area: fragment.area })
  if extents != cells.extents() or @rims != Edge.all.map(edge => cells.rim(edge)) {
    fail Damaged { detail: "the tile at {corner.x} {corner.y} doesn't match its outline" }
  }
}

pub fn dangling_link() -> Damaged { Damaged { detail: "a link leads to no fragment" } }

pub fn Outline.decode(stored: [u8]) -> Outline {
  bytes.try_decode<Outline>(stored) else fail Damaged { detail: "a tile's outline can't be read" }
}

pub proof fn outlines_read_back(outline: Outline) {
  claim Outline.decode(bytes.encode(outline)) == outline
}

// A tile with no forest isn't stored.
pub fn read_outline(pages: Pager, grid: Grid, outlines: Tree, key: TileKey) -> Outline {
  if outlines.get(pages, key) is some(stored) { return Outline.decode(stored) }
  Outline { fragments: [], rims: Edge.all.map(_ => List.filled(grid.tile_side, tile.cleared)) }
}

// Whether the link's two fragments have cells that face each other across its edge.
spec fn is_contact(rims: [List<Label>], link: Link, others: [List<Label>]) -> Bool {
  rims.get(Int(link.edge)) is some(near)
    and others.get(Int(opposite(link.edge))) is some(far)
    and any at in 0..near.size {
      near[at] == link.from and at < far.size and far[at] == link.to
    }
}

// Works out the links across one edge, to the tile that has the outline `other`.
pub fn Outline.contacts(self, edge: Edge, other: Outline) -> List<Link> {
  claim every link: Link {
    result.has(link) == (link.edge == edge and is_contact(@rims, link, other.rims))
  }

  var links = List<Link>()
  for at, from in @rims[Int(edge)] {
    invariant every link: Link {
      every done in 0..at {
        if link.edge == edge
            and @rims[Int(edge)][done] == link.from
            and other.rims.get(Int(opposite(edge))) is some(far)
            and far.get(done) is some(label)
            and label == link.to {
          links.has(link)
        }
      }
    }

    to = other.rims[Int(opposite(edge))][at]
    if from != tile.cleared and to != tile.cleared { links.push_unique(Link { from, edge, to }) }
  }

  links
}

pub fn Link.order(self) -> (Int, Int, Int) { (@from, Int(@edge), @to) }

spec fn is_in_order(links: [Link]) -> Bool {
  every j in 0..links.size {
    every i in 0..j { links[i].from <= links[j].from }
  }
}

// Returns the fragments in other tiles that one of this tile's is linked to.
pub fn Outline.neighbors(self, grid: Grid, id: FragmentId) -> List<FragmentId> {
  claim if is_in_order(@links) {
    every other: FragmentId {
      result.has(other) == any link in @links {
        link.from == id.number
          and link.to == other.number
          and grid.neighbor(id.tile, link.edge) == other.tile
      }
    }
  }

  start = @links.partition_point(link => link.from < id.number)
  end = @links.partition_point(link => link.from <= id.number)
  @links[start..end].map(link => FragmentId {
    tile: grid.neighbor(id.tile, link.edge) else panic("no link leaves the map"),
    number: link.to,
  })
}

// The graph during an update. Outlines are read as they're needed, and changed in memory.
pub type Graph {
  pub readonly grid: Grid,
  outlines: Tree,
  loaded: Map<TileKey, Outline> = Map(),
  changed: Set<TileKey> = Set(),
}
  claim every method { marks_changes(old self, self) }

// An outline that's changed is marked to be stored, and stays so.
spec fn marks_changes(was: Graph, now: Graph) -> Bool {
  (every key, outline in was.loaded { now.loaded.get(key) == outline or now.changed.has(key) })
    and every key in was.changed { now.changed.has(key) }
}

pub fn Graph.new(grid: Grid, outlines: Tree) -> Graph { Graph { grid, outlines } }

// A tile has to be loaded before anything else is done with its outline.
pub fn Graph.load(edit self, pages: Pager, key: TileKey) {
  claim every known, outline in old @loaded { @loaded.get(known) == outline }
  claim if succeeds { @loaded.has(key) }

  if not @loaded.has(key) { @loaded[key] = read_outline(pages, @grid, @outlines, key) }
}

pub spec fn Graph.has_loaded(self, key: TileKey) -> Bool { @loaded.has(key) }

// Whether a loaded fragment is linked to another. Links that are out of order don't count.
pub spec fn Graph.has_link(self, id: FragmentId, other: FragmentId) -> Bool {
  @loaded.get(id.tile) is some(outline)
    and is_in_order(outline.links)
    and any link in outline.links {
      link.from == id.number
        and link.to == other.number
        and @grid.neighbor(id.tile, link.edge) == other.tile
    }
}

pub spec fn Graph.patch_of(self, id: FragmentId) -> PatchId? {
  try (try @loaded.get(id.tile)).fragments.get(id.number)?.patch
}

pub fn Graph.fragment(self, id: FragmentId) -> Fragment {
  @loaded[id.tile].fragments.get(id.number) else fail dangling_link()
}

pub fn Graph.neighbors(self, id: FragmentId) -> List<FragmentId> {
  claim every other: FragmentId {
    if @has_link(id, other) { result.has(other) }
  }

  claim @has_loaded(id.tile)

  @loaded[id.tile].neighbors(@grid, id)
}

// Whether a tile's links across one edge are exactly its contacts with the tile that's there.
spec fn is_linked(loaded: Map<TileKey, Outline>, key: TileKey, edge: Edge, other: TileKey) -> Bool {
  loaded.get(key) is some(near)
    and loaded.get(other) is some(far)
    and is_in_order(near.links)
    and every link: Link {
      if link.edge == edge {
        near.links.has(link) == is_contact(near.rims, link, far.rims)
      }
    }
}

// Whether the links across one edge of a tile are right in both directions.
spec fn Graph.is_repaired(self, key: TileKey, edge: Edge) -> Bool {
  if @grid.neighbor(key, edge) is some(other) {
    is_linked(@loaded, key, edge, other) and is_linked(@loaded, other, opposite(edge), key)
  }
}

// Whether all the links that were right still are.
spec fn keeps_links(was: Map<TileKey, Outline>, now: Map<TileKey, Outline>) -> Bool {
  every key: TileKey {
    every edge: Edge {
      every other: TileKey {
        if is_across(key, edge, other) and is_linked(was, key, edge, other) {
          is_linked(now, key, edge, other)
        }
      }
    }
  }
}

spec fn has_same_cells(a: Outline, b: Outline) -> Bool {
  a.fragments == b.fragments and a.rims == b.rims
}

// Gives tiles new outlines, and repairs the links between them and their neighbors.
pub fn Graph.replace(edit self, pages: Pager, take outlines: Map<TileKey, Outline>) {
  claim if succeeds {
    every key, _ in old outlines {
      every edge: Edge { @is_repaired(key, edge) }
    }
  }

  claim if succeeds {
    every key, given in old outlines {
      @loaded.get(key) is some(now) and has_same_cells(given, now)
    }
  }

  claim if succeeds {
    every key, _ in old outlines { @changed.has(key) }
  }

  keys = outlines.keys()
  for key, outline in take outlines {
    @loaded[key] = outline
    @changed.add(key)
  }

  for key in keys {
    for index, edge in Edge.all {
      invariant every each, given in old outlines {
        @loaded.get(each) is some(now) and has_same_cells(given, now)
      }

      invariant every each: Edge {
        if Int(each) < index { @is_repaired(key, each) }
      }

      @repair(pages, key, edge)
    }
  }
}

fn Graph.repair(edit self, pages: Pager, key: TileKey, edge: Edge) {
  claim if succeeds { @is_repaired(key, edge) }
  claim every each, was in old @loaded {
    @loaded.get(each) is some(now) and has_same_cells(was, now)
  }

  claim if succeeds {
    every done: TileKey {
      every each: Edge {
        if (old self).is_repaired(done, each) { @is_repaired(done, each) }
      }
    }
  }

  other = @grid.neighbor(key, edge) else return
  @load(pages, other)
  prove keeps_links(old @loaded, @loaded)
  @relink(key, edge, other)
  prove keeps_links(old @loaded, @loaded)
  @relink(other, opposite(edge), key)
  prove keeps_links(old @loaded, @loaded)
}

fn Graph.relink(edit self, key: TileKey, edge: Edge, other: TileKey) {
  proved require is_across(key, edge, other)
  claim is_linked(@loaded, key, edge, other)
  claim keeps_links(old @loaded, @loaded)
  claim every each, was in old @loaded {
    @loaded.get(each) is some(now) and has_same_cells(was, now)
  }

  var links = @loaded[key].contacts(edge, @loaded[other])
  links.extend(@loaded[key].links.filter(link => link.edge != edge))
  links.sort_by(link => link.order())
  if links == @loaded[key].links { return }
  @loaded[key].links = links
  @changed.add(key)
}

pub fn Graph.assign(edit self, id: FragmentId, patch: PatchId) {
  claim every other: FragmentId {
    @patch_of(other) == if other == id { patch } else { (old self).patch_of(other) }
  }

  edit fragment = @loaded[id.tile].fragments[id.number]
  if fragment.patch == patch { return }
  fragment.patch = patch
  @changed.add(id.tile)
}

// Lists the tiles whose outlines have changed, in order.
pub fn Graph.changed_tiles(self) -> List<TileKey> { @changed.keys().sorted() }

pub fn Graph.outline(self, key: TileKey) -> read Outline { @loaded[key] }

// Writes the outlines that changed, and returns the tree that has them all.
pub fn Graph.store(take self, edit pages: Pager) -> Tree {
  claim if succeeds {
    any Tree.apply(_, _, changes) returned _ {
      every key in old @changed {
        any change in changes { change.key == key }
      }
    }
  }

  changes = @changed.map(key => tree.Change {
    key,
    value: if @loaded[key].fragments.is_empty() { none } else { bytes.encode(@loaded[key]) },
  })

  @outlines.apply(edit pages, changes)
  @outlines
}

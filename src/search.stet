// Follows the graph out from an update's changes, to find which fragments now belong together.
import graph { UnionFind }
import ./grid { Cell, TileKey, earlier }
import ./identity { PatchId, Piece }
import ./page { Damaged }
import ./patch_graph { Fragment, FragmentId, Graph }
import ./revision { Revision }
import ./store { Patch, Store }

// A fragment that the search has reached. `source` is its old patch, or none if it's fresh.
data Node { id: FragmentId, source: PatchId?, first: Cell, area: Size }

// Some cells of an old patch, all of which are in one node.
data Share { source: PatchId, node: Size, first: Cell, area: Size }

// An old patch that the update involves.
data Source {
  patch: Patch,
  unseen_area: Int,           // The area of its intact fragments that haven't been reached.
  frontier: List<Size> = [],  // Its nodes whose links haven't been followed.
}

pub type Search {
  graph: Graph,
  nodes: List<Node> = [],
  node_of: Map<FragmentId, Size> = Map(),
  shares: List<Share> = [],
  sources: Map<PatchId, Source> = Map(),
  // The nodes that are known to be connected. Each set's root is a Piece's target.
  joined: UnionFind = UnionFind.new(),
}

// Repairs the graph, and finds the new patches.
pub fn Search.run(map: Store, revisions: Map<TileKey, Revision>) -> Search {
  var search = Search { graph: map.graph() }
  search.graph.replace(
    map.pages,
    Map.of_pairs(revisions.map((key, revision) => (key, revision.after))),
  )
  for key, revision in revisions { search.start_from_fresh(map, key, revision) }
  search.start_from_wounds(map, revisions)
  for id in search.sources.keys() { search.exhaust(map, id) }
  search
}

fn Search.start_from_fresh(edit self, map: Store, key: TileKey, revision: Revision) {
  for number, fragment in revision.after.fragments {
    if fragment.patch is not none { continue }
    id = FragmentId { tile: key, number }
    node = @reach(map, id)
    for neighbor in @graph.neighbors(id) { _ = @joined.union(node, @reach(map, neighbor)) }
  }

  for overlap in revision.overlaps {
    node = @node_of[FragmentId { tile: key, number: overlap.number }]
    first = @graph.grid.cell_at(key, overlap.first)
    @shares.push(Share { source: overlap.source, node, first, area: overlap.area })
  }
}

// Whatever is left of an old patch can be reached from the fragments that were linked to its
// wounds.
fn Search.start_from_wounds(edit self, map: Store, revisions: Map<TileKey, Revision>) {
  for key, revision in revisions {
    for number, fragment in revision.before.fragments {
      if revision.renumbered[number] is not none { continue }
      @account_for(map, fragment)
      for neighbor in revision.before.neighbors(@graph.grid, FragmentId { tile: key, number }) {
        if successor(revisions, neighbor) is some(intact) { _ = @reach(map, intact) }
      }
    }
  }
}

// Returns the id that an old fragment has after the update, or none if it's wounded.
fn successor(revisions: Map<TileKey, Revision>, id: FragmentId) -> FragmentId? {
  revision = revisions.get(id.tile) else return id
  FragmentId { tile: id.tile, number: try revision.renumbered[id.number] }
}

// Returns the fragment's node. A new one joins its old patch's frontier.
fn Search.reach(edit self, map: Store, id: FragmentId) -> Size {
  if @node_of.get(id) is some(known) { return known }
  @graph.load(map.pages, id.tile)
  (node, fragment) = (@nodes.size, @graph.fragment(id))
  first = @graph.grid.cell_at(id.tile, fragment.first)
  @node_of[id] = node
  @nodes.push(Node { id, source: fragment.patch, first, area: fragment.area })
  if fragment.patch is some(source) {
    @account_for(map, fragment)
    @sources[source].frontier.push(node)
    @shares.push(Share { source, node, first, area: fragment.area })
  }

  node
}

// Takes an old fragment out of the unseen part of its patch.
fn Search.account_for(edit self, map: Store, fragment: Fragment) {
  id = fragment.stored_patch()
  if not @sources.has(id) {
    patch = map.existing_patch(id)
    @sources[id] = Source { patch, unseen_area: patch.area }
  }

  @sources[id].unseen_area -= fragment.area
}

// Reaches all that's left of an old patch.
fn Search.exhaust(edit self, map: Store, id: PatchId) {
  while @sources[id].frontier.pop() is some(node) {
    for neighbor in @graph.neighbors(@nodes[node].id) {
      _ = @joined.union(node, @reach(map, neighbor))
    }
  }

  if @sources[id].unseen_area != 0 {
    fail Damaged { detail: "the fragments of patch {id} don't add up to its area" }
  }
}

pub fn Search.old_patches(self) -> Map<PatchId, Patch> {
  Map.of_pairs(@sources.map((id, source) => (id, source.patch)))
}

pub fn Search.pieces(edit self) -> List<Piece> {
  var pieces = Map<(PatchId, Int), Piece>()
  for share in @shares {
    (source, target, position) = (share.source, @joined.find(share.node), share.first.position())
    edit piece = pieces.get_or_insert((source, target), Piece { source, target, area: 0, position })
    piece.area += share.area
    piece.position = min(piece.position, position)
  }

  pieces.values()
}

// Returns the new patches, by their target numbers.
pub fn Search.new_patches(edit self) -> Map<Int, Patch> {
  var patches = Map<Int, Patch>()
  for index, node in @nodes {
    edit patch = patches.get_or_insert(@joined.find(index), Patch { area: 0, marker: node.first })
    patch.area += node.area
    patch.marker = earlier(patch.marker, node.first)
  }

  patches
}

// Puts each fragment that was reached in its new patch. `ids` has the identity of each target.
pub fn Search.into_graph(take self, ids: Map<Int, PatchId>) -> Graph {
  for index, node in @nodes { @graph.assign(node.id, ids[@joined.find(index)]) }
  take @graph
}

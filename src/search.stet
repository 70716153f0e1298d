// Follows the graph out from an update's changes, to find which fragments now belong together.
//
// A patch may cover millions of tiles, so the search stops as early as it can. Around each wound,
// it follows the arms that may have come apart, all at the same pace, until just one is left that
// has neither ended nor met the others. That's usually the patch's bulk. It stays unseen, and its
// area is found by subtraction. It's only followed to its end if it may lose its identity.
part search_terms

import graph { UnionFind }
import ./grid { Cell, TileKey, earlier }
import ./identity { PatchId, Piece, keepers }
import ./page { Damaged }
import ./patch_graph { Fragment, FragmentId, Graph }
import ./revision { Revision, wound_borders }
import ./store { Patch, Store }

// A fragment that the search has reached. `source` is its old patch, or none if it's fresh.
data Node { id: FragmentId, source: PatchId?, first: Cell, area: Size }

// Some cells of an old patch, all of which are in one node.
data Share { source: PatchId, node: Size, first: Cell, area: Size }

// An old patch that the update involves.
data Source {
  patch: Patch,
  unseen_area: Int,           // The area of its intact fragments that haven't been reached.
  frontier: List<Size> = [],  // Its nodes whose links haven't been followed.
  has_seen_marker: Bool = false,
}

// Frontier nodes of one old patch that are in one zone, and are known to be connected.
type Arm = Deque<Size>

// In a restore, the patch that each fragment of a changed tile was in at the time restored, by the
// number that the fragment had then.
pub type Homes = Map<TileKey, List<PatchId?>>

// The position of a piece that hasn't all been seen, which loses every tie.
const unknown_position = Int.max_value()

pub type Search {
  graph: Graph,
  nodes: List<Node> = [],
  node_of: Map<FragmentId, Size> = Map(),
  shares: List<Share> = [],
  sources: Map<PatchId, Source> = Map(),
  // The nodes that are known to be connected. Each set's root is a Piece's target.
  joined: UnionFind = UnionFind.new(),
  // The nodes that were connected before the update, through wounds or by links that have been
  // followed.
  zones: UnionFind = UnionFind.new(),
  // What became of the old patches, once the search has ended.
  pub readonly pieces: List<Piece> = [],
}
  // No fragment has two nodes, so none is counted twice.
  claim every id, node in @node_of { node < @nodes.size and @nodes[node].id == id }
  claim every index, node in @nodes { @node_of.get(node.id) == index }

// Repairs the graph, and finds the new patches.
pub fn Search.run(map: Store, revisions: Map<TileKey, Revision>, homes: Homes) -> Search {
  // The links of every fresh fragment are followed, and those of any other that's reached are too,
  // unless it's left on its patch's frontier.
  claim if succeeds {
    every key, revision in revisions { result.has_started(key, revision) }
  }

  claim if succeeds {
    every node in 0..result.nodes.size { result.is_tracked(node) }
  }

  // The pieces have the areas that were found, and any that's partly unseen keeps its identity.
  claim if succeeds {
    result.is_described_by(result.pieces) and result.may_stop(result.pieces)
  }

  var search = Search { graph: map.graph() }
  search.graph.replace(
    map.pages,
    Map.of_pairs(revisions.map((key, revision) => (key, revision.after))),
  )
  for key, revision in revisions {
    invariant every done, each in revisions { _rest.has(done) or search.has_started(done, each) }

    search.start_from_fresh(map, key, revision)
  }

  spec started = search
  search.start_from_wounds(map, revisions)
  for id in search.sources.keys() {
    invariant keeps_track(started, search)

    search.separate(map, id)
  }

  pieces = search.exhaust_losers(map, homes)
  search.pieces = pieces
  search
}

fn Search.start_from_fresh(edit self, map: Store, key: TileKey, revision: Revision) {
  claim if succeeds { keeps_track(old self, self) and @has_started(key, revision) }

  for number, fragment in revision.after.fragments {
    invariant keeps_track(old self, self)
    invariant every done in 0..number {
      revision.after.fragments[done].patch is not none
        or @has_followed(FragmentId { tile: key, number: done })
    }

    if fragment.patch is not none { continue }
    node = @reach(map, FragmentId { tile: key, number })
    @follow_links(map, node)
  }

  for overlap in revision.overlaps {
    node = @node_of[FragmentId { tile: key, number: overlap.number }]
    first = @graph.grid.cell_at(key, overlap.first)
    @shares.push(Share { source: overlap.source, node, first, area: overlap.area })
  }
}

// Whatever is left of an old patch can be reached from the fragments that were linked to its
// wounds.
fn Search.start_from_wounds(edit self, map: Store, revisions: Map<TileKey, Revision>) {
  claim if succeeds { keeps_track(old self, self) }

  for key, revision in revisions {
    for number, fragment in revision.before.fragments {
      if revision.renumbered[number] is none { @account_for(map, key, fragment) }
    }
  }

  for border in wound_borders(@graph.grid, revisions) {
    invariant keeps_track(old self, self)

    for id in border {
      (first, node) = (@reach(map, border[0]), @reach(map, id))
      _ = @zones.union(first, node)
    }
  }
}

// Returns the fragment's node. A new one joins its old patch's frontier.
fn Search.reach(edit self, map: Store, id: FragmentId) -> Size {
  claim if succeeds { keeps_track(old self, self) and @node_of.get(id) == result }
  claim identical(@joined, old @joined)

  if @node_of.get(id) is some(known) { return known }
  @graph.load(map.pages, id.tile)
  (node, fragment) = (@nodes.size, @graph.fragment(id))
  first = @graph.grid.cell_at(id.tile, fragment.first)
  @node_of[id] = node
  @nodes.push(Node { id, source: fragment.patch, first, area: fragment.area })
  if fragment.patch is some(source) {
    @account_for(map, id.tile, fragment)
    @sources[source].frontier.push(node)
    @shares.push(Share { source, node, first, area: fragment.area })
  }

  node
}

// Takes an old fragment out of the unseen part of its patch.
fn Search.account_for(edit self, map: Store, key: TileKey, fragment: Fragment) {
  claim identical(self, Search { ..old self, sources: @sources })
  claim every id, was in old @sources {
    @sources.get(id) is some(now) and now.frontier == was.frontier
  }

  id = fragment.stored_patch()
  if not @sources.has(id) {
    patch = map.existing_patch(id)
    @sources[id] = Source { patch, unseen_area: patch.area }
  }

  edit source = @sources[id]
  source.unseen_area -= fragment.area
  if @graph.grid.cell_at(key, fragment.first) == source.patch.marker {
    source.has_seen_marker = true
  }
}

fn Search.follow_links(edit self, map: Store, node: Size) {
  claim if succeeds { keeps_track(old self, self) and @is_followed(node) }

  linked = @graph.neighbors(@nodes[node].id)
  for at, id in linked {
    invariant keeps_track(old self, self)
    invariant every other: FragmentId {
      @graph.has_link((old @nodes)[node].id, other)
        == (old @graph).has_link((old @nodes)[node].id, other)
    }

    invariant @graph.has_loaded((old @nodes)[node].id.tile)
    invariant every done in linked[..at] { @is_with(node, done) }

    neighbor = @reach(map, id)
    _ = @joined.union(node, neighbor)
    if @nodes[node].source is not none and @nodes[neighbor].source is not none {
      _ = @zones.union(node, neighbor)
    }
  }
}

// Follows an old patch until no zone has two arms. Then all of its frontier is still connected,
// along with all that's unseen: an old path between any two of those fragments enters and leaves
// each zone by the same arm, and the rest of it is intact. So wounds that are far apart needn't
// find each other.
fn Search.separate(edit self, map: Store, id: PatchId) {
  claim if succeeds { keeps_track(old self, self) }

  var arms = replace(edit @sources[id].frontier, []).map(node => Deque.of([node]))
  loop {
    invariant keeps_track_with(old self, self, arms)

    arms = @regroup(arms)
    zones = arms.map(arm => @zones.find(arm[0]))
    var arms_in = Map<Size, Int>()
    for zone in zones { arms_in.increment(zone) }
    rival_count = zones.count(zone => arms_in[zone] > 1)
    if rival_count == 0 { break }

    // A round takes enough steps to be worth the cost of regrouping every arm.
    steps = arms.size / rival_count
    for index, zone in zones {
      invariant keeps_track_with(old self, self, arms)

      if arms_in[zone] > 1 { @advance(map, id, edit arms[index], steps) }
    }
  }

  for at, arm in arms {
    invariant keeps_track_with(old self, self, arms[at..])

    _ = @joined.union(arms[0][0], arm[0])
    spec before = self
    for index, node in arm {
      invariant keeps_track(before, self)
      invariant every done in arm.items()[..index] { @is_waiting(done) }

      @sources[id].frontier.push(node)
    }
  }

  @check_area(id)
}

// Drops the arms that have ended, and combines those that have met.
fn Search.regroup(edit self, take arms: List<Arm>) -> List<Arm> {
  claim keeps_track(old self, self)
  claim every node: Size {
    if holds(old arms, node) { holds(result, node) }
  }

  var combined = List<Arm>(), index_of = Map<(Size, Size), Size>()
  while arms.pop() is some(popped) {
    invariant keeps_track(old self, self)

    // Nodes only move from one arm to another.
    invariant every node: Size {
      if holds(old arms, node) { holds(arms, node) or holds(combined, node) }
    }

    var arm = popped
    node = arm.first() else continue
    index = index_of.get_or_insert((@zones.find(node), @joined.find(node)), combined.size)
    if index == combined.size { combined.push(Arm()) }
    if arm.size > combined[index].size { swap(edit arm, edit combined[index]) }
    spec before = combined
    for at, each in arm {
      invariant every k in 0..before.size { before[k].items().is_prefix_of(combined[k].items()) }
      invariant every done in arm.items()[..at] { is_in(combined[index], done) }

      combined[index].push_back(each)
    }
  }

  combined
}

// Goes breadth first, since arms usually meet close to their wound.
fn Search.advance(edit self, map: Store, id: PatchId, edit arm: Arm, steps: Int) {
  claim if succeeds { advances(old self, old arm, self, arm) }

  for _ in 0..steps {
    invariant advances(old self, old arm, self, arm)

    @follow_links(map, arm.pop_front() else return)
    while @sources[id].frontier.pop() is some(node) { arm.push_back(node) }
  }
}

// A piece that loses its identity has to be given another in all of its fragments. One that wins
// even with an unknown position would win with any.
fn Search.exhaust_losers(edit self, map: Store, homes: Homes) -> List<Piece> {
  claim if succeeds { @is_described_by(result) and @may_stop(result) }
  claim if succeeds { keeps_track(old self, self) }

  loop {
    invariant keeps_track(old self, self)

    var pieces = @find_pieces()
    @mark_homes(edit pieces, homes)
    winners = Set.of(keepers(pieces).map(piece => (piece.source, piece.target)))
    losers = pieces.filter(
      piece => piece.position == unknown_position and not winners.has((piece.source, piece.target))
    )
    prove every piece in pieces {
      if winners.has((piece.source, piece.target)) {
        any keeper in keepers(pieces) {
          keeper.source == piece.source and keeper.target == piece.target
        }
      }
    }

    prove every piece in pieces {
      if @has_unseen(piece.source, piece.target) { piece.position == unknown_position }
    }

    if losers.is_empty() { return pieces }
    for piece in losers {
      while @sources[piece.source].frontier.pop() is some(node) { @follow_links(map, node) }

      @check_area(piece.source)
    }
  }
}

// A piece's home only matters in a merger, and every merger has a node in a tile that changes.
//
// A node has its fragment's new number, and `homes` goes by those of the time restored. They match,
// since the restore gives each of these tiles just the cells that it had, and `Tile.label` numbers
// fragments by the tile's cells alone.
fn Search.mark_homes(edit self, edit pieces: List<Piece>, homes: Homes) {
  claim has_same_sets(old self, self) and keeps_track(old self, self)
  claim if (old self).is_described_by(old pieces) { @is_described_by(pieces) }

  var found = Set<(PatchId, Int)>()
  for index, node in @nodes {
    invariant has_same_sets(old self, self)

    patches = homes.get(node.id.tile) else continue
    if patches.get(node.id.number) is some(some(id)) { found.add((id, @joined.find(index))) }
  }

  for edit piece in pieces { piece.is_home = found.has((piece.source, piece.target)) }
}

fn Search.check_area(self, id: PatchId) {
  source = @sources[id]
  if source.unseen_area < 0 or (source.unseen_area > 0 and source.frontier.is_empty()) {
    fail Damaged { detail: "the fragments of patch {id} don't add up to its area" }
  }
}

pub fn Search.old_patches(self) -> Map<PatchId, Patch> {
  Map.of_pairs(@sources.map((id, source) => (id, source.patch)))
}

fn Search.find_pieces(edit self) -> List<Piece> {
  claim @is_described_by(result)
  claim keeps_track(old self, self)

  var pieces = Map<(PatchId, Int), Piece>()
  for at, share in @shares {
    invariant has_same_sets(old self, self)
    invariant every key, piece in pieces { key == (piece.source, piece.target) }
    invariant every source: PatchId {
      every target: Int {
        (pieces.get((source, target))?.area else 0)
          == (old self).shared_area(@shares[..at], source, target)
      }
    }

    invariant every done in @shares[..at] {
      pieces.get((done.source, (old self).target_of(done.node))) is some(piece)
        and piece.position <= done.first.position()
    }

    invariant every _, piece in pieces {
      any done in @shares {
        (old self).is_in_piece(done, piece) and done.first.position() == piece.position
      }
    }

    (source, target, position) = (share.source, @joined.find(share.node), share.first.position())
    edit piece = pieces.get_or_insert((source, target), Piece { source, target, area: 0, position })
    piece.area += share.area
    piece.position = min(piece.position, position)
  }

  spec seen = pieces
  for id, source in @sources {
    invariant has_same_sets(old self, self)
    invariant every key, _ in seen { pieces.has(key) }
    invariant every key, piece in pieces {
      seen.get(key) is some(was)
        and piece
          == if not _rest.has(was.source) and (old self).has_unseen(was.source, was.target) {
            Piece { ..was, area: piece.area, position: unknown_position }
          } else {
            was
          }
        and piece.area
          == was.area
            + if _rest.has(was.source) { 0 } else { (old self).unseen_area(was.source, was.target) }
    }

    invariant every done, each in @sources {
      _rest.has(done)
        or each.unseen_area == 0
        or (each.frontier.first() is some(node) and seen.has((done, (old self).target_of(node))))
    }

    if source.unseen_area == 0 { continue }
    edit piece = pieces[(id, @joined.find(source.frontier[0]))]
    piece.area += source.unseen_area
    piece.position = unknown_position
  }

  pieces.values()
}

// Returns the new patches, by their target numbers.
pub fn Search.new_patches(edit self) -> Map<Int, Patch> {
  // Every cell that was reached or left unseen is in one new patch.
  claim result.values().sum(patch => patch.area)
    == @nodes.sum(node => node.area) + @sources.values().sum(source => source.unseen_area)
  claim every index in 0..@nodes.size { result.has((old self).target_of(index)) }
  claim every target, patch in result {
    patch.area
      == (old self).reached_area(target, @nodes.size)
        + @sources.values().sum(source => (old self).unseen_in(source, target))
  }

  claim has_same_sets(old self, self)

  var patches = Map<Int, Patch>()
  for index, node in @nodes {
    invariant has_same_sets(old self, self)
    invariant every done in 0..index { patches.has((old self).target_of(done)) }
    invariant patches.values().sum(patch => patch.area) == @nodes[..index].sum(done => done.area)
    invariant every target: Int {
      (patches.get(target)?.area else 0) == (old self).reached_area(target, index)
    }

    edit patch = patches.get_or_insert(@joined.find(index), Patch { area: 0, marker: node.first })
    patch.area += node.area
    patch.marker = earlier(patch.marker, node.first)
  }

  for _, source in @sources {
    invariant has_same_sets(old self, self)
    invariant every done in 0..@nodes.size { patches.has((old self).target_of(done)) }
    invariant patches.values().sum(patch => patch.area)
        + _rest.entry_list().sum(each => each.value.unseen_area)
      == @nodes.sum(node => node.area) + @sources.values().sum(each => each.unseen_area)
    invariant every target: Int {
      (patches.get(target)?.area else 0)
          + _rest.entry_list().sum(each => (old self).unseen_in(each.value, target))
        == (old self).reached_area(target, @nodes.size)
          + @sources.values().sum(each => (old self).unseen_in(each, target))
    }

    if source.unseen_area == 0 { continue }
    edit patch = patches[@joined.find(source.frontier[0])]
    patch.area += source.unseen_area
    if not source.has_seen_marker { patch.marker = earlier(patch.marker, source.patch.marker) }
  }

  patches
}

// Puts each fragment that was reached in its new patch. `ids` has the identity of each target.
pub fn Search.into_graph(take self, ids: Map<Int, PatchId>) -> Graph {
  claim every index, node in old @nodes {
    result.patch_of(node.id) == ids.get((old self).target_of(index))
  }

  claim every id: FragmentId {
    (old @node_of).has(id) or result.patch_of(id) == (old @graph).patch_of(id)
  }

  for index, node in @nodes {
    invariant every k: Int { @target_of(k) == (old self).target_of(k) }
    invariant every k in 0..index {
      @graph.patch_of(@nodes[k].id) == ids.get((old self).target_of(k))
    }

    @graph.assign(node.id, ids[@joined.find(index)])
  }

  take @graph
}

// The terms in which the search's claims are stated.
part of search

// Whether a fragment has been reached, and is in one set with the node.
spec fn Search.is_with(self, node: Int, id: FragmentId) -> Bool {
  @node_of.get(id) is some(other)
    and @joined.smallest_in_set(node) == @joined.smallest_in_set(other)
}

// Whether a node is in one set with all the fragments that it's linked to.
spec fn Search.is_followed(self, node: Int) -> Bool {
  @nodes.get(node) is some(found) and @graph.has_loaded(found.id.tile) and every other: FragmentId {
    if @graph.has_link(found.id, other) { @is_with(node, other) }
  }
}

spec fn Search.has_followed(self, id: FragmentId) -> Bool {
  @node_of.get(id) is some(node) and @is_followed(node)
}

spec fn Search.has_started(self, key: TileKey, revision: Revision) -> Bool {
  every number, fragment in revision.after.fragments {
    fragment.patch is not none or @has_followed(FragmentId { tile: key, number })
  }
}

spec fn Search.is_waiting(self, node: Int) -> Bool {
  any _, source in @sources {
    any waiting in source.frontier { waiting == node }
  }
}

// Whether an intact fragment's links have been followed, or it's on a frontier.
spec fn Search.is_tracked(self, node: Int) -> Bool {
  @nodes.get(node) is some(found)
    and (found.source is none or @is_followed(node) or @is_waiting(node))
}

// Whether all that had been found still holds.
spec fn extends(was: Search, now: Search) -> Bool {
  was.nodes.is_prefix_of(now.nodes) and every node in 0..was.nodes.size {
    if was.is_followed(node) { now.is_followed(node) }
  }
}

// Whether no node has been lost along the way.
spec fn keeps_track(was: Search, now: Search) -> Bool {
  extends(was, now) and every node in 0..now.nodes.size {
    if node >= was.nodes.size or was.is_tracked(node) { now.is_tracked(node) }
  }
}

spec fn is_in(arm: Arm, node: Int) -> Bool {
  any each in arm.items() { each == node }
}

spec fn holds(arms: [Arm], node: Int) -> Bool {
  any arm in arms { is_in(arm, node) }
}

// The same, while some nodes are in arms and not on their frontier.
spec fn keeps_track_with(was: Search, now: Search, arms: [Arm]) -> Bool {
  extends(was, now) and every node in 0..now.nodes.size {
    if node >= was.nodes.size or was.is_tracked(node) { now.is_tracked(node) or holds(arms, node) }
  }
}

spec fn advances(was: Search, old_arm: Arm, now: Search, arm: Arm) -> Bool {
  extends(was, now) and every node in 0..now.nodes.size {
    if node >= was.nodes.size or was.is_tracked(node) or is_in(old_arm, node) {
      now.is_tracked(node) or is_in(arm, node)
    }
  }
}

spec fn Search.target_of(self, node: Int) -> Int { @joined.smallest_in_set(node) }

spec fn has_same_sets(was: Search, now: Search) -> Bool {
  identical(now, Search { ..was, joined: now.joined })
    and every node: Int { now.target_of(node) == was.target_of(node) }
}

spec fn Search.is_in_piece(self, share: Share, piece: Piece) -> Bool {
  share.source == piece.source and @target_of(share.node) == piece.target
}

spec fn Search.shared_area(self, shares: [Share], source: PatchId, target: Int) -> Int {
  shares.sum(share => if share.source == source and @target_of(share.node) == target {
    share.area
  } else {
    0
  })
}

// The area of a new patch's nodes, among the first `count`.
spec fn Search.reached_area(self, target: Int, count: Int) -> Int {
  range_list(0, count)
    .sum(index => if @nodes.get(index) is some(node) and @target_of(index) == target {
      node.area
    } else {
      0
    })
}

// The unseen part of an old patch goes with its frontier.
spec fn Search.unseen_in(self, source: Source, target: Int) -> Int {
  if source.frontier.first() is some(node) and @target_of(node) == target {
    source.unseen_area
  } else {
    0
  }
}

spec fn Search.unseen_area(self, id: PatchId, target: Int) -> Int {
  if @sources.get(id) is some(source) { @unseen_in(source, target) } else { 0 }
}

spec fn Search.has_unseen(self, id: PatchId, target: Int) -> Bool { @unseen_area(id, target) != 0 }

// Whether each share is in a piece, and each piece has its shares' area and starts at the first of
// them.
spec fn Search.is_described_by(self, pieces: [Piece]) -> Bool {
  (every share in @shares {
    any piece in pieces { @is_in_piece(share, piece) }
  })
    and (every id, source in @sources {
      source.unseen_area == 0
        or any piece in pieces { piece.source == id and @has_unseen(id, piece.target) }
    })
    and every piece in pieces { @is_measured(piece) }
}

spec fn Search.is_measured(self, piece: Piece) -> Bool {
  piece.area
      == @shared_area(@shares, piece.source, piece.target)
        + @unseen_area(piece.source, piece.target)
    and if @has_unseen(piece.source, piece.target) {
      piece.position == unknown_position
    } else {
      (any share in @shares {
        @is_in_piece(share, piece) and share.first.position() == piece.position
      })
        and every share in @shares {
          if @is_in_piece(share, piece) { piece.position <= share.first.position() }
        }
    }
}

// Unseen fragments stay in their old patch, so their piece has to keep its identity.
spec fn Search.may_stop(self, pieces: [Piece]) -> Bool {
  every piece in pieces {
    if @has_unseen(piece.source, piece.target) {
      any keeper in keepers(pieces) {
        keeper.source == piece.source and keeper.target == piece.target
      }
    }
  }
}

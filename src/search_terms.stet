// The terms in which the search's claims are stated.
part of search

// Whether a fragment has been reached, and is in one set with the node.
spec fn Search.is_with(self, node: Int, id: FragmentId) -> Bool {
  @node_of.get(id) is some(other)
    and @joined.smallest_in_set(node) == @joined.smallest_in_set(other)
}

// Whether a node is in one set with all the fragments that it's linked to.
spec fn Search.is_followed(self, node: Int) -> Bool {
  @nodes.get(node) is some(found) and @graph.has_loaded(found.id.tile) and every other: FragmentId {
    if @graph.has_link(found.id, other) { @is_with(node, other) }
  }
}

spec fn Search.has_followed(self, id: FragmentId) -> Bool {
  @node_of.get(id) is some(node) and @is_followed(node)
}

spec fn Search.has_started(self, key: TileKey, revision: Revision) -> Bool {
  every number, fragment in revision.after.fragments {
    fragment.patch is not none or @has_followed(FragmentId { tile: key, number })
  }
}

spec fn Search.is_waiting(self, node: Int) -> Bool {
  any _, source in @sources {
    any waiting in source.frontier { waiting == node }
  }
}

// Whether an intact fragment's links have been followed, or it's on a frontier.
spec fn Search.is_tracked(self, node: Int) -> Bool {
  @nodes.get(node) is some(found)
    and (found.source is none or @is_followed(node) or @is_waiting(node))
}

// Whether all that had been found still holds.
spec fn extends(was: Search, now: Search) -> Bool {
  was.nodes.is_prefix_of(now.nodes) and every node in 0..was.nodes.size {
    if was.is_followed(node) { now.is_followed(node) }
  }
}

// Whether no node has been lost along the way.
spec fn keeps_track(was: Search, now: Search) -> Bool {
  extends(was, now) and every node in 0..now.nodes.size {
    if node >= was.nodes.size or was.is_tracked(node) { now.is_tracked(node) }
  }
}

spec fn is_in(arm: Arm, node: Int) -> Bool {
  any each in arm.items() { each == node }
}

spec fn holds(arms: [Arm], node: Int) -> Bool {
  any arm in arms { is_in(arm, node) }
}

// The same, while some nodes are in arms and not on their frontier.
spec fn keeps_track_with(was: Search, now: Search, arms: [Arm]) -> Bool {
  extends(was, now) and every node in 0..now.nodes.size {
    if node >= was.nodes.size or was.is_tracked(node) { now.is_tracked(node) or holds(arms, node) }
  }
}

spec fn advances(was: Search, old_arm: Arm, now: Search, arm: Arm) -> Bool {
  extends(was, now) and every node in 0..now.nodes.size {
    if node >= was.nodes.size or was.is_tracked(node) or is_in(old_arm, node) {
      now.is_tracked(node) or is_in(arm, node)
    }
  }
}

// The rules by which identities pass from the patches before an update to those after it.

// Identities count up from 1, and none is used twice.
pub type PatchId = Int where it >= 1

// All the cells of the old patch `source` that end up in one new patch. New patches have no
// identities yet, so `target` is just a number for that one. `position` is the first cell's.
// In a restore, a piece *is home* if its new patch had the identity `source` at the time restored.
pub data Piece { source: PatchId, target: Int, area: Int, position: Int, is_home: Bool = false }

fn Piece.outranks(self, other: Piece) -> Bool {
  @area > other.area or (@area == other.area and @position < other.position)
}

// The spec's order: the larger piece, and between two of one size, the one that starts first.
spec fn is_ahead(a: Piece, b: Piece) -> Bool { (-a.area, a.position) < (-b.area, b.position) }

spec fn is_largest_of_its_patch(pieces: [Piece], piece: Piece) -> Bool {
  every other in pieces { other.source != piece.source or not is_ahead(other, piece) }
}

spec fn has_split(pieces: [Piece], source: PatchId) -> Bool {
  any a in pieces {
    any b in pieces {
      a.source == source and b.source == source and a.target != b.target
    }
  }
}

// A split's largest piece never loses its identity unless it merges with one that's not behind it.
spec fn may_give_way(pieces: [Piece], largest: Piece) -> Bool {
  not has_split(pieces, largest.source) or any other in pieces {
    other.target == largest.target
      and other.source != largest.source
      and not is_ahead(largest, other)
  }
}

// Returns each target's identity. Those that inherit none get new ones, in reading order.
pub fn name_patches(
  pieces: [Piece],
  targets: [Int],
  position_of: fn(Int) -> Int,
  edit next_id: PatchId,
) -> Map<Int, PatchId> {
  // Every new patch gets an identity, and the count never goes back.
  claim every target in targets { result.has(target) }
  claim next_id >= old next_id

  // An identity is either kept by the rule, or has never been given out and never will be again.
  claim every keeper in keepers(pieces) { result.get(keeper.target) == keeper.source }
  claim every target, id in result {
    old next_id <= id < next_id
      or any keeper in keepers(pieces) { keeper.target == target and keeper.source == id }
  }

  // No two patches get the same one, if the old patches' were all given out before.
  claim if every piece in pieces { piece.source < old next_id } {
    every a, id in result {
      every b, other in result {
        if id == other { a == b }
      }
    }
  }

  kept = keepers(pieces)
  var ids = Map.of(kept, piece => (piece.target, piece.source))
  var unnamed = targets.filter(target => not ids.has(target))
  unnamed.sort_by_int(target => position_of(target))
  prove every target in unnamed { not ids.has(target) }
  for at, target in unnamed {
    invariant every done in unnamed[..at] { ids.has(done) }
    invariant every keeper in kept { ids.get(keeper.target) == keeper.source }

    invariant if every piece in pieces { piece.source < old next_id } {
      every a, id in ids {
        id < next_id and every b, other in ids {
          if id == other { a == b }
        }
      }
    }

    ids[target] = next_id
    next_id += 1
  }

  ids
}

// Returns the pieces whose targets take over their sources' identities. Each old patch passes its
// identity to its largest piece, and where several of those meet, the largest of them keeps its
// own. In a restore, one that's home keeps its own in place of any whose patch hasn't split.
pub fn keepers(pieces: [Piece]) -> List<Piece> {
  // Only a patch's largest piece ever keeps its identity.
  claim every keeper in result {
    pieces.has(keeper) and is_largest_of_its_patch(pieces, keeper)
  }

  // No identity goes to two patches, and no patch gets two.
  claim every a in result {
    every b in result {
      if a.source == b.source or a.target == b.target { a == b }
    }
  }

  // An identity only ends if its largest piece merges with a keeper that's not behind it, or is
  // home.
  claim every piece in pieces {
    any largest in pieces {
      largest.source == piece.source and not is_ahead(piece, largest) and any keeper in result {
        keeper.target == largest.target
          and (not is_ahead(largest, keeper) or (keeper.is_home and may_give_way(pieces, largest)))
      }
    }
  }

  // A patch's largest piece that's home only loses to a split's largest piece that's not behind it.
  claim every piece in pieces {
    any largest in pieces {
      largest.source == piece.source and not is_ahead(piece, largest) and any keeper in result {
        keeper.target == largest.target
          and (keeper.is_home
            or not largest.is_home
            or (has_split(pieces, keeper.source) and not is_ahead(largest, keeper)))
      }
    }
  }

  arriving = leaders(pieces, :source)
  largest = leaders(arriving, :target)
  homes = Map.of(arriving.filter(piece => piece.is_home), piece => (piece.target, piece))
  prove every piece in arriving {
    if piece.is_home { homes.has(piece.target) }
  }

  if homes.is_empty() { return largest }

  split = split_sources(pieces)
  kept = largest.map(piece => if split.has(piece.source) {
    piece
  } else {
    homes.get(piece.target) else piece
  })

  prove every piece in arriving {
    any keeper in kept {
      keeper.target == piece.target
        and (keeper.is_home
          or not piece.is_home
          or (has_split(pieces, keeper.source) and not is_ahead(piece, keeper)))
    }
  }

  kept
}

// Returns the old patches that have pieces in more than one new patch.
fn split_sources(pieces: [Piece]) -> Set<PatchId> {
  claim every source: PatchId { result.has(source) == has_split(pieces, source) }

  var targets = Map<PatchId, Int>(), split = Set<PatchId>()
  for at, piece in pieces {
    invariant every source in split { has_split(pieces, source) }
    invariant every source, target in targets {
      any done in pieces { done.source == source and done.target == target }
    }

    invariant every done in pieces[..at] {
      split.has(done.source) or targets.get(done.source) == done.target
    }

    if targets.get_or_insert(piece.source, piece.target) != piece.target { split.add(piece.source) }
  }

  split
}

type Grouping = source | target

fn Piece.group(self, grouping: Grouping) -> Int {
  match grouping {
    :source => @source
    :target => @target
  }
}

// Returns the highest ranked piece of each group.
fn leaders(pieces: [Piece], grouping: Grouping) -> List<Piece> {
  claim every leader in result { pieces.has(leader) }
  claim every a in result {
    every b in result {
      if a.group(grouping) == b.group(grouping) { a == b }
    }
  }

  claim every piece in pieces {
    any leader in result {
      leader.group(grouping) == piece.group(grouping) and not is_ahead(piece, leader)
    }
  }

  var best = Map<Int, Piece>()
  for at, piece in pieces {
    invariant every key, leader in best { leader.group(grouping) == key and pieces.has(leader) }
    invariant every done in pieces[..at] {
      best.get(done.group(grouping)) is some(leader) and not is_ahead(done, leader)
    }

    group = piece.group(grouping)
    if best.get(group) is some(leader) and not piece.outranks(leader) { continue }
    best[group] = piece
  }

  best.values()
}

// The rules by which identities pass from the patches before an update to those after it.

// Identities count up from 1, and none is used twice.
pub type PatchId = Int where it >= 1

// All the cells of the old patch `source` that end up in one new patch. New patches have no
// identities yet, so `target` is just a number for that one. `position` is the first cell's.
// In a restore, a piece *is home* if its new patch had the identity `source` at the time restored.
pub data Piece { source: PatchId, target: Int, area: Int, position: Int, is_home: Bool = false }

fn Piece.outranks(self, other: Piece) -> Bool {
  @area > other.area or (@area == other.area and @position < other.position)
}

// The spec's order: the larger piece, and between two of one size, the one that starts first.
spec fn is_ahead(a: Piece, b: Piece) -> Bool { (-a.area, a.position) < (-b.area, b.position) }

spec fn is_largest_of_its_patch(pieces: [Piece], piece: Piece) -> Bool {
  every other in pieces { other.source != piece.source or not is_ahead(other, piece) }
}

// Returns the pieces whose targets take over their sources' identities. Each old patch passes its
// identity to its largest piece, and where several of those meet, the largest of them keeps its
// own. In a restore, one that's home keeps its own in place of any whose patch hasn't split.
pub fn keepers(pieces: [Piece]) -> List<Piece> {
  // Only a patch's largest piece ever keeps its identity.
  claim every keeper in result {
    pieces.has(keeper) and is_largest_of_its_patch(pieces, keeper)
  }

  // No identity goes to two patches, and no patch gets two.
  claim every a in result {
    every b in result {
      if a.source == b.source or a.target == b.target { a == b }
    }
  }

  // An identity only ends if its largest piece merges with a keeper that's not behind it.
  claim every piece in pieces {
    any largest in pieces {
      largest.source == piece.source and not is_ahead(piece, largest) and any keeper in result {
        keeper.target == largest.target and not is_ahead(largest, keeper)
      }
    }
  }

  arriving = leaders(pieces, :source)
  largest = leaders(arriving, :target)
  homes = Map.of(arriving.filter(piece => piece.is_home), piece => (piece.target, piece))
  if homes.is_empty() { return largest }

  split = split_sources(pieces)
  largest.map(piece => if split.has(piece.source) {
    piece
  } else {
    homes.get(piece.target) else piece
  })
}

// Returns the old patches that have pieces in more than one new patch.
fn split_sources(pieces: [Piece]) -> Set<PatchId> {
  var targets = Map<PatchId, Int>(), split = Set<PatchId>()
  for piece in pieces {
    if targets.get_or_insert(piece.source, piece.target) != piece.target { split.add(piece.source) }
  }

  split
}

type Grouping = source | target

fn Piece.group(self, grouping: Grouping) -> Int {
  match grouping {
    :source => @source
    :target => @target
  }
}

// Returns the highest ranked piece of each group.
fn leaders(pieces: [Piece], grouping: Grouping) -> List<Piece> {
  claim every leader in result { pieces.has(leader) }
  claim every a in result {
    every b in result {
      if a.group(grouping) == b.group(grouping) { a == b }
    }
  }

  claim every piece in pieces {
    any leader in result {
      leader.group(grouping) == piece.group(grouping) and not is_ahead(piece, leader)
    }
  }

  var best = Map<Int, Piece>()
  for at, piece in pieces {
    invariant every key, leader in best { leader.group(grouping) == key and pieces.has(leader) }
    invariant every done in pieces[..at] {
      best.get(done.group(grouping)) is some(leader) and not is_ahead(done, leader)
    }

    group = piece.group(grouping)
    if best.get(group) is some(leader) and not piece.outranks(leader) { continue }
    best[group] = piece
  }

  best.values()
}

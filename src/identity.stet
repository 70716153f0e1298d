// The rules by which identities pass from the patches before an update to those after it.

// Identities count up from 1, and none is used twice.
pub type PatchId = Int where it >= 1

// All the cells of the old patch `source` that end up in one new patch. New patches have no
// identities yet, so `target` is just a number for that one. `position` is the first cell's.
pub data Piece { source: PatchId, target: Int, area: Int, position: Int }

fn Piece.outranks(self, other: Piece) -> Bool {
  @area > other.area or (@area == other.area and @position < other.position)
}

// Returns the pieces whose targets take over their sources' identities. Each old patch passes its
// identity to its largest piece, and where several of those meet, the largest of them keeps its
// own.
pub fn keepers(pieces: [Piece]) -> List<Piece> { leaders(leaders(pieces, :source), :target) }

type Grouping = source | target

fn Piece.group(self, grouping: Grouping) -> Int {
  match grouping {
    :source => @source
    :target => @target
  }
}

// Returns the highest ranked piece of each group.
fn leaders(pieces: [Piece], grouping: Grouping) -> List<Piece> {
  var best = Map<Int, Piece>()
  for piece in pieces {
    group = piece.group(grouping)
    if best.get(group) is some(leader) and not piece.outranks(leader) { continue }
    best[group] = piece
  }

  best.values()
}

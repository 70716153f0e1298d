import system { FakeDisk }
import ./grid { tile_key }
import ./helpers/inputs { drawn_tile }
import ./helpers/pagers { empty_store }

with Fs, Disk, FileInfo, FileControl = FakeDisk.new()

const sample_grid = Grid { width: 6, height: 6, tile_side: 3 }
const top_left = tile_key(0, 0)
const top_right = tile_key(1, 0)
const bottom_left = tile_key(0, 1)

fn outline_of(drawing: Str) -> Outline { Outline.of(drawn_tile(drawing)) }

// Replaces some tiles, and returns the graph as the next update would find it.
fn redraw(take graph: Graph, edit pages: Pager, tiles: [(TileKey, Str)]) -> Graph {
  graph.replace(pages, Map.of(tiles, ((key, drawing)) => (key, outline_of(drawing))))
  Graph.new(sample_grid, graph.store(edit pages))
}

fn linked(edit graph: Graph, pages: Pager, key: TileKey, number: Size) -> List<(Int, Int)> {
  graph.load(pages, key)
  graph.neighbors(FragmentId { tile: key, number }).map(id => (Int(id.tile), Int(id.number)))
}

test "links are made in both directions, and repaired when a tile changes" {
  var pages = empty_store(), graph = Graph.new(sample_grid, Tree {})
  graph = redraw(graph, edit pages, [(top_left, "..# ..# ###"), (top_right, "#.. ... #..")])
  graph = redraw(graph, edit pages, [(bottom_left, "### ... ...")])
  expect linked(edit graph, pages, top_left, 0)
    == [(top_right, 0), (top_right, 1), (bottom_left, 0)]
  expect linked(edit graph, pages, top_right, 1) == [(top_left, 0)]

  graph = redraw(graph, edit pages, [(top_left, "#.. ... ..#")])
  expect linked(edit graph, pages, top_right, 0).is_empty()
  expect linked(edit graph, pages, top_right, 1) == [(top_left, 1)]
  expect linked(edit graph, pages, bottom_left, 0) == [(top_left, 1)]

  graph = redraw(graph, edit pages, [(top_left, "... ... ...")])
  expect linked(edit graph, pages, bottom_left, 0).is_empty()
  expect graph.outlines.get(pages, top_left) is none
}

test "fragments that only meet at a corner aren't linked" {
  expect outline_of("..# ... ...").contacts(:right, outline_of("... #.. ...")).is_empty()
}

// Stores an outline as it is, with no repairs, as a faulty update might.
pub fn overwrite(edit graph: Graph, key: TileKey, take outline: Outline) {
  graph.loaded[key] = outline
  graph.changed.add(key)
}

// Reads a whole map, and checks all that's stored about its patches against its cells.
import graph { UnionFind }
import ./grid { Edge, Rect, TileKey }
import ./identity { PatchId }
import ./page { Damaged }
import ./patch_graph { Link, Outline }
import ./store { Patch, Store }
import ./tile { Tile }

// A patch as it's recorded, and what has been found of it in the tiles.
data Tally { recorded: Patch, area: Int = 0, has_marker: Bool = false }

type Audit {
  tallies: Map<PatchId, Tally> = Map(),
  // Fragments are numbered through the whole map. This has the first number in each tile.
  starts: Map<TileKey, Size> = Map(),
  fragment_count: Size = 0,
  connected: UnionFind = UnionFind.new(),
  component_count: Int = 0,
}

fn insist(holds: Bool, detail: Str) {
  if not holds { fail Damaged { detail } }
}

// Fails with the first fault that it finds.
pub fn check(map: Store) {
  map.pages.read_every_page()
  check_page_uses(map)
  var audit = Audit {}
  map.each_patch((id, recorded) => audit.tallies[id] = Tally { recorded })
  map.each_outline((key, outline) => {
    check_outline(map, key, outline)
    audit.add_tile(map, key, outline)
  })

  grid = map.grid()
  keys =
    map.tiles_in(grid.tiles_under(Rect { left: 0, top: 0, right: grid.width, bottom: grid.height }))
  insist(
    keys == audit.starts.keys() and keys.size == map.tile_count(),
    "its tiles and outlines differ",
  )
  audit.check_patches(map.totals())
  check_history(map)
  map.past().check(map.pages, map.totals().updates)
}

// A page with two uses would be overwritten by an update.
fn check_page_uses(map: Store) {
  var is_used = List.filled_by(map.pages.page_count(), number => number == 0)
  map.each_used_page(number => mark_used(edit is_used, number))
  map.pages.each_free_page(number => mark_used(edit is_used, number))
  if is_used.find(false) is some(number) { fail Damaged { detail: "page {number} has no use" } }
}

fn mark_used(edit is_used: [Bool], number: page.Number) {
  if number >= is_used.size { fail Damaged { detail: "page {number} is missing" } }
  if is_used[number] { fail Damaged { detail: "page {number} has two uses" } }
  is_used[number] = true
}

fn check_outline(map: Store, key: TileKey, outline: Outline) {
  cells = map.read_tile(key)
  corner = map.grid().cell_at(key, 0)
  name = "the tile at {corner.x} {corner.y}"
  insist(Tile.label(cells.side, cells.forest()) == cells, "{name} is numbered wrongly")
  outline.check_against(cells, corner)

  var links = List<Link>()
  for edge in Edge.all {
    if map.grid().neighbor(key, edge) is some(other) {
      links.append(outline.contacts(edge, map.read_outline(other)))
    }
  }

  insist(links.sorted_by(link => link.order()) == outline.links, "{name} has the wrong links")
}

// Tiles have to be added in order, so that those above and on the left are known.
fn Audit.add_tile(edit self, map: Store, key: TileKey, outline: Outline) {
  start = @fragment_count
  @starts[key] = start
  @fragment_count += outline.fragments.size
  @component_count += outline.fragments.size
  for fragment in outline.fragments {
    id = fragment.patch else fail Damaged { detail: "a fragment has no patch" }
    edit tally = @tallies.get(id) else fail Damaged { detail: "patch {id} is missing" }
    tally.area += fragment.area
    if map.grid().cell_at(key, fragment.first) == tally.recorded.marker { tally.has_marker = true }
  }

  for edge in [Edge.top, :left] {
    other = map.grid().neighbor(key, edge) else continue
    others = map.read_outline(other).fragments
    for link in outline.links.filter(each => each.edge == edge) {
      insist(
        outline.fragments[link.from].patch == others[link.to].patch,
        "forest connects two patches",
      )
      if @connected.union(start + link.from, @starts[other] + link.to) { @component_count -= 1 }
    }
  }
}

fn Audit.check_patches(self, totals: store.Totals) {
  // A map only passes if its patches' areas add up to its count of forested cells.
  claim if succeeds {
    @tallies.values().sum(tally => tally.recorded.area) == totals.forested
  }

  var forested = 0
  for id, tally in @tallies {
    if tally.area != tally.recorded.area or not tally.has_marker or id >= totals.next_id {
      fail Damaged { detail: "patch {id} doesn't match its cells" }
    }

    forested += tally.area
  }

  // Every patch has a fragment, and no link joins two patches. So each is in at least one
  // component.
  insist(@component_count == @tallies.size, "a patch isn't connected")
  insist(forested == totals.forested and @tallies.size == totals.patches, "its totals are wrong")
}

fn check_history(map: Store) {
  var count = 0, forested = 0
  map.each_report(0, report => {
    count += 1
    forested += report.grown - report.cleared
    insist(
      report.number == count and report.forested == forested,
      "the report of update {count} is wrong",
    )
  })

  insist(
    count == map.totals().updates and forested == map.totals().forested,
    "its history is incomplete",
  )
}

import random
import system { FakeDisk }
import ./comparison
import ./grid { Cell, Grid, tile_key }
import ./helpers/inputs { scattered_edits }
import ./helpers/maps { apply_lines, create_map, open_map, restore_to }
import ./helpers/pagers { open_pages }
import ./past { Past }
import ./patch_graph { FragmentId, Graph }
import ./report { Report }
import ./store { Totals }
import ./tree { Change, Tree }
import ./view { View }

with Fs, Disk, FileInfo, FileControl = FakeDisk.new()

// Patch 1 is the first four cells of a row, and patch 2 is the last.
fn sample() -> Store {
  create_map(6, 1, 2)
  _ = apply_lines("grow 0 0 4 1\ngrow 5 0")
  open_map(:writing)
}

fn open_and_check() { check(open_map(:reading)) }

// These are right for a second update that changes nothing.
const sound_totals = Totals { updates: 2, forested: 5, patches: 2, next_id: 3 }
const sound_report = Report { number: 2, cleared: 0, grown: 0, forested: 5, events: [] }

// Commits what a faulty update might, and returns what the audit finds.
fn fault_after(
  take map: Store,
  take graph: Graph,
  patches: [(PatchId, Patch?)] = [],
  totals: Totals = sound_totals,
  summary: Report = sound_report,
) -> Text {
  _ = map.commit(graph, patches, totals, summary)
  open_and_check() catch Damaged(damage) { return damage.detail }
  "nothing"
}

fn moved(map: Store, column: Int, patch: PatchId) -> Graph {
  var graph = map.graph()
  graph.load(map.pages, tile_key(column, 0))
  graph.assign(FragmentId { tile: tile_key(column, 0), number: 0 }, patch)
  graph
}

fn fault_in_outline(column: Int, change: fn(edit Outline)) -> Text {
  map = sample()
  var graph = map.graph(), outline = map.read_outline(tile_key(column, 0))
  change(edit outline)
  patch_graph.overwrite(edit graph, tile_key(column, 0), outline)
  fault_after(map, graph)
}

fn first_patch(area: Int, x: Int) -> (PatchId, Patch?) {
  (1, Patch { area, marker: Cell { x, y: 0 } })
}

test "a sound map passes" {
  map = sample()
  expect fault_after(map, map.graph()) == "nothing"
}

test "a wrong area or marker is found" {
  map = sample()
  wrong = each(first_patch(5, 0), first_patch(4, 5))
  expect fault_after(map, map.graph(), [wrong]) == "patch 1 doesn't match its cells"
}

test "a missed split is found" {
  map = sample()
  expect fault_after(map, moved(map, 2, 1), [first_patch(5, 0), (2, none)])
    == "a patch isn't connected"
}

test "a missed merger is found" {
  map = sample()
  expect fault_after(map, moved(map, 1, 2)) == "forest connects two patches"
}

test "cells that changed without their outline are found" {
  var map = sample()
  map.write_tile(
    tile_key(1, 0),
    map.read_tile(tile_key(1, 0)),
    Tile.label(2, [true, false, false, false]),
  )
  expect fault_after(map, map.graph()) == "the tile at 2 0 doesn't match its outline"
}

test "cells that are numbered wrongly are found" {
  var map = sample()
  (one_run, two_runs) =
    (Tile.label(2, [true, true, false, false]), Tile.label(2, [true, false, false, true]))
  expect map.read_tile(0) == one_run

  // The second row's run is given the first row's number, though they only meet at a corner.
  var stored = two_runs.encode()
  stored[3] = 0
  cells = Tile.decode(2, stored) else panic("it's long enough")
  expect cells.labels == [0, -1, -1, 0]
  map.write_tile(0, one_run, cells)
  expect fault_after(map, map.graph()) == "the tile at 0 0 is numbered wrongly"
}

test "an outline with a wrong area, first cell or rim is found" {
  part = each(0..3)
  expect fault_in_outline(2, (edit outline) => match part {
    0 => outline.fragments[0].area += 1
    1 => outline.fragments[0].first = 0
    else => outline.rims[Int(Edge.bottom)][0] = 0
  }) == "the tile at 4 0 doesn't match its outline"
}

// The rest of the audit only follows links to the left and upward.
test "a link that's missing in one direction is found" {
  expect fault_in_outline(0, (edit outline) => outline.links.clear())
    == "the tile at 0 0 has the wrong links"
}

test "a link where no forest touches is found" {
  link = Link { from: 0, edge: each(Edge.right, :bottom), to: 0 }
  expect fault_in_outline(1, (edit outline) => outline.links.push(link))
    == "the tile at 2 0 has the wrong links"
}

test "an update that follows a link to no fragment calls the map damaged" {
  expect fault_in_outline(0, (edit outline) => outline.links[0].to = 1)
    == "the tile at 0 0 has the wrong links"
  expect apply_lines(each("clear 0 0", "clear 0 0\nclear 3 0")) fails Damaged {
    detail: "a link leads to no fragment",
  }
}

test "a fragment with no patch, or with one that isn't stored, is found" {
  (patch, fault) =
    each((PatchId.of(0), "a fragment has no patch"), (PatchId.of(7), "patch 7 is missing"))
  expect fault_in_outline(2, (edit outline) => outline.fragments[0].patch = patch) == fault
}

test "a patch with no cells is found" {
  map = sample()
  ghost = Patch { area: 0, marker: Cell { x: 4, y: 0 } }
  expect fault_after(map, map.graph(), [(3, ghost)], Totals {
    ..sound_totals,
    patches: 3,
    next_id: 4,
  }) == "patch 3 doesn't match its cells"
}

test "a tile with no outline is found" {
  expect fault_in_outline(2, (edit outline) => outline.fragments.clear())
    == "its tiles and outlines differ"
}

test "a wrong count of tiles is found" {
  var map = sample()
  store.miscount(edit map)
  expect fault_after(map, map.graph()) == "its tiles and outlines differ"
}

test "an identity that would be given out again is found" {
  map = sample()
  expect fault_after(map, map.graph(), totals: Totals { ..sound_totals, next_id: 2 })
    == "patch 2 doesn't match its cells"
}

test "a count of forested cells that the areas don't add up to is found, though the history has it" {
  map = sample()
  expect fault_after(
    map,
    map.graph(),
    totals: Totals { ..sound_totals, forested: 6 },
    summary: Report { ..sound_report, grown: 1, forested: 6 },
  ) == "its totals are wrong"
}

test "a wrong count of patches is found" {
  map = sample()
  expect fault_after(map, map.graph(), totals: Totals { ..sound_totals, patches: 3 })
    == "its totals are wrong"
}

test "a report that's out of turn or doesn't add up is found" {
  map = sample()
  summary = each(Report { ..sound_report, number: 3 }, Report { ..sound_report, forested: 4 })
  expect fault_after(map, map.graph(), summary: summary) == "the report of update 2 is wrong"
}

test "a report that's missing is found" {
  map = sample()
  expect fault_after(map, map.graph(), totals: Totals { ..sound_totals, updates: 3 })
    == "its history is incomplete"
}

test "a history that ends with another count of forested cells is found" {
  map = sample()
  expect fault_after(map, map.graph(), summary: Report { ..sound_report, grown: 1, forested: 6 })
    == "its history is incomplete"
}

fn stored_pages() -> List<u8> { copy Fs.files["map/pages"] }

fn page_count() -> Size { stored_pages().size / page.size }

fn expect_damage_to_each_page_found() {
  open_and_check()
  number = each(0..page_count())
  Fs.files["map/pages"][number * page.size + 100] ^= 1
  expect open_and_check() fails Damaged { .. }
}

test "damage to any page is found" {
  _ = sample()
  expect_damage_to_each_page_found()
}

test "damage to a free page is found" {
  _ = sample()
  _ = apply_lines("clear 0 0 6 1")
  var free_count = 0
  open_map(:reading).pages.each_free_page(_ => free_count += 1)
  expect free_count > 0
  expect_damage_to_each_page_found()
}

test "a page that's in use and on the list of free pages is found" {
  _ = sample()
  var pages = open_pages(:writing, "map")
  (root, cells) = (copy pages.root(), pages.read(1, :tile))
  pages.free(1)
  pages.write(1, :tile, cells)
  _ = pages.commit(root)
  expect open_and_check() fails Damaged { detail: "page 1 has two uses" }
}

test "a page that's neither in use nor free is found" {
  _ = sample()
  var pages = open_pages(:writing, "map")
  root = copy pages.root()
  number = pages.add(:tile, [])
  _ = pages.commit(root)
  expect open_and_check() fails Damaged { detail } and detail == "page {number} has no use"
}

test "a page of the past that's damaged, or is from before the last update, is found" {
  _ = sample()
  _ = apply_lines("clear 0 0")
  earlier = stored_pages()
  _ = apply_lines("clear 0 0 6 1")
  pages = stored_pages()
  var numbers = List<Int>()
  map = open_map(:reading)
  map.past().each_page(map.pages, number => numbers.push(number))
  check(map)  // It would find a page that the list left out, since that would have no use.
  expect not numbers.is_empty()

  (start, is_garbled) = (numbers[each(0..numbers.size)] * page.size, each(true, false))
  Fs.files["map/pages"] =
    concat([pages[..start], earlier[start..start + page.size], pages[start + page.size..]])
  if is_garbled { Fs.files["map/pages"][start + 100] ^= 1 }
  expect open_and_check() fails Damaged { .. }
}

test "a past that lacks an update's totals is found" {
  map = sample()
  (sound, tree) = (map.past(), each(Tree {}, map.past().totals))
  expect Past { ..sound, totals: tree }.check(map.pages, 2) fails Damaged {
    detail: "its past doesn't end at its last update",
  }

  expect Past { ..sound, earliest: 1 }.check(map.pages, 1) fails Damaged {
    detail: "the totals of update 1 are missing",
  }
}

test "a list of changed tiles that's another update's is found" {
  _ = sample()
  _ = apply_lines("clear 0 0")
  var wrong = open_map(:reading).past(), pages = open_pages(:writing, "map")
  wrong.changed.apply(edit pages, [Change { key: 0, value: wrong.changed.get(pages, 1) }])
  expect wrong.check(pages, 2) fails Damaged { detail: "its past lists the wrong tiles" }
}

// What `cp` makes of the pages if an update commits once it has read `count` of them.
fn copy_during(lines: Str, count: Size) {
  start = copy Fs.files["map/pages"][..count * page.size]
  _ = apply_lines(lines)
  Fs.files["map/pages"] = concat([start, stored_pages()[start.size..]])
}

test "a copy that has a tile from before an update and its outline from after is called damaged" {
  _ = sample()
  copy_during("clear 0 0", 4)
  expect View.latest(open_map(:reading)).patch_at(Cell { x: 0, y: 0 }) fails Damaged { .. }
  expect apply_lines("clear 1 0") fails Damaged {
    detail: "the tile at 0 0 doesn't match its outline",
  }
}

fn listed_patches() -> List<(PatchId, Patch)> {
  var listed = List<(PatchId, Patch)>()
  open_map(:reading).each_patch((id, patch) => listed.push((id, patch)))
  listed
}

fn shown_cells() -> List<List<PatchId?>> {
  map = open_map(:reading)
  everywhere = Rect { left: 0, top: 0, right: map.grid().width, bottom: map.grid().height }
  map.tiles_in(everywhere).map(key => map.cell_patches(key))
}

fn look_back() {
  map = open_map(:reading)
  for number in 0..map.totals().updates {
    _ = comparison.between(View.of(map, number), View.latest(map))
  }
}

fn update_at_random(edit rng: random.Rng, edit_count: Size) {
  _ = apply_lines(scattered_edits(edit rng, 20, edit_count, usual_reach: 3))
}

test "pages from two versions cause no panic, and only pass if the map can be used" (seed: u64) {
  set_time_limit(120s)
  var rng = random.new(seed)
  create_map(20, 20, 1 + rng.below(5))
  update_at_random(edit rng, 80)
  var versions = List.filled_by(2, _ => {
    update_at_random(edit rng, 6)
    stored_pages()
  })

  for _ in 0..8 {
    rng.shuffle(edit versions)
    count = min(versions[0].size, versions[1].size) / page.size
    last = rng.below(count)
    (from, to) = (rng.below(2) * last * page.size, (last + 1) * page.size)
    Fs.files["map/pages"] = concat([versions[0][..from], versions[1][from..to], versions[0][to..]])

    has_passed = {
      open_and_check()
      true
    } catch Damaged(_) {
      false
    }

    _ = listed_patches() catch Damaged(_) { expect not has_passed }
    _ = shown_cells() catch Damaged(_) { expect not has_passed }
    look_back() catch Damaged(_) { expect not has_passed }
    update_at_random(edit rng, 20) catch Damaged(_) { expect not has_passed }
    if has_passed { open_and_check() }
    _ = restore_to(1) catch Damaged(_) { expect not has_passed }
    if has_passed { open_and_check() }
  }
}

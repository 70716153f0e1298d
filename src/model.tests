// A slow, plain version of the rules, with no tiles. It floods the whole map again at each update,
// and calls none of the engine's code.

// `ids` has each cell's patch in reading order, or 0 if it's cleared.
pub data Model { width: Int, ids: List<Int>, next_id: Int = 1, updates: Int = 0 }

pub fn Model.new(width: Size, height: Size) -> Model {
  Model { width, ids: List.filled(width * height, 0) }
}

// Gives each forested cell the number of its connected area, counting from 1 in reading order.
fn flood(width: Int, forest: [Bool]) -> List<Int> {
  var regions = List.filled(forest.size, 0), count = 0
  for start in 0..forest.size {
    if not forest[start] or regions[start] != 0 { continue }
    count += 1
    var stack: List<Int> = [start]
    while stack.pop() is some(at) {
      if forest.get(at) != true or regions[at] != 0 { continue }
      regions[at] = count
      stack.extend([at - width, at + width])
      if at % width > 0 { stack.push(at - 1) }
      if at % width < width - 1 { stack.push(at + 1) }
    }
  }

  regions
}

fn areas_of(ids: [Int]) -> Map<Int, Int> {
  var areas = Map<Int, Int>()
  for id in ids {
    if id != 0 { areas.increment(id) }
  }

  areas
}

pub fn Model.areas(self) -> Map<Int, Int> { areas_of(@ids) }

// Changes the map to `forest`, and returns the report that should be printed, if there is one.
// In a restore, `wanted` has the identities of the time.
pub fn Model.update(edit self, forest: [Bool], wanted: [Int] = []) -> Text? {
  if forest == @ids.map(id => id != 0) { return none }
  (before, regions) = (copy @ids, flood(@width, forest))

  // The pieces are met in reading order, and a stable sort keeps that order among ties.
  var sizes = Map<(Int, Int), Int>()
  for at, id in before {
    if id != 0 and forest[at] { sizes.increment((id, regions[at])) }
  }

  var passed_to = Map<Int, Int>(), names = Map.of_pairs([(0, 0)])
  for (id, region) in sizes.keys().sorted_by(piece => -sizes[piece]) {
    if passed_to.has(id) { continue }
    if not names.has(region) { names[region] = id }
    passed_to[id] = region
  }

  // A wanted identity has to arrive, and can't displace that of a split's largest piece.
  ordinary = copy names
  for at, id in wanted {
    region = regions[at]
    if passed_to.get(id) == region
        and sizes.keys().count(piece => piece.0 == ordinary[region]) == 1 {
      names[region] = id
    }
  }

  for region in regions {
    if not names.has(region) {
      names[region] = @next_id
      @next_id += 1
    }
  }

  @ids = regions.map(region => names[region])
  @updates += 1
  "update {@updates}: " + describe(before, @ids)
}

pub fn Model.restore(edit self, then: Model) -> Text? {
  @update(then.ids.map(id => id != 0), then.ids)
}

// Returns the comparison that should be printed, with the model as it was at a later update.
pub fn Model.compare(self, later: Model) -> Text {
  "compare {@updates} to {later.updates}: " + describe(@ids, later.ids)
}

fn describe(before: [Int], after: [Int]) -> Text {
  var pairs = Set<(Int, Int)>(), cleared = 0, grown = 0
  for at, id in before {
    if id != 0 and after[at] != 0 { pairs.add((id, after[at])) }
    if id != 0 and after[at] == 0 { cleared += 1 }
    if id == 0 and after[at] != 0 { grown += 1 }
  }

  (old_areas, new_areas, descents) = (areas_of(before), areas_of(after), pairs.keys().sorted())
  var splits = "", mergers = "", renamed = "", ends = "", areas = ""
  for id in Set.of(old_areas.keys() + new_areas.keys()).keys().sorted() {
    into = descents.filter(pair => pair.0 == id).map(pair => "{pair.1}")
    from = descents.filter(pair => pair.1 == id).map(pair => "{pair.0}")
    (was, now) = (old_areas.get(id) else 0, new_areas.get(id) else 0)
    if into.size > 1 { splits.add("split {id} -> {into.join(" ")}\n") }
    if from.size > 1 { mergers.add("merged {from.join(" ")} -> {id}\n") }
    for (source, heir) in descents {
      is_alone = into.size == 1 and descents.count(pair => pair.1 == heir) == 1
      if source == id and heir != id and is_alone { renamed.add("became {id} -> {heir}\n") }
    }

    if was > 0 and into.is_empty() { ends.add("vanished {id}\n") }
    if now > 0 and from.is_empty() { ends.add("appeared {id}\n") }
    if was != now { areas.add("area {id} {was} -> {now}\n") }
  }

  "{cleared} cleared, {grown} grown, {after.count(id => id != 0)} forested\n{splits}{mergers}{renamed}{ends}{areas}"
}

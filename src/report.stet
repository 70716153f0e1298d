// What an update did to the patches, and how that's printed.
import bytes { Bytes }
import ./identity { PatchId }

pub type Event =
  | split(from: PatchId, into: List<PatchId>)
  | merged(from: List<PatchId>, into: PatchId)
  | appeared(PatchId)                           // None of its cells was forested before.
  | vanished(PatchId)                           // All of its cells were cleared.
  | area(id: PatchId, before: Int, after: Int)  // It's 0 when there's no such patch.

// `forested` is the number of forested cells after the update.
pub data Report { number: Int, cleared: Int, grown: Int, forested: Int, events: List<Event> }

pub Report is Bytes { is_saved = true }

// `before` and `after` have the areas of the patches that an update involves. `descents` has a pair
// for each old patch and each new one that has some of its cells.
pub fn events(
  before: Map<PatchId, Int>,
  after: Map<PatchId, Int>,
  descents: [(PatchId, PatchId)],
) -> List<Event> {
  var heirs = Map<PatchId, List<PatchId>>(), sources = Map<PatchId, List<PatchId>>()
  for (source, heir) in descents.sorted() {
    heirs.get_or_insert(source, []).push(heir)
    sources.get_or_insert(heir, []).push(source)
  }

  var ids = (before.keys() + after.keys()).sorted(), found = List<Event>()
  ids.dedup()
  for id in ids {
    if heirs.get(id) is some(into) and into.size > 1 { found.push(:split(id, into)) }
  }

  for id in ids {
    if sources.get(id) is some(from) and from.size > 1 { found.push(:merged(from, id)) }
  }

  for id in ids {
    if before.has(id) and not heirs.has(id) { found.push(:vanished(id)) }
    if after.has(id) and not sources.has(id) { found.push(:appeared(id)) }
  }

  for id in ids {
    (old_area, new_area) = (before.get(id) else 0, after.get(id) else 0)
    if old_area != new_area { found.push(:area(id, old_area, new_area)) }
  }

  found
}

pub fn Report.lines(self) -> Text {
  var text = "update {@number}: {@cleared} cleared, {@grown} grown, {@forested} forested\n"
  for event in @events { text.add("{event.line()}\n") }
  text
}

fn Event.line(self) -> Text {
  match self {
    :split(from, into) => "split {from} -> {spaced(into)}"
    :merged(from, into) => "merged {spaced(from)} -> {into}"
    :appeared(id) => "appeared {id}"
    :vanished(id) => "vanished {id}"
    :area(id, before, after) => "area {id} {before} -> {after}"
  }
}

fn spaced(ids: [PatchId]) -> Text { ids.map(id => "{id}").join(" ") }

// What an update did to the patches, and how that's printed.
import bytes { Bytes }
import time { Date }
import ./identity { PatchId }

pub type Event =
  | split(from: PatchId, into: List<PatchId>)
  | merged(from: List<PatchId>, into: PatchId)
  | appeared(PatchId)                           // None of its cells was forested before.
  | vanished(PatchId)                           // All of its cells were cleared.
  | area(id: PatchId, before: Int, after: Int)  // It's 0 when there's no such patch.
  | became(from: PatchId, into: PatchId)        // It takes more than one update to rename a patch.

// `forested` is the number of forested cells after the update.
pub data Report {
  number: Int,
  cleared: Int,
  grown: Int,
  forested: Int,
  events: List<Event>,
  date: Date? = none,
}

pub Report is Bytes { is_saved = true }

// An old patch, and a new one that has some of its cells.
pub type Descent = (PatchId, PatchId)

spec fn has_split(descents: [Descent], id: PatchId) -> Bool {
  any a in descents {
    any b in descents { a.0 == id and b.0 == id and a.1 != b.1 }
  }
}

spec fn has_merged(descents: [Descent], id: PatchId) -> Bool {
  any a in descents {
    any b in descents { a.1 == id and b.1 == id and a.0 != b.0 }
  }
}

// Whether all that's left of one patch is in another, which has no other old patch's cells.
spec fn has_become(descents: [Descent], from: PatchId, into: PatchId) -> Bool {
  from != into
    and descents.has((from, into))
    and every descent in descents { (descent.0 == from) == (descent.1 == into) }
}

spec fn has_happened(
  before: Map<PatchId, Int>,
  after: Map<PatchId, Int>,
  descents: [Descent],
  event: Event,
) -> Bool {
  match event {
    :split(from, into) => has_split(descents, from)
      and every id: PatchId { into.has(id) == descents.has((from, id)) }
    :merged(from, into) => has_merged(descents, into)
      and every id: PatchId { from.has(id) == descents.has((id, into)) }
    :became(from, into) => has_become(descents, from, into)
    :appeared(id) => after.has(id) and every descent in descents { descent.1 != id }
    :vanished(id) => before.has(id) and every descent in descents { descent.0 != id }
    :area(id, was, now) =>
      was != now and was == (before.get(id) else 0) and now == (after.get(id) else 0)
  }
}

// `before` and `after` have the areas of the patches that an update or a comparison involves.
pub fn events(
  before: Map<PatchId, Int>,
  after: Map<PatchId, Int>,
  descents: [Descent],
) -> List<Event> {
  // Nothing is reported that didn't happen.
  claim every event in result { has_happened(before, after, descents, event) }

  // Every split and merger is reported.
  claim every id, _ in before {
    if has_split(descents, id) {
      any event in result { event is :split(from, _) and from == id }
    }
  }

  claim every id, _ in after {
    if has_merged(descents, id) {
      any event in result { event is :merged(_, into) and into == id }
    }
  }

  // So is every patch that's renamed, appears, vanishes or changes its area.
  claim every id, _ in before {
    every into: PatchId {
      if has_become(descents, id, into) { result.has(:became(id, into)) }
    }
  }

  claim every id: PatchId {
    if has_happened(before, after, descents, :appeared(id)) { result.has(:appeared(id)) }
  }

  claim every id: PatchId {
    if has_happened(before, after, descents, :vanished(id)) { result.has(:vanished(id)) }
  }

  claim every id: PatchId {
    (was, now) = (before.get(id) else 0, after.get(id) else 0)
    if was != now { result.has(:area(id, was, now)) }
  }

  (heirs, sources) = (heirs_by_source(descents), sources_by_heir(descents))
  var ids = (before.keys() + after.keys()).sorted()
  ids.dedup()
  prove every id: PatchId { ids.has(id) == (before.has(id) or after.has(id)) }

  (split, merged) = (splits(ids, heirs), mergers(ids, sources))
  renamed = renamings(ids, heirs, sources)
  prove every event in renamed { has_happened(before, after, descents, event) }

  prove every id, _ in before {
    every into: PatchId {
      if has_become(descents, id, into) { renamed.has(:became(id, into)) }
    }
  } by {
    new_names_are_right(descents, heirs, sources, id)
  }

  prove every id, _ in before {
    if has_split(descents, id) { heirs.get(id) is some(into) and split.has(:split(id, into)) }
  }

  prove every id, _ in after {
    if has_merged(descents, id) {
      sources.get(id) is some(from) and merged.has(:merged(from, id))
    }
  }

  split
    + merged
    + renamed
    + beginnings_and_ends(ids, before, after, heirs, sources)
    + area_changes(ids, before, after)
}

type Families = Map<PatchId, List<PatchId>>

fn splits(ids: [PatchId], heirs: Families) -> List<Event> {
  claim every event in result {
    event is :split(id, into) and heirs.get(id) == into and into.size > 1
  }

  claim every id in ids {
    if heirs.get(id) is some(into) and into.size > 1 { result.has(:split(id, into)) }
  }

  var found = List<Event>()
  for id in ids {
    if heirs.get(id) is some(into) and into.size > 1 { found.push(:split(id, into)) }
  }

  found
}

fn mergers(ids: [PatchId], sources: Families) -> List<Event> {
  claim every event in result {
    event is :merged(from, id) and sources.get(id) == from and from.size > 1
  }

  claim every id in ids {
    if sources.get(id) is some(from) and from.size > 1 { result.has(:merged(from, id)) }
  }

  var found = List<Event>()
  for id in ids {
    if sources.get(id) is some(from) and from.size > 1 { found.push(:merged(from, id)) }
  }

  found
}

// Returns the other identity that a patch goes by, if neither has any other kin.
fn new_name(id: PatchId, heirs: Families, sources: Families) -> PatchId? {
  [heir] = try heirs.get(id) else return none
  if heir != id and sources.get(heir)?.size == 1 { heir } else { none }
}

proof fn new_names_are_right(descents: [Descent], heirs: Families, sources: Families, id: PatchId) {
  require heirs == heirs_by_source(descents), sources == sources_by_heir(descents)
  claim every into: PatchId {
    (new_name(id, heirs, sources) == into) == has_become(descents, id, into)
  }
}

fn renamings(ids: [PatchId], heirs: Families, sources: Families) -> List<Event> {
  claim every event in result {
    event is :became(id, heir) and new_name(id, heirs, sources) == heir
  }

  claim every id in ids {
    if new_name(id, heirs, sources) is some(heir) { result.has(:became(id, heir)) }
  }

  var found = List<Event>()
  for id in ids {
    if new_name(id, heirs, sources) is some(heir) { found.push(:became(id, heir)) }
  }

  found
}

fn beginnings_and_ends(
  ids: [PatchId],
  before: Map<PatchId, Int>,
  after: Map<PatchId, Int>,
  heirs: Families,
  sources: Families,
) -> List<Event> {
  claim every event in result {
    match event {
      :vanished(id) => before.has(id) and not heirs.has(id)
      :appeared(id) => after.has(id) and not sources.has(id)
      else => false
    }
  }

  claim every id in ids {
    if before.has(id) and not heirs.has(id) { result.has(:vanished(id)) }
  }

  claim every id in ids {
    if after.has(id) and not sources.has(id) { result.has(:appeared(id)) }
  }

  var found = List<Event>()
  for id in ids {
    if before.has(id) and not heirs.has(id) { found.push(:vanished(id)) }
    if after.has(id) and not sources.has(id) { found.push(:appeared(id)) }
  }

  found
}

fn area_changes(
  ids: [PatchId],
  before: Map<PatchId, Int>,
  after: Map<PatchId, Int>,
) -> List<Event> {
  claim every event in result {
    event is :area(id, was, now)
      and was != now
      and was == (before.get(id) else 0)
      and now == (after.get(id) else 0)
  }

  claim every id in ids {
    (was, now) = (before.get(id) else 0, after.get(id) else 0)
    if was != now { result.has(:area(id, was, now)) }
  }

  var found = List<Event>()
  for id in ids {
    (old_area, new_area) = (before.get(id) else 0, after.get(id) else 0)
    if old_area != new_area { found.push(:area(id, old_area, new_area)) }
  }

  found
}

fn heirs_by_source(descents: [Descent]) -> Families {
  claim every id, into in result {
    every heir: PatchId { into.has(heir) == descents.has((id, heir)) }
  }

  claim every id: PatchId {
    result.has(id) == any descent in descents { descent.0 == id }
  }

  claim every id, into in result {
    if into.size > 1 { has_split(descents, id) }
  }

  claim every id, into in result {
    if has_split(descents, id) { into.size > 1 }
  }

  heirs = grouped(descents)
  prove every id, into in heirs { descents.has((id, into[0])) }

  heirs
}

fn sources_by_heir(descents: [Descent]) -> Families {
  claim every id, from in result {
    every source: PatchId { from.has(source) == descents.has((source, id)) }
  }

  claim every id: PatchId {
    result.has(id) == any descent in descents { descent.1 == id }
  }

  claim every id, from in result {
    if from.size > 1 { has_merged(descents, id) }
  }

  claim every id, from in result {
    if has_merged(descents, id) { from.size > 1 }
  }

  reversed = descents.map(((source, heir)) => (heir, source))
  prove every a: PatchId {
    every b: PatchId { reversed.has((b, a)) == descents.has((a, b)) }
  }

  sources = grouped(reversed)
  prove every id, from in sources { descents.has((from[0], id)) }

  prove every descent in descents { sources.get(descent.1) is some(from) and from.has(descent.0) }
  sources
}

// For the first of each pair, lists the seconds in order, and each once.
fn grouped(pairs: [(PatchId, PatchId)]) -> Families {
  claim every a: PatchId {
    every b: PatchId {
      pairs.has((a, b)) == (result.get(a) is some(ids) and ids.has(b))
    }
  }

  claim every _, ids in result {
    ids.size > 0 and every i in 1..ids.size { ids[i - 1] < ids[i] }
  }

  var ordered = pairs.sorted(), groups = Map<PatchId, List<PatchId>>()
  ordered.dedup()
  for at, (key, id) in ordered {
    invariant every a: PatchId {
      every b: PatchId {
        ordered[..at].has((a, b)) == (groups.get(a) is some(ids) and ids.has(b))
      }
    }

    invariant every _, ids in groups {
      ids.size > 0 and every i in 1..ids.size { ids[i - 1] < ids[i] }
    }

    groups.get_or_insert(key, []).push(id)
  }

  groups
}

pub fn Report.lines(self) -> Text {
  dated = if @date is some(date) { " on {date}" } else { "" }
  "update {@number}{dated}: {@cleared} cleared, {@grown} grown, {@forested} forested\n"
    + lines_of(@events)
}

pub fn lines_of(found: [Event]) -> Text {
  var text = ""
  for event in found { text.add("{event.line()}\n") }
  text
}

fn Event.line(self) -> Text {
  match self {
    :split(from, into) => "split {from} -> {spaced(into)}"
    :merged(from, into) => "merged {spaced(from)} -> {into}"
    :became(from, into) => "became {from} -> {into}"
    :appeared(id) => "appeared {id}"
    :vanished(id) => "vanished {id}"
    :area(id, before, after) => "area {id} {before} -> {after}"
  }
}

fn spaced(ids: [PatchId]) -> Text { ids.map(id => "{id}").join(" ") }

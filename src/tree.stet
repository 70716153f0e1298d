// A B+ tree in pages, from numbers to values of any size. It's changed in batches, so that each
// node is rewritten once for a whole commit.
//
// An entry of a branch has its child's least key and its page. An entry of a leaf begins with the
// tag `inline_tag` and the value, or with `overflow_tag` and the first of a chain of pages.
import ./node { Entry, Key, Node }
import ./page { Damaged }
import ./pager { Pager }

const inline_tag: u8 = 0
const overflow_tag: u8 = 1
const max_inline_size = node.capacity / 4
const overflow_capacity = page.capacity - pager.reference_size

pub data Tree { root: page.Number? = none }

// A value of none removes the key.
pub data Change { key: Key, value: List<u8>? }

// Entries of one level that aren't in any page yet. There may be too many for one node, or none.
data Run { is_leaf: Bool, entries: List<Entry> }

fn read_node(pages: Pager, number: page.Number) -> Node {
  Node { stored: pages.read(number, :node) }
}

pub fn Tree.get(self, pages: Pager, key: Key) -> List<u8>? {
  var current = read_node(pages, try @root)
  while not current.is_leaf() {
    current = read_node(pages, pager.number_in(current.value(current.index_for(key))))
  }

  index = current.index_for(key)
  if current.key(index) == key { load_value(pages, current.value(index)) } else { none }
}

// Returns each key's value. Keys that are in order share the reads of their nodes.
pub fn Tree.get_each(self, pages: Pager, keys: [Key]) -> List<List<u8>?> {
  root = @root else return keys.map(_ => none)
  var values = List<List<u8>?>()
  if not keys.is_empty() { gather(pages, root, keys, edit values) }
  values
}

fn gather(pages: Pager, number: page.Number, keys: [Key], edit values: List<List<u8>?>) {
  current = read_node(pages, number)
  for group in keys.chunks_by(key => current.index_for(key)) {
    index = current.index_for(group[0])
    stored = current.value(index)
    if current.is_leaf() {
      for key in group {
        values.push(if current.key(index) == key { load_value(pages, stored) } else { none })
      }
    } else {
      gather(pages, pager.number_in(stored), group, edit values)
    }
  }
}

// Returns the value of the least key that's at least `low`.
pub fn Tree.first_from(self, pages: Pager, low: Key) -> List<u8>? {
  var current = read_node(pages, try @root), next: Key? = none
  loop {
    index = current.index_for(low)
    if current.key(index) >= low { return @get(pages, current.key(index)) }
    if index + 1 < current.size() { next = current.key(index + 1) }
    if current.is_leaf() { return @get(pages, try next) }
    current = read_node(pages, pager.number_in(current.value(index)))
  }
}

// Visits the entries whose keys are from `low` to `high`, in order.
pub fn Tree.scan<E>(
  self,
  pages: Pager,
  low: Key = 0,
  high: Key = Int.max_value(),
  visit: fn(Key, [u8]) fails E,
) {
  var to_visit: List<page.Number> = if @root is some(root) { [root] } else { [] }
  while to_visit.pop() is some(number) {
    current = read_node(pages, number)
    (first, last) = (current.index_for(low), current.index_for(high))
    if current.is_leaf() {
      for index in first..=last {
        key = current.key(index)
        if low <= key <= high { visit(key, load_value(pages, current.value(index))) }
      }
    } else {
      for index in reverse first..last + 1 { to_visit.push(pager.number_in(current.value(index))) }
    }
  }
}

// Visits the pages of every node and value, and fails if a key isn't where `get` would look for it.
pub fn Tree.each_page<E>(self, pages: Pager, visit: fn(page.Number) fails E) {
  // Each node is listed with the least and the greatest key that it may have.
  var to_visit: List<(page.Number, Int, Int)> = [(@root else return, 0, Int.max_value())]
  while to_visit.pop() is some((number, low, high)) {
    visit(number)
    current = read_node(pages, number)
    for index, entry in current.entries() {
      limit = if index + 1 < current.size() { current.key(index + 1) - 1 } else { high }
      if not (low <= entry.key <= limit) {
        fail Damaged { detail: "page {number} is out of order" }
      }

      if current.is_leaf() {
        each_overflow_page(pages, entry.value, (part, _) => visit(part))
      } else {
        to_visit.push((pager.number_in(entry.value), entry.key, limit))
      }
    }
  }
}

// No two of the changes may have the same key.
pub fn Tree.apply(edit self, edit pages: Pager, take changes: List<Change>) {
  if changes.is_empty() { return }
  changes.sort_by_int(change => change.key)
  var run = match @root {
    some(root) => rewrite(edit pages, root, changes)
    none => Run { is_leaf: true, entries: merge(edit pages, [], changes) }
  }

  // A branch with a single child isn't needed at the top.
  while run.entries.size > 1 or (run.is_leaf and run.entries.size == 1) {
    run = Run { is_leaf: false, entries: write_run(edit pages, run) }
  }

  @root = if run.entries is [only] { pager.number_in(only.value) } else { none }
}

// Frees a node, and returns what its entries are after the changes.
fn rewrite(edit pages: Pager, number: page.Number, changes: [Change]) -> Run {
  current = read_node(pages, number)
  pages.free(number)
  if current.is_leaf() {
    return Run { is_leaf: true, entries: merge(edit pages, current.entries(), changes) }
  }

  var children = List<Entry>(), loose = Run { is_leaf: true, entries: [] }, done = 0
  for index, child in current.entries() {
    end = if index + 1 < current.size() {
      changes.partition_point(change => change.key < current.key(index + 1))
    } else {
      changes.size
    }

    // An unchanged child is only rewritten to take in the few entries that are left before it.
    if end > done or loose.is_sparse() {
      Run { is_leaf, entries } =
        rewrite(edit pages, pager.number_in(child.value), changes[done..end])
      loose.is_leaf = is_leaf
      loose.entries.append(entries)
    } else {
      children.append(write_run(edit pages, loose))
      loose.entries.clear()
      children.push(child)
    }

    done = end
  }

  children.append(write_run(edit pages, loose))
  Run { is_leaf: false, entries: children }
}

fn Run.stored_size(self) -> Int { @entries.sum(entry => entry.stored_size()) }

fn Run.is_sparse(self) -> Bool { 0 < @stored_size() < node.capacity / 4 }

fn merge(edit pages: Pager, entries: [Entry], changes: [Change]) -> List<Entry> {
  var merged = List<Entry>(), next = 0
  for change in changes {
    while next < entries.size and entries[next].key <= change.key {
      entry = entries[next]
      if entry.key == change.key { free_value(edit pages, entry.value) } else { merged.push(entry) }
      next += 1
    }

    if change.value is some(value) {
      merged.push(Entry { key: change.key, value: store_value(edit pages, value) })
    }
  }

  merged.extend(entries[next..])
  merged
}

// Spreads a run evenly over new nodes, and returns their parent's entries for them.
fn write_run(edit pages: Pager, run: Run) -> List<Entry> {
  var written = List<Entry>(), start = 0, left = run.stored_size()
  while start < run.entries.size {
    share = left.ceil_div(left.ceil_div(node.capacity))
    var end = start, used = 0
    while used < share and used + run.entries[end].stored_size() <= node.capacity {
      used += run.entries[end].stored_size()
      end += 1
    }

    number = pages.add(:node, Node.of(run.is_leaf, run.entries[start..end]).stored)
    written.push(Entry { key: run.entries[start].key, value: pager.reference_to(number) })
    (start, left) = (end, left - used)
  }

  written
}

// Each page of a chain begins with a reference to the next, so the last is written first.
fn store_value(edit pages: Pager, value: [u8]) -> List<u8> {
  if value.size <= max_inline_size { return concat([[inline_tag], value]) }
  var next: page.Number = 0
  for part in reverse value.chunks(overflow_capacity).list() {
    next = pages.add(:overflow, concat([pager.reference_to(next), part]))
  }

  concat([[overflow_tag], pager.reference_to(next)])
}

fn load_value(pages: Pager, stored: [u8]) -> List<u8> {
  if stored[0] == inline_tag { return copy stored[1..] }
  var value = List<u8>()
  each_overflow_page(pages, stored, (_, part) => value.extend(part))
  value
}

// Visits each page of a value's chain, with its part of the value.
fn each_overflow_page<E>(pages: Pager, stored: [u8], visit: fn(page.Number, [u8]) fails E) {
  if stored[0] == inline_tag { return }
  var next = pager.number_in(stored[1..])
  while next != 0 {
    (number, payload) = (next, pages.read(next, :overflow))
    next = pager.number_in(payload)
    visit(number, payload[pager.reference_size..])
  }
}

fn free_value(edit pages: Pager, stored: [u8]) {
  if stored[0] == inline_tag { return }
  var next = pager.number_in(stored[1..])
  while next != 0 {
    number = next
    next = pager.number_in(pages.read(number, :overflow))
    pages.free(number)
  }
}

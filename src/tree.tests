import random
import system { FakeDisk }
import ./helpers/pagers { empty_store, open_pages }

with Fs, Disk, FileInfo, FileControl = FakeDisk.new()

fn Tree.listed(self, pages: Pager, low: Key, high: Key) -> List<(Int, List<u8>)> {
  var entries = List<(Int, List<u8>)>()
  @scan(pages, low, high, (key, value) => entries.push((key, value)))
  entries
}

fn value_of_size(size: Size) -> List<u8> { List.filled_by(size, at => u8(at % 251)) }

fn fill(keys: [Int], value: List<u8>?) -> List<Change> { keys.map(key => Change { key, value }) }

fn multiples(step: Int, count: Size) -> List<Int> { List.filled_by(count, index => index * step) }

// Counts the pages that aren't free, apart from the header. It uses up the free ones to do so.
fn used_pages(edit pages: Pager) -> Int {
  var free = List<Int>()
  for _ in 0..5000 { free.push(pages.add(:tile, [])) }
  (free.max() else 0) - free.size
}

test "a tree agrees with a plain map" (seed: u64) {
  var rng = random.new(seed), pages = empty_store(), tree = Tree {}, model = Map<Int, List<u8>>()
  for _ in 0..8 {
    (start, removal_percent) = (rng.below(300), rng.below(101))
    var changes = List<Change>()
    for key in start..start + rng.below(200) by 1 + rng.below(3) {
      if rng.below(100) < removal_percent {
        changes.push(Change { key, value: none })
        _ = model.swap_remove(key)
      } else {
        model[key] = value_of_size(rng.below(1200))
        changes.push(Change { key, value: model[key] })
      }
    }

    rng.shuffle(edit changes)
    tree.apply(edit pages, changes)
    (low, high) = (rng.below(300), rng.below(500))
    expected = model.keys().sorted().filter(key => low <= key <= high).map(key => (key, model[key]))
    expect tree.listed(pages, low, high) == expected
    for key in low..low + 20 {
      expect tree.get(pages, key) == model.get(key)
      next = model.keys().filter(other => other >= key).min()
      expect tree.first_from(pages, key) == next.map(found => model[found])
    }

    keys: List<Key> = List.filled_by(rng.below(30), _ => rng.below(500))
    for asked in [keys, keys.sorted()] {
      expect tree.get_each(pages, asked) == asked.map(key => model.get(key))
    }
  }
}

test "values of every boundary size read back, and their pages are freed" {
  size = each(0, max_inline_size, overflow_capacity, 3 * overflow_capacity) + each(0, 1)
  var pages = empty_store(), tree = Tree {}
  tree.apply(edit pages, fill([7], value_of_size(size)))
  expect tree.get(pages, 7) == value_of_size(size)
  tree.apply(edit pages, fill([7], none))
  expect tree.root is none and used_pages(edit pages) == 0
}

test "a tree of three levels grows, thins out and gives back its pages" {
  var pages = empty_store(), tree = Tree {}
  value = value_of_size(1000)
  tree.apply(edit pages, fill(multiples(2, 2000), value))
  tree.apply(edit pages, fill(multiples(3, 1000), value))
  keys = multiples(1, 4000).filter(key => key % 2 == 0 or (key % 3 == 0 and key < 3000))
  expect tree.listed(pages, 0, 4000).map(entry => entry.0) == keys

  tree.apply(edit pages, fill(keys.filter(key => key % 1000 != 0), none))
  expect tree.listed(pages, 0, 4000).map(entry => entry.0) == [0, 1000, 2000, 3000]

  // A batch only joins leaves that had the same parent, so three are left, under one root.
  expect used_pages(edit pages) == 4
}

test "in a tree of three levels, the next key is found across the ends of nodes" {
  var pages = empty_store(), tree = Tree {}
  keys = multiples(2, 1000).map(key => Key(key))
  tree.apply(edit pages, keys.map(key => Change { key, value: "{key}".pad_end(1000).into_bytes() }))
  for key in keys {
    expect tree.first_from(pages, max(key - 1, 0)) == tree.get(pages, key)
  }

  expect tree.first_from(pages, 1999) is none
  expect tree.get_each(pages, keys) == keys.map(key => tree.get(pages, key))
}

test "leaves that thin out one at a time are joined" {
  var pages = empty_store(), tree = Tree {}
  tree.apply(edit pages, fill(multiples(1, 1000), value_of_size(100)))
  for key in 0..1000 {
    if key % 20 != 0 { tree.apply(edit pages, fill([key], none)) }
  }

  expect tree.listed(pages, 0, 1000).map(entry => entry.0) == multiples(20, 50)
  expect used_pages(edit pages) <= 7
}

test "each of a tree's pages is visited once" {
  var pages = empty_store(), tree = Tree {}, visited = List<Int>()
  tree.apply(edit pages, fill(multiples(1, 500), value_of_size(each(1, 1000, 5000))))
  tree.each_page(pages, number => visited.push(number))
  expect visited.sorted() == List.filled_by(pages.page_count() - 1, index => index + 1)
}

test "a leaf with a key that belongs in another is found" {
  var pages = empty_store(), tree = Tree {}
  tree.apply(edit pages, fill(multiples(1, 12), value_of_size(1000)))
  expect read_node(pages, 2).entries().map(entry => entry.key) == [4, 5, 6, 7]
  pages.write(2, :node, Node.of(true, [Entry { key: each(3, 8), value: [inline_tag] }]).stored)
  expect tree.each_page(pages, _ => {}) fails Damaged { detail: "page 2 is out of order" }
}

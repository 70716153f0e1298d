import random
import system { FakeDisk }
import ./helpers/pagers { empty_store, open_pages }

with Fs, Disk, FileInfo, FileControl = FakeDisk.new()

fn value_of(size: Size, fill: Int) -> List<u8> { List.filled(size, u8(fill)) }

fn Archive.value_at(self, pages: Pager, key: Key, update: Size, today: List<u8>?) -> List<u8>? {
  if @version_at(pages, key, update) is some(version) { version.value } else { today }
}

test "an archive agrees with a copy of the table from each update" (seed: u64) {
  var rng = random.new(seed), pages = empty_store(), archive = Archive {}
  var copies: List<Map<Int, List<u8>>> = [Map()]
  for until in 0..16 {
    var table = copies[until], replaced = List<Change>()
    for key in reverse 0..5 {
      if rng.below(5) > key { continue }
      replaced.push(Change { key, value: table.get(key) })
      table[key] = value_of(rng.below(if rng.below(8) == 0 { 5000 } else { 600 }), until)
      if rng.below(4) == 0 { _ = table.swap_remove(key) }
    }

    archive.keep(edit pages, until, replaced)
    copies.push(table)
  }

  for update, table in copies {
    var scanned = copy copies[16]
    archive.scan_at(pages, update, 0, 4, (key, value) => match value {
      some(had) => scanned[key] = had
      none => _ = scanned.swap_remove(key)
    })

    expect scanned == table
    for key in 0..6 {
      expect archive.value_at(pages, key, update, copies[16].get(key)) == table.get(key)
    }
  }

  archive.check(pages)
  var visited = List<Int>()
  archive.each_page(pages, number => visited.push(number))
  pages.each_free_page(number => visited.push(number))
  expect visited.sorted() == List.filled_by(pages.page_count() - 1, index => index + 1)
}

test "keys with a few small versions share their pages" {
  var pages = empty_store(), archive = Archive {}
  archive.keep(edit pages, 0, List.filled_by(1000, key => Change { key, value: value_of(10, 0) }))
  expect pages.page_count() < 15
}

test "one of a key's many versions is found without reading the others" {
  var pages = empty_store(), archive = Archive {}
  for until in 0..250 {
    archive.keep(edit pages, until, [Change { key: 7, value: value_of(900, until) }])
  }

  _ = pages.commit("")
  (stored, update) = (open_pages(:reading), each(0, 100, 249))
  before = Disk.read_at.calls.size
  expect archive.version_at(stored, 7, update)?.value == value_of(900, update)
  expect Disk.read_at.calls.size - before <= 5
}

test "a version that's missing or different is found" {
  var pages = empty_store(), archive = Archive {}, other = Archive {}
  size = each(10, 5000)
  archive.keep(edit pages, 0, [Change { key: 7, value: value_of(size, 0) }])
  (key, until, fill) = each((8, 0, 0), (7, 1, 0), (7, 0, 1))
  other.keep(edit pages, until, [Change { key, value: value_of(size, fill) }])
  expect Archive { ..archive, index: each(other.index, Tree {}) }.check(pages) fails Damaged {
    detail: "its past fails its checksum",
  }
}

test "versions that can't be decoded are called damage" {
  var pages = empty_store(), archive = Archive {}
  archive.index.apply(edit pages, [Change { key: 7, value: value_of(3, 255) }])
  expect archive.check(pages) fails Damaged { detail: "its past can't be read" }
  expect archive.version_at(pages, 7, 0) fails Damaged { detail: "its past can't be read" }
}

// The values that keys had before updates replaced them. A key's versions are kept together, so
// finding one doesn't read those of other keys, nor all of its own.
import bytes { Bytes }
import crc
import ./node { Key }
import ./page { Damaged }
import ./pager { Pager }
import ./tree { Change, Tree }

// What a key had from the end of its previous version, up to and including the update `until`.
pub data Version { until: Size, value: List<u8>? }

Version is Bytes { is_saved = true }

// One key's versions, oldest first. Once they outgrow a page, they get a tree whose keys are their
// `until`. Most keys never change that much, and aren't worth a page each.
type Versions = few(List<Version>) | many(Tree)

Versions is Bytes { is_saved = true }

const max_few_size = page.capacity - pager.reference_size

// `checksum` covers every version, since a page from another commit passes its own checksum.
pub data Archive { index: Tree = Tree {}, checksum: u32 = 0 }

// Keeps the values that were replaced just after the update `until`.
pub fn Archive.keep(edit self, edit pages: Pager, until: Size, take replaced: List<Change>) {
  replaced.sort_by_int(change => change.key)
  stored = @index.get_each(pages, replaced.map(change => change.key))
  for at, edit change in replaced {
    var versions = if stored[at] is some(found) { decode<Versions>(found) } else { :few([]) }
    version = Version { until, value: change.value.take() }
    @checksum = @checksum +% version.checksum(change.key)
    versions.add(edit pages, version)
    change.value = bytes.encode(versions)
  }

  @index.apply(edit pages, replaced)
}

fn Versions.add(edit self, edit pages: Pager, take version: Version) {
  match edit self {
    :many(by_update) => by_update.apply(edit pages, [version.entry()])
    :few(listed) => listed.push(version)
  }

  if self is :few(listed) and bytes.encode(self).size > max_few_size {
    var by_update = Tree {}
    by_update.apply(edit pages, listed.map(each => each.entry()))
    self = :many(by_update)
  }
}

fn Version.entry(self) -> Change { Change { key: @until, value: bytes.encode(self) } }

fn Version.checksum(self, key: Key) -> u32 {
  crc.crc32c(0, concat([u64(key).le_bytes(), u64(@until).le_bytes(), @value else []]))
}

// Returns the key's version just after an update, or none if it hasn't been replaced since.
pub fn Archive.version_at(self, pages: Pager, key: Key, update: Size) -> Version? {
  decode<Versions>(try @index.get(pages, key)).at(pages, update)
}

// Visits the keys from `low` to `high` that have been replaced since an update, in order, with the
// values that they had just after it.
pub fn Archive.scan_at<E>(
  self,
  pages: Pager,
  update: Size,
  low: Key,
  high: Key,
  visit: fn(Key, List<u8>?) fails E,
) {
  @index.scan(pages, low, high, (key, stored) => {
    if decode<Versions>(stored).at(pages, update) is some(version) { visit(key, version.value) }
  })
}

fn Versions.at(self, pages: Pager, update: Size) -> Version? {
  match self {
    :few(listed) => copy try listed.first_where(version => version.until >= update)
    :many(by_update) => decode<Version>(try by_update.first_from(pages, update))
  }
}

pub fn Archive.each_page<E>(self, pages: Pager, visit: fn(page.Number) fails E) {
  @index.each_page(pages, visit)
  @index.scan(pages, visit: (_, stored) => {
    if decode<Versions>(stored) is :many(by_update) { by_update.each_page(pages, visit) }
  })
}

// Visits every version, in order of their keys.
pub fn Archive.each_version(self, pages: Pager, visit: fn(Key, Version)) {
  @index.scan(pages, visit: (key, stored) => match decode<Versions>(stored) {
    :few(listed) => for version in listed { visit(key, version) }
    :many(by_update) => by_update.scan(pages, visit: (_, each) => visit(key, decode<Version>(each)))
  })
}

// Fails unless the archive has just the versions that it was given.
pub fn Archive.check(self, pages: Pager) {
  var sum: u32 = 0
  @each_version(pages, (key, version) => sum = sum +% version.checksum(key))
  if sum != @checksum { fail Damaged { detail: "its past fails its checksum" } }
}

// For anything that's kept of the past.
pub fn decode<T: Bytes<bytes.Anywhere>>(stored: [u8]) -> T {
  bytes.try_decode<T>(stored) else fail Damaged { detail: "its past can't be read" }
}

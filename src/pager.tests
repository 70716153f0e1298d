import file_details
import random
import system { FakeDisk }
import tasks
import ./helpers/pagers { empty_store, open_pages }

with Fs, Disk, FileInfo, FileControl = FakeDisk.new()

// Makes a store whose page 1 holds "old".
fn create_sample() {
  create("store", "first")
  var pages = open_pages(:writing)
  expect pages.add(:tile, "old".bytes) == 1
  expect pages.commit("second") is :applied
}

// Changes page 1 and adds page 2.
fn change_sample() -> Outcome {
  var pages = open_pages(:writing)
  pages.write(1, :tile, "new".bytes)
  _ = pages.add(:tile, "added".bytes)
  pages.commit("third")
}

// Returns whether `change_sample` took effect, and expects all of it or none.
fn is_changed(access: Access) -> Bool {
  pages = open_pages(access)
  if pages.root() == "second".bytes {
    expect pages.read(1, :tile) == "old".bytes
    return false
  }

  expect pages.read(1, :tile) == "new".bytes and pages.read(2, :tile) == "added".bytes
  true
}

test "changes are dropped without a commit" {
  create_sample()
  var pages = open_pages(:writing)
  pages.write(1, :tile, "new".bytes)
  expect pages.read(1, :tile) == "new".bytes
  _ = take pages
  expect not is_changed(:reading)
}

test "freed pages are used again before the file grows" {
  create_sample()
  _ = change_sample()
  var pages = open_pages(:writing)
  pages.free(1)
  pages.free(2)
  _ = pages.commit("")
  var reopened = open_pages(:writing)
  expect [reopened.add(:node, []), reopened.add(:node, []), reopened.add(:node, [])] == [2, 1, 3]
}

test "a power cut at any point leaves all of a commit or none, and keeps one that returned" {
  create_sample()
  Disk.power_loss_after = each(0..16)
  has_returned = {
    _ = change_sample()
    true
  } catch _ {
    false
  }

  Disk.restart(each(0..10))

  seen_by_reader = is_changed(:reading)
  expect seen_by_reader or not has_returned
  expect is_changed(:writing) == seen_by_reader
  expect not Fs.files.has("store/journal")
}

// Fails one of the commit's writes or syncs, and returns whether it was committed all the same.
fn change_with_fault(changes_before: Int) -> Bool {
  Fs.failing_changes = [changes_before]
  _ = change_sample() catch _ { return false }
  expect Fs.failing_changes.is_empty()
  true
}

const changes_in_a_commit = 10

// A writer that fails to sync the folder leaves a journal that can be read, but isn't durable.
test "a power cut while a failed commit is being finished leaves all of it or none" {
  create_sample()
  is_committed = change_with_fault(each(0..changes_in_a_commit))
  Disk.power_loss_after = each(0..changes_in_a_commit)
  _ = open_pages(:writing) catch _ {}
  Disk.restart(each(0..6))
  expect is_changed(:reading) or not is_committed
}

// A failed sync loses the page that was added, and writing it again in place doesn't save it.
test "once a failed commit has been finished, it doesn't need its journal" {
  create_sample()
  _ = change_with_fault(each(0..changes_in_a_commit))
  seen_by_writer = is_changed(:writing)
  io.sync("store")
  Disk.restart(0)
  expect not Fs.files.has("store/journal") and is_changed(:reading) == seen_by_writer
}

test "a commit that a reader has seen survives a power cut" {
  create_sample()
  _ = change_with_fault(each(0..changes_in_a_commit))
  seen_by_reader = is_changed(:reading)
  Disk.restart(each(0..6))
  expect is_changed(:reading) or not seen_by_reader
}

test "a commit stands if its pages can't be put in place" {
  create_sample()
  Disk.resize.answer_next(:failed(:full))
  expect change_sample() is :journaled(_)
  expect is_changed(:reading) and is_changed(:writing)
}

test "a damaged journal is refused, and not dropped" {
  create_sample()
  Disk.resize.answer_next(:failed(:full))
  _ = change_sample()
  Fs.files["store/journal"][20] ^= 1
  expect open_pages(each(Access.all)) fails Damaged { .. }
}

test "a journal that can't be read isn't taken to be missing" {
  create_sample()
  Disk.resize.answer_next(:failed(:full))
  _ = change_sample()
  Fs.denied = ["store/journal"]
  expect open_pages(each(Access.all)) fails io.Error { reason: :denied, .. }
}

test "a page that's damaged, missing or of another kind is refused" {
  create_sample()
  Fs.files["store/pages"][page.size + 9] ^= 1
  pages = open_pages(:reading)
  expect pages.read(0, :tile) fails Damaged { detail: "page 0 is of the wrong kind" }
  expect pages.read(1, :tile) fails Damaged { detail: "page 1 fails its checksum" }
  expect pages.read(2, :tile) fails Damaged { detail: "page 2 is missing" }
}

test "a store isn't created over another" {
  create_sample()
  expect create("store", "") fails io.Error { reason: :exists, .. }
  expect not is_changed(:reading)
}

test "a store isn't created under a journal that another left" {
  create_sample()
  Disk.resize.answer_next(:failed(:full))
  _ = change_sample()
  io.remove("store/pages")
  expect create("store", "") fails io.Error { reason: :exists, .. }
}

// Copying a store over an earlier copy of itself leaves that one's journal behind.
test "a journal that's left over from an earlier commit doesn't undo a later one" {
  create_sample()
  Disk.resize.answer_next(:failed(:full))
  _ = change_sample()
  left_over = copy Fs.files["store/journal"]
  _ = open_pages(:writing).commit("fourth")
  Fs.files["store/journal"] = left_over
  expect open_pages(each(Access.all)) fails Damaged { .. }
}

// A store's files at the moment that a commit has saved its journal.
data Snapshot { pages: List<u8>, journal: List<u8> }

// Each commit adds a page. The roots are the folder's name and the number of commits so far.
fn snapshots(name: Str, count: Size) -> List<Snapshot> {
  folder: Path = "./{name}"
  create(folder, "{name} 0")
  var taken = List<Snapshot>()
  for number in 1..=count {
    var pages = open_pages(:writing, folder)
    _ = pages.add(:tile, [])
    Disk.resize.answer_next(:failed(:full))
    expect pages.commit("{name} {number}") is :journaled(_)
    taken.push(Snapshot { pages: Fs.files["{name}/pages"], journal: Fs.files["{name}/journal"] })
  }

  taken
}

test "a journal is only used with the pages from just before or after its own commit" {
  (ours, theirs) = (snapshots("store", 5), snapshots("other", 5))
  (stored, journaled, is_ours) = (each(0..5), each(1..=5), each(true, false))
  mixed = Snapshot {
    pages: ours[stored].pages,
    journal: if is_ours { ours[journaled - 1].journal } else { theirs[journaled - 1].journal },
  }

  Fs.files["store/pages"] = mixed.pages
  Fs.files["store/journal"] = mixed.journal
  if is_ours and journaled - 1 <= stored <= journaled {
    expect open_pages(each(Access.all)).root() == "store {journaled}".bytes
  } else {
    expect open_pages(each(Access.all)) fails Damaged { .. }
    expect Fs.files["store/pages"] == mixed.pages and Fs.files["store/journal"] == mixed.journal
  }
}

// Expects the journal to be used with these pages, or else refused with neither file changed.
fn expect_used(mixed: Snapshot, is_used: Bool) {
  for access in Access.all {
    Fs.files["store/pages"] = mixed.pages
    Fs.files["store/journal"] = mixed.journal
    if is_used {
      _ = open_pages(access)
    } else {
      expect open_pages(access) fails Damaged { detail: "its journal was written for other pages" }
      expect Fs.files["store/pages"] == mixed.pages and Fs.files["store/journal"] == mixed.journal
    }
  }
}

// Makes a store of three pages besides its header, and returns its file.
fn new_file() -> List<u8> {
  io.remove_tree("store")
  var pages = empty_store()
  for _ in 0..3 { _ = pages.add(:tile, []) }
  _ = pages.commit("")
  copy Fs.files["store/pages"]
}

// Changes one page in a copy of a file, and nothing that the header counts. Returns the commit's
// journal, and the file after it.
fn change_copy(file: [u8], number: page.Number, payload: Str) -> Snapshot {
  Fs.files["store/pages"] = file
  var pages = open_pages(:writing)
  pages.write(number, :tile, payload.bytes)
  Disk.resize.answer_next(:failed(:full))
  expect pages.commit("") is :journaled(_)
  saved = copy Fs.files["store/journal"]
  _ = open_pages(:writing)
  Snapshot { pages: Fs.files["store/pages"], journal: saved }
}

test "among stores and copies that look alike, a journal is only used with its own" (seed: u64) {
  var rng = random.new(seed), files = List.filled_by(2, _ => new_file())
  var commits = List<(Size, Size, List<u8>)>()
  for step in 0..4 {
    before = rng.below(files.size)
    made = change_copy(files[before], 1 + rng.below(3), "{step}")
    commits.push((before, files.size, made.journal))
    files.push(made.pages)
  }

  for (before, after, saved) in commits {
    for at, pages in files {
      expect_used(Snapshot { pages, journal: saved }, at == before or at == after)
    }
  }
}

test "a journal from the first version isn't used with stamped pages, though their count fits" {
  file = new_file()
  Journal { pages_before: 4 }.save(open_folder("store", :writing))
  expect_used(Snapshot { pages: file, journal: Fs.files["store/journal"] }, false)
}

test "a journal mends a header that was torn as it was written" {
  _ = snapshots("store", 1)
  Fs.files["store/pages"][20] ^= 1
  expect open_pages(each(Access.all)).root() == "store 1".bytes
}

fn tear(take file: List<u8>, number: page.Number) -> List<u8> {
  file[number * page.size + 9] ^= 1
  file
}

test "a journal mends its own pages, whichever of them are old, new or torn" {
  file = new_file()
  made = change_copy(file, 2, "new")
  var pages = List<u8>()
  for number in 0..4 {
    source = if number % 2 == 1 { file } else { each(file, made.pages, tear(file, number)) }
    pages.extend(source[number * page.size..(number + 1) * page.size])
  }

  expect_used(Snapshot { ..made, pages }, true)
  expect Fs.files["store/pages"] == made.pages
}

test "a torn header doesn't let in a journal that would overwrite another version's page" {
  file = new_file()
  (ours, theirs) = (change_copy(file, 2, "ours"), change_copy(file, 2, "theirs"))
  expect_used(Snapshot { pages: tear(ours.pages, 0), journal: theirs.journal }, false)
}

test "a journal isn't used with a file that has no header and is too short to be its own" {
  made = change_copy(new_file(), 2, "new")
  pages = tear(made.pages, 0)[..each(0, 100, 3 * page.size)]
  expect_used(Snapshot { ..made, pages }, false)
}

fn without_stamp(file: [u8]) -> List<u8> {
  header = Header { page_count: 4, first_free: none, root: [] }
  concat([header.page().encode(0), file[page.size..]])
}

test "stores with no stamps are told apart by the pages that a journal would overwrite" {
  file = new_file()
  ours = without_stamp(change_copy(file, 2, "ours").pages)
  theirs = without_stamp(change_copy(file, 2, "theirs").pages)
  saved = change_copy(theirs, 2, "next").journal
  expect_used(Snapshot { pages: ours, journal: saved }, false)
  expect_used(Snapshot { pages: theirs, journal: saved }, true)
}

test "a page past the header's count is refused, though the file has it" {
  create_sample()
  header = copy Fs.files["store/pages"][..page.size]
  _ = change_sample()
  Fs.files["store/pages"] = concat([header, Fs.files["store/pages"][page.size..]])
  expect open_pages(:reading).read(2, :tile) fails Damaged { detail: "page 2 is missing" }
}

// Opens the store to read, again and again until `end`, and holds it for `length` each time.
fn keep_reading(length: Duration, end: MonotonicTime) {
  while Clock.monotonic() < end {
    pages = open_pages(:reading)
    _ = tasks.sleep(length)
    expect read_stored(pages.file, 0) == pages.header.page()
  }
}

fn time_to_open(access: Access) -> Duration {
  start = Clock.monotonic()
  pages = open_pages(access)
  waited = Clock.monotonic() - start
  if access is :writing { _ = pages.commit("written") }
  waited
}

test "however readers overlap, a writer only waits a few times as long as one of them takes" {
  set_time_limit(120s)
  create_sample()
  (length, readers, writers) = (each(30ms, 100ms, 3s, 9s), each(2, 5), each(1, 2))
  turn = if length <= 3s { length } else { length * 5 }
  limit = (turn + 300ms) * writers
  end = Clock.monotonic() + length * 2 + limit * 2
  _ = tasks.map_index(readers + writers, index => {
    _ = tasks.sleep(length * index / readers)
    if index < readers { keep_reading(length, end) } else { expect time_to_open(:writing) < limit }
  })
}

test "a reader isn't held up by writers that are waiting for an flock of the folder" {
  create_sample()
  var outside: io.Lock? = io.lock("store/", shared: true)
  _ = tasks.all(
    () => {
      for _ in 0..20 {
        _ = tasks.sleep(730ms)
        expect time_to_open(:reading) < 10ms
      }

      _ = outside.take()
    },
    () => tasks.map_index(2, _ => expect 14s < time_to_open(:writing) < 15s),
  )
}

// As when a loop over a very long listing looks at the map.
test "a reader that's waiting for other readers gets them, though writers are waiting for it" {
  create_sample()
  var listing: Pager? = open_pages(:reading)
  _ = tasks.all(
    () => {
      for _ in 0..20 {
        _ = tasks.sleep(730ms)
        expect open_pages(:reading).root() == "second".bytes
      }

      _ = listing.take()
    },
    () => tasks.map_index(2, _ => expect time_to_open(:writing) < 1m),
  )
}

test "reading needs no right to write, even with a journal" {
  create_sample()
  Disk.resize.answer_next(:failed(:full))
  _ = change_sample()
  file_details.chmod("store/pages", 0o444)
  file_details.chmod("store/journal", 0o444)
  file_details.chmod("store", 0o555)
  expect open_pages(:writing) fails io.Error { reason: :denied, .. }
  expect is_changed(:reading)
}

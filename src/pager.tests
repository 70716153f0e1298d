import file_details
import system { FakeDisk }
import ./helpers/pagers { open_pages }
import ./header

with Fs, Disk, FileInfo, FileControl = FakeDisk.new()

// Makes a store whose page 1 holds "old".
pub fn create_sample() {
  create("store", "first")
  var pages = open_pages(:writing)
  expect pages.add(:tile, "old".bytes) == 1
  expect pages.commit("second") is :applied
}

// Changes page 1 and adds page 2.
fn change_sample() -> Outcome {
  var pages = open_pages(:writing)
  pages.write(1, :tile, "new".bytes)
  _ = pages.add(:tile, "added".bytes)
  pages.commit("third")
}

// Returns whether `change_sample` took effect, and expects all of it or none.
fn is_changed(access: Access) -> Bool {
  pages = open_pages(access)
  if pages.root() == "second".bytes {
    expect pages.read(1, :tile) == "old".bytes
    return false
  }

  expect pages.read(1, :tile) == "new".bytes and pages.read(2, :tile) == "added".bytes
  true
}

test "changes are dropped without a commit" {
  create_sample()
  var pages = open_pages(:writing)
  pages.write(1, :tile, "new".bytes)
  expect pages.read(1, :tile) == "new".bytes
  _ = take pages
  expect not is_changed(:reading)
}

test "freed pages are used again before the file grows" {
  create_sample()
  _ = change_sample()
  var pages = open_pages(:writing)
  pages.free(1)
  pages.free(2)
  _ = pages.commit("")
  var reopened = open_pages(:writing)
  expect [reopened.add(:node, []), reopened.add(:node, []), reopened.add(:node, [])] == [2, 1, 3]
}

test "a page that's damaged, missing or of another kind is refused" {
  create_sample()
  Fs.files["store/pages"][page.size + 9] ^= 1
  pages = open_pages(:reading)
  expect pages.read(0, :tile) fails Damaged { detail: "page 0 is of the wrong kind" }
  expect pages.read(1, :tile) fails Damaged { detail: "page 1 fails its checksum" }
  expect pages.read(2, :tile) fails Damaged { detail: "page 2 is missing" }
}

test "a page past the header's count is refused, though the file has it" {
  create_sample()
  header = copy Fs.files["store/pages"][..page.size]
  _ = change_sample()
  Fs.files["store/pages"] = concat([header, Fs.files["store/pages"][page.size..]])
  expect open_pages(:reading).read(2, :tile) fails Damaged { detail: "page 2 is missing" }
}

test "a store isn't created over another" {
  create_sample()
  expect create("store", "") fails io.Error { reason: :exists, .. }
  expect not is_changed(:reading)
}

test "a power cut at any point leaves all of a commit or none, and keeps one that returned" {
  create_sample()
  Disk.power_loss_after = each(0..16)
  has_returned = {
    _ = change_sample()
    true
  } catch _ {
    false
  }

  Disk.restart(each(0..10))

  seen_by_reader = is_changed(:reading)
  expect seen_by_reader or not has_returned
  expect is_changed(:writing) == seen_by_reader
  expect not Fs.files.has("store/journal")
}

// Fails one of the commit's writes or syncs, and returns whether it was committed all the same.
fn change_with_fault(changes_before: Int) -> Bool {
  Fs.failing_changes = [changes_before]
  _ = change_sample() catch _ { return false }
  expect Fs.failing_changes.is_empty()
  true
}

const changes_in_a_commit = 10

// A writer that fails to sync the folder leaves a journal that can be read, but isn't durable.
test "a power cut while a failed commit is being finished leaves all of it or none" {
  create_sample()
  is_committed = change_with_fault(each(0..changes_in_a_commit))
  Disk.power_loss_after = each(0..changes_in_a_commit)
  _ = open_pages(:writing) catch _ {}
  Disk.restart(each(0..6))
  expect is_changed(:reading) or not is_committed
}

// A failed sync loses the page that was added, and writing it again in place doesn't save it.
test "once a failed commit has been finished, it doesn't need its journal" {
  create_sample()
  _ = change_with_fault(each(0..changes_in_a_commit))
  seen_by_writer = is_changed(:writing)
  io.sync("store")
  Disk.restart(0)
  expect not Fs.files.has("store/journal") and is_changed(:reading) == seen_by_writer
}

test "a commit that a reader has seen survives a power cut" {
  create_sample()
  _ = change_with_fault(each(0..changes_in_a_commit))
  seen_by_reader = is_changed(:reading)
  Disk.restart(each(0..6))
  expect is_changed(:reading) or not seen_by_reader
}

fn leave_change_in_journal() {
  Disk.resize.answer_next(:failed(:full))
  expect change_sample() is :journaled(_)
}

test "a commit stands if its pages can't be put in place" {
  create_sample()
  leave_change_in_journal()
  expect is_changed(:reading) and is_changed(:writing)
}

test "a damaged journal is refused, and not dropped" {
  create_sample()
  leave_change_in_journal()
  Fs.files["store/journal"][20] ^= 1
  expect open_pages(each(Access.all)) fails Damaged { .. }
}

test "a journal that can't be read isn't taken to be missing" {
  create_sample()
  leave_change_in_journal()
  Fs.denied = ["store/journal"]
  expect open_pages(each(Access.all)) fails io.Error { reason: :denied, .. }
}

test "a store isn't created under a journal that another left" {
  create_sample()
  leave_change_in_journal()
  io.remove("store/pages")
  expect create("store", "") fails io.Error { reason: :exists, .. }
}

// Copying a store over an earlier copy of itself leaves that one's journal behind.
test "a journal that's left over from an earlier commit doesn't undo a later one" {
  create_sample()
  leave_change_in_journal()
  left_over = copy Fs.files["store/journal"]
  _ = open_pages(:writing).commit("fourth")
  Fs.files["store/journal"] = left_over
  expect open_pages(each(Access.all)) fails Damaged { .. }
}

test "reading needs no right to write, even with a journal" {
  create_sample()
  leave_change_in_journal()
  file_details.chmod("store/pages", 0o444)
  file_details.chmod("store/journal", 0o444)
  file_details.chmod("store", 0o555)
  expect open_pages(:writing) fails io.Error { reason: :denied, .. }
  expect is_changed(:reading)
}

// Whether nobody has committed since these pages were opened.
pub fn is_up_to_date(pages: Pager) -> Bool {
  page_file.read_page(pages.file, 0) == pages.header.page()
}

// Gives a file with an empty root the header that it would have had before there were stamps.
pub fn without_stamp(file: [u8]) -> List<u8> {
  header = Header { page_count: file.size / page.size, first_free: none, root: [] }
  concat([header.page().encode(0), file[page.size..]])
}

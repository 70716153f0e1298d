// A file of pages that changes in journaled commits. Changes stay in memory until the commit.
import io
import ./header { Header, new_stamp }
import ./journal { Journal }
import ./locking { Turn }
import ./page { Damaged, Page, Payload }
import ./page_file

pub type Access = reading | writing

pub type Pager {
  folder: io.Folder,
  file: io.File,
  turn: Turn,
  header: Header,
  // A reader's: the pages of a commit that's still in the journal, which stand in for the file's.
  unfinished: Map<page.Number, Page>,
  // A writer's: its changes so far.
  next_commit: Journal,
}

// After `journaled`, the commit is safe, and the next writer finishes putting its pages in place.
pub type Outcome = applied | journaled(io.Error)

const file_name = "pages"

// Fails with `exists` if the folder has pages already, or a journal that would be applied to them.
pub fn create(path: Path, root: [u8]) {
  folder = io.Folder.open_or_create(path)
  _turn = locking.to_create(folder)
  if journal.load(folder) is not none { fail io.error(path, :exists) }
  header = Header { page_count: 1, first_free: none, root, stamp: new_stamp() }
  folder.save_new(file_name, header.page().encode(0))
}

// The result stays the same folder, whatever its path comes to name.
pub fn open_folder(path: Path, access: Access) -> io.Folder {
  match access {
    :reading => io.Folder.open_to_read(path)
    :writing => io.Folder.open_to_edit(path)
  }
}

// Readers share the folder, and a writer has it alone, until the Pager is dropped. A reader looks
// through an unfinished commit's journal, and a writer finishes that commit.
pub fn Pager.open(take folder: io.Folder, access: Access) -> Pager {
  // A commit that's found is made durable before it's finished, as a new one would be.
  claim before io.File.resize(_, _) { access is :writing and journal.is_durable() }
  claim before io.File.write_at(_, _, _) { access is :writing and journal.is_durable() }

  // A journal that's found is neither finished nor looked through until it has been checked.
  claim before Journal.apply(_, _, _) { Journal.check_against returned _ }
  claim if succeeds {
    journal.load returned none or Journal.check_against returned _
  }

  // A writer never builds on a commit that's unfinished.
  claim if succeeds and access is :writing {
    journal.load returned none or Journal.apply returned _
  }

  // Nobody is shown a commit that could still be lost.
  claim if succeeds {
    journal.load returned none or journal.is_durable() or io.Folder.sync returned _
  }

  turn = match access {
    :reading => locking.to_read(folder, open_file(folder, access))
    :writing => locking.to_write(folder, open_file(folder, access))
  }

  // It's opened again, since whoever had the folder may have put another file in its place.
  file = open_file(folder, access)
  var left = journal.load(folder)
  if left is some(commit) { commit.check_against(file) }
  if access is :writing and left.take() is some(commit) {
    commit.save(folder)  // Its writer may have stopped before the journal was durable.
    commit.apply(folder, file)
  }

  // What a reader prints mustn't be undone by a power cut, and the journal's writer may have
  // stopped before its name was durable.
  if left is not none { folder.sync() }

  unfinished = left?.pages else Map()
  stored = unfinished.get(0) else page_file.read_page(file, 0)
  check_kind(stored, 0, :header)
  header = Header.decode(stored.payload) else fail Damaged { detail: "its header can't be read" }
  next_commit = Journal { pages_before: header.page_count, header_before: stored }
  Pager { folder, file, turn, header, unfinished, next_commit }
}

fn open_file(folder: io.Folder, access: Access) -> io.File {
  match access {
    :reading => folder.open(file_name)
    :writing => folder.open_to_write(file_name, create: false)
  }
}

fn check_kind(found: Page, number: page.Number, kind: page.Kind) {
  if found.kind != kind {
    fail Damaged { detail: "page {number} is of the wrong kind" }
  }
}

pub fn Pager.root(self) -> [u8] { @header.root }

pub fn Pager.page_count(self) -> page.Number { @header.page_count }

pub fn Pager.read(self, number: page.Number, kind: page.Kind) -> Payload {
  if number >= @header.page_count { fail Damaged { detail: "page {number} is missing" } }
  found = @latest(number)
  check_kind(found, number, kind)
  found.payload
}

fn Pager.latest(self, number: page.Number) -> Page {
  @next_commit.pages.get(number)
    else @unfinished.get(number)
    else page_file.read_page(@file, number)
}

// Fails if any page is damaged, even a free one.
pub fn Pager.read_every_page(self) {
  for number in 0..@header.page_count { _ = @latest(number) }
}

pub fn Pager.write(edit self, number: page.Number, kind: page.Kind, take payload: Payload) {
  require 0 < number < @header.page_count

  @next_commit.pages[number] = Page { kind, payload }
}

// Writes to a free page, or else to a new one, and returns its number.
pub fn Pager.add(edit self, kind: page.Kind, take payload: Payload) -> page.Number {
  number = @header.first_free else @header.page_count
  if @header.first_free is none {
    @header.page_count += 1
  } else {
    next = number_in(@read(number, :free))
    @header.first_free = if next == 0 { none } else { next }
  }

  @write(number, kind, payload)
  number
}

pub fn Pager.free(edit self, number: page.Number) {
  @write(number, :free, reference_to(@header.first_free else 0))
  @header.first_free = number
}

pub fn Pager.each_free_page<E>(self, visit: fn(page.Number) fails E) {
  var next = @header.first_free else 0
  while next != 0 {
    visit(next)
    next = number_in(@read(next, :free))
  }
}

// The bytes by which one page refers to another. No page refers to the header, so 0 means none.
pub fn reference_to(number: page.Number) -> List<u8> { copy u64(number).le_bytes()[..] }

pub const reference_size = 8

// Reads the reference at the start of `stored`.
pub fn number_in(stored: [u8]) -> page.Number {
  if stored.le64(0) is some(raw) and page.Number.of(raw) is some(number) { return number }
  fail Damaged { detail: "a page number can't be read" }
}

// Makes all the changes durable together, with a new root.
pub fn Pager.commit(take self, root: [u8]) -> Outcome {
  // No page is overwritten, and nothing counts as committed, until the journal has been saved.
  claim before io.File.write_at(_, _, _) { journal.is_durable() }
  claim if succeeds { journal.is_durable() }

  @header.root = root
  @header.stamp = new_stamp()
  @next_commit.pages[0] = @header.page()
  @next_commit.note_checksums(@file)
  @next_commit.save(@folder)
  @next_commit.apply(@folder, @file) catch e { return :journaled(e) }
  :applied
}

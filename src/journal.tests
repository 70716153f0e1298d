// Which pages a journal is used with. pager.tests has recovery from crashes.
import random
import system { FakeDisk }
import ./helpers/pagers { open_pages }
import ./pager { Access, Pager, without_stamp }

with Fs, Disk, FileInfo, FileControl = FakeDisk.new()

// A commit's new root and its journal, with the file of pages from before and after it.
data Commit { root: Text, journal: List<u8>, before: List<u8>, after: List<u8> }

// Makes a commit in a copy of a file.
fn commit_to(file: [u8], root: Str, change: fn(edit Pager) fails io.Error | Damaged) -> Commit {
  Fs.files["store/pages"] = file
  var pages = open_pages(:writing)
  change(edit pages)
  Disk.resize.answer_next(:failed(:full))
  expect pages.commit(root) is :journaled(_)
  saved = copy Fs.files["store/journal"]
  _ = open_pages(:writing)
  Commit { root, journal: saved, before: file, after: Fs.files["store/pages"] }
}

// Changes one page, and nothing that the header counts.
fn overwrite(file: [u8], number: page.Number, payload: Str) -> Commit {
  commit_to(file, "", (edit pages) => pages.write(number, :tile, payload.bytes))
}

fn add_pages(file: [u8], root: Str, count: Size) -> Commit {
  commit_to(file, root, (edit pages) => for _ in 0..count { _ = pages.add(:tile, []) })
}

// Returns the file of a new store, which has only its header.
fn empty_file(root: Str) -> List<u8> {
  io.remove_tree("store")
  pager.create("store", root)
  copy Fs.files["store/pages"]
}

// Returns the file of a new store that has three pages besides its header.
fn new_file() -> List<u8> { add_pages(empty_file(""), "", 3).after }

fn put_files(journal: [u8], pages: [u8]) {
  Fs.files["store/journal"] = journal
  Fs.files["store/pages"] = pages
}

fn expect_used(commit: Commit, pages: [u8]) {
  for access in Access.all {
    put_files(commit.journal, pages)
    expect open_pages(access).root() == commit.root.bytes
  }
}

fn expect_refused(journal: [u8], pages: [u8]) {
  for access in Access.all {
    put_files(journal, pages)
    expect open_pages(access) fails Damaged { detail: "its journal was written for other pages" }
    expect Fs.files["store/journal"] == journal and Fs.files["store/pages"] == pages
  }
}

// Each commit adds a page. The roots are the name and the number of commits so far.
fn first_commits(name: Str, count: Size) -> List<Commit> {
  var file = empty_file("{name} 0"), commits = List<Commit>()
  for number in 1..=count {
    commit = add_pages(file, "{name} {number}", 1)
    file = commit.after
    commits.push(commit)
  }

  commits
}

test "a journal is only used with the pages from just before or after its own commit" {
  (ours, theirs) = (first_commits("ours", 5), first_commits("theirs", 5))
  (stored, journaled) = (each(0..5), each(0..5))
  pages = ours[stored].before
  expect_refused(theirs[journaled].journal, pages)
  if journaled <= stored <= journaled + 1 {
    expect_used(ours[journaled], pages)
  } else {
    expect_refused(ours[journaled].journal, pages)
  }
}

test "among stores and copies that look alike, a journal is only used with its own" (seed: u64) {
  var rng = random.new(seed), files = List.filled_by(2, _ => new_file())
  var commits = List<(Size, Size, Commit)>()
  for step in 0..4 {
    before = rng.below(files.size)
    commit = overwrite(files[before], 1 + rng.below(3), "{step}")
    commits.push((before, files.size, commit))
    files.push(commit.after)
  }

  for (before, after, commit) in commits {
    for at, pages in files {
      if at == before or at == after {
        expect_used(commit, pages)
      } else {
        expect_refused(commit.journal, pages)
      }
    }
  }
}

test "a journal mends a header that was torn as it was written" {
  commit = add_pages(empty_file("first"), "second", 1)
  var pages = copy commit.before
  pages[20] ^= 1
  expect_used(commit, pages)
}

fn tear(take file: List<u8>, number: page.Number) -> List<u8> {
  file[number * page.size + 9] ^= 1
  file
}

test "a journal mends its own pages, whichever of them are old, new or torn" {
  file = new_file()
  commit = overwrite(file, 2, "new")
  var pages = List<u8>()
  for number in 0..4 {
    source = if number % 2 == 1 { file } else { each(file, commit.after, tear(file, number)) }
    pages.extend(source[number * page.size..(number + 1) * page.size])
  }

  expect_used(commit, pages)
  expect Fs.files["store/pages"] == commit.after
}

test "a torn header doesn't let in a journal that would overwrite another version's page" {
  file = new_file()
  (ours, theirs) = (overwrite(file, 2, "ours"), overwrite(file, 2, "theirs"))
  expect_refused(theirs.journal, tear(ours.after, 0))
}

test "a journal isn't used with a file that has no header and is too short to be its own" {
  commit = overwrite(new_file(), 2, "new")
  expect_refused(commit.journal, tear(commit.after, 0)[..each(0, 100, 3 * page.size)])
}

test "stores with no stamps are told apart by the pages that a journal would overwrite" {
  file = new_file()
  ours = without_stamp(overwrite(file, 2, "ours").after)
  theirs = without_stamp(overwrite(file, 2, "theirs").after)
  commit = overwrite(theirs, 2, "next")
  expect_refused(commit.journal, ours)
  expect_used(commit, theirs)
}

test "a journal of format 1 isn't used with stamped pages, though their count fits" {
  file = new_file()
  Journal { pages_before: 4 }.save(pager.open_folder("store", :writing))
  expect_refused(copy Fs.files["store/journal"], file)
}

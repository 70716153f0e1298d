// The journal holds one commit, from the moment that it's made until its pages are in their places.
// It also says which pages it was written for, since files can be copied from one map to another.
import bytes { Bytes }
import crc
import io
import ./header { Header }
import ./page { Damaged, Page }
import ./page_file

// FORMATS.md lists the formats that lack some of these fields.
pub data Journal {
  pages_before: page.Number,              // How many pages there were.
  header_before: Page? = none,            // The page 0 that the commit replaces, from format 2 on.
  pages: Map<page.Number, Page> = Map(),  // Every page that it changes or adds.
  // The checksum of each page that it overwrites, from format 4 on.
  checksums_before: Map<page.Number, List<u8>> = Map(),
}

Journal is Bytes { is_saved = true }

const file_name = "journal"

// The file ends with a checksum of the rest.
const checksum_size = 4

pub spec fn is_durable() -> Bool {
  any io.Folder.save(_, _, _, _, durable) returned _ { durable }
}

// This is the commit point: the file appears whole or not at all.
pub fn Journal.save(self, folder: io.Folder) {
  claim if succeeds { is_durable() }

  var stored = bytes.encode(self)
  stored.put_le32(crc.crc32c(0, stored))
  folder.save(file_name, stored)
}

pub fn load(folder: io.Folder) -> Journal? {
  // Only a journal that isn't there is passed over.
  claim if succeeds and result is none { io.Folder.read failed io.Error { reason: :missing, .. } }

  stored = folder.read(file_name) catch io.Error { reason: :missing, .. } { return none }
  journal = decode(stored) else fail Damaged { detail: "its journal can't be read" }
  journal
}

fn decode(stored: [u8]) -> Journal? {
  body = try stored.slice(0, stored.size - checksum_size)
  if stored.le32(body.size) != crc.crc32c(0, body) { return none }
  bytes.try_decode<Journal>(body)
}

// Writes the pages to their places, and then removes the journal. It's safe to repeat.
pub fn Journal.apply(self, folder: io.Folder, file: io.File) {
  // The journal is only removed once the pages are durable.
  claim before io.Folder.remove(_, _, _) { io.File.sync returned _ }
  claim before io.File.write_at(_, _, _) { io.File.sync never called }
  claim before io.File.sync(_) { io.File.write_at.calls.size == @pages.size }

  // The file is cut back before any page is written.
  claim before io.File.write_at(_, _, _) {
    last io.File.resize(_, size) returned _ and size == @pages_before * page.size
  }

  // Space that the file gained before a failed sync can stay lost until it's cut off.
  file.resize(@pages_before * page.size)
  for number in @pages.keys().sorted() {
    file.write_at(number * page.size, @pages[number].encode(number))
  }

  file.sync()

  // If a power cut brings it back, it's applied again, and the next commit replaces it for good.
  folder.remove(file_name, durable: false)
}

// Notes what the commit is about to overwrite, for `check_against`.
pub fn Journal.note_checksums(edit self, file: io.File) {
  for number in @pages.keys() {
    if number < @pages_before {
      @checksums_before[number] = page_file.read_checksum(file, number)
    }
  }
}

// Copying one map over another can leave a journal that would undo or garble its commits. A stamped
// header tells. But it may be torn or have no stamp, so the other pages have to fit too.
pub fn Journal.check_against(self, file: io.File) {
  if not (@fits_header(file) and @fits_overwritten_pages(file)) {
    fail Damaged { detail: "its journal was written for other pages" }
  }
}

// Whether page 0 may be from just before or after the commit.
fn Journal.fits_header(self, file: io.File) -> Bool {
  // A torn header says nothing, but no crash leaves the file shorter than it was.
  found = read_unless_torn(file, 0) else return file.size() >= @pages_before * page.size
  @pages.get(0) == found or @starts_from(found)
}

fn Journal.starts_from(self, found: Page) -> Bool {
  match @header_before {
    some(before) => before == found
    // A journal of format 1 has no more than this to go by.
    none => Header.decode(found.payload) is some(stored)
      and stored.stamp is none
      and stored.page_count == @pages_before
  }
}

// Whether each of them is from just before or after the commit, or is torn.
fn Journal.fits_overwritten_pages(self, file: io.File) -> Bool {
  @checksums_before.all((number, before) => {
    found = read_unless_torn(file, number) else return true
    found == @pages.get(number) or page_file.read_checksum(file, number) == before
  })
}

// A power cut may have torn any page that a journal has, and the journal mends it.
fn read_unless_torn(file: io.File, number: page.Number) -> Page? {
  page_file.read_page(file, number) catch Damaged(_) { none }
}

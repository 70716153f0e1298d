// The journal holds one commit, from the moment that it's made until its pages are in their places.
import bytes { Bytes }
import crc
import io
import ./page { Damaged, Page }

// `pages` has every page that the commit changes or adds, and `pages_before` is how many there
// were. `header_before` is the page 0 that it replaces, which the first version didn't save.
// `checksums_before` has the checksum of each page that it overwrites, unless it's an older
// program's.
pub data Journal {
  pages_before: page.Number,
  header_before: Page? = none,
  pages: Map<page.Number, Page> = Map(),
  checksums_before: Map<page.Number, List<u8>> = Map(),
}

Journal is Bytes { is_saved = true }

const file_name = "journal"

pub spec fn is_durable() -> Bool {
  any io.Folder.save(_, _, _, _, durable) returned _ { durable }
}

// This is the commit point: the file appears whole or not at all.
pub fn Journal.save(self, folder: io.Folder) {
  claim if succeeds { is_durable() }

  var stored = bytes.encode(self)
  stored.put_le32(crc.crc32c(0, stored))
  folder.save(file_name, stored)
}

pub fn load(folder: io.Folder) -> Journal? {
  // Only a journal that isn't there is passed over.
  claim if succeeds and result is none { io.Folder.read failed io.Error { reason: :missing, .. } }

  stored = folder.read(file_name) catch io.Error { reason: :missing, .. } { return none }
  journal = decode(stored) else fail Damaged { detail: "its journal can't be read" }
  journal
}

fn decode(stored: [u8]) -> Journal? {
  body = try stored.slice(0, stored.size - 4)
  if stored.le32(body.size) != crc.crc32c(0, body) { return none }
  bytes.try_decode<Journal>(body)
}

// Writes the pages to their places, and then removes the journal. It's safe to repeat.
pub fn Journal.apply(self, folder: io.Folder, file: io.File) {
  // The journal is only removed once the pages are durable.
  claim before io.Folder.remove(_, _, _) { io.File.sync returned _ }
  claim before io.File.write_at(_, _, _) { io.File.sync never called }
  claim before io.File.sync(_) { io.File.write_at.calls.size == @pages.size }

  // The file is cut back before any page is written.
  claim before io.File.write_at(_, _, _) {
    last io.File.resize(_, size) returned _ and size == @pages_before * page.size
  }

  // Space that the file gained before a failed sync can stay lost until it's cut off.
  file.resize(@pages_before * page.size)
  for number in @pages.keys().sorted() {
    file.write_at(number * page.size, @pages[number].encode(number))
  }

  file.sync()

  // If a power cut brings it back, it's applied again, and the next commit replaces it for good.
  folder.remove(file_name, durable: false)
}

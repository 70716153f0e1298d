// Page 0, which says where everything else is.
import bytes
import ./page { Page }

pub data Header {
  page_count: page.Number,
  first_free: page.Number?,  // Each free page holds the number of the next one.
  root: List<u8>,            // This is the data of the pager's caller.
  // It's drawn afresh for each commit, so that only copies of one version have the same header.
  // It's none before format 4 (FORMATS.md).
  stamp: List<u8>? = none,
}

Header is bytes.Bytes { is_saved = true }

pub fn new_stamp() -> List<u8> { Random.bytes(16) }

pub fn Header.page(self) -> Page { Page { kind: :header, payload: bytes.encode(self) } }

pub fn Header.decode(payload: [u8]) -> Header? { bytes.try_decode<Header>(payload) }

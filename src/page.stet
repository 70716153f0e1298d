// The layout of a page on disk: a checksum, a kind, the payload's size and the payload.
import crc

pub const size = 4096
pub const checksum_size = 4
const kind_at = checksum_size
const payload_size_at = kind_at + 1
const header_size = payload_size_at + 2
pub const capacity = size - header_size

// A page's offset has to fit in the range that files allow.
pub type Number = Int where 0 <= it < 1 << 50
pub type Payload = List<u8> where it.size <= capacity

// A page on disk has its kind's position in this list, so add new kinds at the end.
pub type Kind = header | free | tile | node | overflow

pub data Page { kind: Kind, payload: Payload }

// The files don't hold what this program wrote.
pub data Damaged { detail: Text }

pub Damaged is Shown {
  fn text(self) -> Text { "the map is damaged: {@detail}" }
}

pub fn Page.encode(self, number: Number) -> List<u8> {
  var body: List<u8> = [u8(Int(@kind))]
  body.put_le16(u16(@payload.size))
  body.extend(@payload)
  body.grow_to(size - checksum_size, 0)
  concat([checksum(number, body).le_bytes(), body])
}

pub fn Page.decode(number: Number, stored: [u8]) -> Page? {
  require stored.size == size

  if stored.le32(0) != checksum(number, stored[checksum_size..]) { return none }
  kind = try Kind.all.get(stored[kind_at])
  payload = try stored.slice(header_size, header_size + Int(try stored.le16(payload_size_at)))
  Page { kind, payload }
}

// The number counts too, so that a page in the wrong place is noticed.
fn checksum(number: Number, body: [u8]) -> u32 {
  crc.crc32c(crc.crc32c(0, u64(number).le_bytes()), body)
}

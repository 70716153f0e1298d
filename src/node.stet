// The layout of one node of a B+ tree, which can be searched without being taken apart.
//
// A node is a byte that says whether it's a leaf, a count, a slot for each entry, and then the
// values. A slot has the entry's key, and the offset at which its value ends.
import ./page { Payload }

const header_size = 3
const key_size = 8
const slot_size = key_size + 2

// How many bytes of entries fit in a node.
pub const capacity = page.capacity - header_size

pub type Key = Int where it >= 0

pub data Entry { key: Key, value: List<u8> }

pub fn Entry.stored_size(self) -> Int { slot_size + @value.size }

pub data Node { stored: Payload }

// The entries have to be in order of their keys, and to fit.
pub fn Node.of(is_leaf: Bool, entries: [Entry]) -> Node {
  var stored: List<u8> = [u8(is_leaf)]
  stored.put_le16(u16(entries.size))
  var end = header_size + entries.size * slot_size
  for entry in entries {
    end += entry.value.size
    stored.put_le64(u64(entry.key))
    stored.put_le16(u16(end))
  }

  for entry in entries { stored.extend(entry.value) }

  Node { stored }
}

pub fn Node.is_leaf(self) -> Bool { @stored[0] == 1 }

pub fn Node.size(self) -> Size { @stored.load_le16(1) }

pub fn Node.key(self, index: Size) -> Key { Key(@stored.load_le64(slot_start(index))) }

pub fn Node.value(self, index: Size) -> [u8] {
  start = if index == 0 { slot_start(@size()) } else { @value_end(index - 1) }
  @stored[start..@value_end(index)]
}

fn Node.value_end(self, index: Size) -> Int { @stored.load_le16(slot_start(index) + key_size) }

fn slot_start(index: Size) -> Int { header_size + index * slot_size }

pub fn Node.entries(self) -> List<Entry> {
  List.filled_by(@size(), index => Entry { key: @key(index), value: @value(index) })
}

// Returns the last entry whose key is at most `key`, or else the first entry.
pub fn Node.index_for(self, key: Key) -> Size {
  var low = 0, high = @size()
  while high - low > 1 {
    middle = (low + high) / 2
    if @key(middle) <= key { low = middle } else { high = middle }
  }

  low
}

// A hash table that holds only ids, at four bytes each. Its owner keeps what they stand for.
import ./steps { Id }

// A slot is zero if it's empty. Otherwise its low bits are an id plus one, and the bits that are
// left over are those of the hash, which spares nearly every look at the wrong item.
pub type IdTable { slots: List<u32>, mask: u32 }

// It has room for the ids below `capacity`.
pub fn IdTable.new(capacity: Size) -> IdTable {
  size = 1 << u64(capacity + capacity / 2 + 1).bit_width()
  IdTable { slots: List.filled(size, 0), mask: u32(size - 1) }
}

pub fn IdTable.capacity(self) -> Size { @slots.size / 3 * 2 }

pub inline fn IdTable.prefetch(self, hash: u32) { @slots.prefetch(hash & @mask) }

pub inline fn IdTable.has(self, hash: u32, is_match: fn(Id) -> Bool) -> Bool {
  var at = hash & @mask
  while @slots[at] != 0 {
    if (@slots[at] ^ hash) <= @mask and is_match((@slots[at] & @mask) - 1) { return true }
    at = (at +% 1) & @mask
  }

  false
}

pub inline fn IdTable.add(edit self, hash: u32, id: Id) {
  require id < @mask

  var at = hash & @mask
  while @slots[at] != 0 { at = (at +% 1) & @mask }
  @slots[at] = (hash & ~@mask) | (id + 1)
}

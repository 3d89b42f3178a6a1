test "a full table has just the ids that were added, even if hashes are equal" (
  hashes: List<u32>,
  kept_bits: u32,
) {
  var table = IdTable(hashes.size)
  expect table.capacity() >= hashes.size
  for id, hash in hashes {
    expect not table.has(hash & kept_bits, found => found == id)
    table.add(hash & kept_bits, u32(id))
  }

  for id, hash in hashes { expect table.has(hash & kept_bits, found => found == id) }
  expect not table.has(kept_bits, found => found >= hashes.size)
}

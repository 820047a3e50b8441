// A quick first look for repeated rows, so that a table with few of them is spared a set of them
// all.

// So about one hash in this many is suspected wrongly.
const slots_per_hash = 8

// Whether each hash may be in the list more than once. It's never false for one that is.
pub fn suspects(hashes: [u64]) -> List<Bool> {
  var counts = List.filled(hashes.size * slots_per_hash, u8(0))
  slots = hashes.map(hash => Int(hash % u64(counts.size)))
  for slot in slots {
    if counts[slot] < 2 { counts[slot] += 1 }
  }

  slots.map(slot => counts[slot] > 1)
}

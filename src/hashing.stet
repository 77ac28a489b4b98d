// A perfect hash, which gives each of a node's keys a slot of its own, without a branch.
//
// A key's hash picks a bucket. Each bucket has a pilot, a byte that was chosen to send the bucket's
// keys to slots that no other key has. This is the method of Pibiri and Trani's PTHash.

must not panic

const golden_ratio: u64 = 0x9e37_79b9_7f4a_7c15

pub data Shape { seed: u8, slot_count: u32 }

pub inline fn Shape.bucket_count(self) -> Size { Int(@slot_count) / 2 + 1 }

pub data Hash { bucket: u32, rest: u64 }

pub inline fn Shape.hash(self, key: u64) -> Hash {
  mixed = key *% (golden_ratio *% (2 * u64(@seed) + 1))
  Hash { bucket: scale(mixed, @slot_count / 2 + 1), rest: mixed *% 0xd6e8_feb8_6659_fd93 }
}

// Returns the only slot that could have a key, given its bucket's pilot.
pub inline fn Shape.slot(self, rest: u64, pilot: u8) -> u32 {
  scale(rest *% u64(pilot), @slot_count)
}

// Returns a number below the count, from the high bits of a hash.
inline fn scale(bits: u64, count: u32) -> u32 {
  claim result < max(1, count)

  u32(((bits >> 32) * u64(count)) >> 32)
}

// An ordinary hash, for text of any size. It's part of the format, so it mustn't change.
pub fn hash_bytes(bytes: [u8]) -> u32 {
  var hash = u64(bytes.size)
  for at in 0..bytes.size by 8 {
    hash = (hash.rotate_left(29) ^ bytes[at..].load_le64_padded()) *% golden_ratio
  }

  u32(hash >> 32)
}

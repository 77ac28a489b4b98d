// A perfect hash, which gives each of a node's keys a slot of its own, without a branch.
//
// A key's hash picks a bucket. Each bucket has a pilot, a byte that was chosen to send the bucket's
// keys to slots that no other key has. This is the method of Pibiri and Trani's PTHash.

const golden_ratio: u64 = 0x9e37_79b9_7f4a_7c15

pub data Shape { seed: u8, slot_count: u32 }

pub inline fn Shape.bucket_count(self) -> Size { Int(@slot_count) / 2 + 1 }

pub data Hash { bucket: Size, rest: u64 }

pub inline fn Shape.hash(self, key: u64) -> Hash {
  mixed = key *% (golden_ratio *% (2 * u64(@seed) + 1))
  Hash { bucket: scale(mixed, @slot_count / 2 + 1), rest: mixed *% 0xd6e8_feb8_6659_fd93 }
}

// Returns the only slot that could have a key, given its bucket's pilot.
pub inline fn Shape.slot(self, rest: u64, pilot: u8) -> Size {
  scale(rest *% u64(pilot), @slot_count)
}

// Returns a number below the count, from the high bits of a hash.
inline fn scale(bits: u64, count: u32) -> Size { Int(((bits >> 32) * u64(count)) >> 32) }

// An ordinary hash, for text of any size. It's part of the format, so it mustn't change.
pub fn hash_bytes(bytes: [u8]) -> u32 {
  var hash = u64(bytes.size)
  for at in 0..bytes.size by 8 {
    hash = (hash.rotate_left(29) ^ bytes[at..].load_le64_padded()) *% golden_ratio
  }

  u32(hash >> 32)
}

// Finds perfect hashes, and keeps its lists from one to the next.
pub type Arranger {
  pub readonly pilots: List<u8> = [],
  pub readonly slots: List<u32?> = [],  // The index of the key that each slot has.
  members: List<Member> = [],           // The keys, bucket by bucket.
  bounds: List<u32> = [],               // Where each bucket starts among the members.
}

data Member { rest: u64, index: u32 }

pub fn Arranger.new() -> Arranger { Arranger {} }

// Takes distinct keys. Returns none if they need more slots than a u32 can count.
pub fn Arranger.arrange(edit self, keys: [u64]) -> Shape? {
  var shape = Shape { seed: 0, slot_count: try u32.of(keys.size + keys.size / 16) }
  while not @try_shape(keys, shape) {
    shape.seed +%= 1
    if shape.seed % 4 == 0 {
      shape.slot_count = try shape.slot_count.checked_add(shape.slot_count / 16 + 1)
    }
  }

  shape
}

fn Arranger.try_shape(edit self, keys: [u64], shape: Shape) -> Bool {
  largest = @fill_buckets(keys, shape)
  refill(edit @pilots, shape.bucket_count(), 0)
  refill(edit @slots, shape.slot_count, none)

  // The largest buckets are the hardest to place, so they go in while there's the most room.
  for size in reverse 1..=largest {
    for bucket in 0..shape.bucket_count() {
      (start, end) = (@bounds[bucket], @bounds[bucket + 1])
      if end - start != size { continue }
      @pilots[bucket] = place(@members[start..end], shape, edit @slots) else return false
    }
  }

  true
}

// Sorts the keys by bucket, and returns the size of the largest.
fn Arranger.fill_buckets(edit self, keys: [u64], shape: Shape) -> u32 {
  refill(edit @bounds, shape.bucket_count() + 1, 0)
  for key in keys { @bounds[shape.hash(key).bucket] += 1 }
  largest = @bounds.max() else 0
  for bucket in 1..@bounds.size { @bounds[bucket] += @bounds[bucket - 1] }

  refill(edit @members, keys.size, Member { rest: 0, index: 0 })
  for index, key in keys {
    hash = shape.hash(key)
    @bounds[hash.bucket] -= 1
    @members[@bounds[hash.bucket]] = Member { rest: hash.rest, index: u32(index) }
  }

  largest
}

// Puts a bucket's keys in free slots, and returns the pilot that sends them there.
fn place(members: [Member], shape: Shape, edit slots: [u32?]) -> u8? {
  for number in 1..256 {
    pilot = u8(number)
    var placed = 0
    for member in members {
      edit slot = slots[shape.slot(member.rest, pilot)]
      if slot is not none { break }
      slot = member.index
      placed += 1
    }

    if placed == members.size { return pilot }
    for member in members[..placed] { slots[shape.slot(member.rest, pilot)] = none }
  }

  none
}

fn refill<T: Plain>(edit items: List<T>, size: Size, value: T) {
  items.clear()
  items.grow_by(size, value)
}

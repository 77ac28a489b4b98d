// Finds the perfect hash (hashing.stet) for a node's keys.

import ./hashing { Shape }

// Its lists are kept from one node to the next.
pub type Arranger {
  pub readonly pilots: List<u8> = [],
  pub readonly slots: List<u32?> = [],  // The index of the key that each slot has.
  members: List<Member> = [],           // The keys, bucket by bucket.
  bounds: List<u32> = [],               // Where each bucket starts among the members.
}

data Member { rest: u64, index: u32 }

pub fn Arranger.new() -> Arranger { Arranger {} }

// Takes distinct keys. Returns none if they need more slots than a u32 can count.
pub fn Arranger.arrange(edit self, keys: [u64]) -> Shape? {
  var shape = Shape { seed: 0, slot_count: try u32.of(keys.size + keys.size / 16) }
  while not @try_shape(keys, shape) {
    shape.seed +%= 1
    if shape.seed % 4 == 0 {
      shape.slot_count = try shape.slot_count.checked_add(shape.slot_count / 16 + 1)
    }
  }

  shape
}

fn Arranger.try_shape(edit self, keys: [u64], shape: Shape) -> Bool {
  largest = @fill_buckets(keys, shape)
  refill(edit @pilots, shape.bucket_count(), 0)
  refill(edit @slots, shape.slot_count, none)

  // The largest buckets are the hardest to place, so they go in while there's the most room.
  for size in reverse 1..=largest {
    for bucket in 0..shape.bucket_count() {
      (start, end) = (@bounds[bucket], @bounds[bucket + 1])
      if end - start != size { continue }
      @pilots[bucket] = place(@members[start..end], shape, edit @slots) else return false
    }
  }

  true
}

// Sorts the keys by bucket, and returns the size of the largest.
fn Arranger.fill_buckets(edit self, keys: [u64], shape: Shape) -> u32 {
  refill(edit @bounds, shape.bucket_count() + 1, 0)
  for key in keys { @bounds[shape.hash(key).bucket] += 1 }
  largest = @bounds.max() else 0
  for bucket in 1..@bounds.size { @bounds[bucket] += @bounds[bucket - 1] }

  refill(edit @members, keys.size, Member { rest: 0, index: 0 })
  for index, key in keys {
    hash = shape.hash(key)
    @bounds[hash.bucket] -= 1
    @members[@bounds[hash.bucket]] = Member { rest: hash.rest, index: u32(index) }
  }

  largest
}

// Puts a bucket's keys in free slots, and returns the pilot that sends them there.
fn place(members: [Member], shape: Shape, edit slots: [u32?]) -> u8? {
  for number in 1..256 {
    pilot = u8(number)
    var placed = 0
    for member in members {
      edit slot = slots[shape.slot(member.rest, pilot)]
      if slot is not none { break }
      slot = member.index
      placed += 1
    }

    if placed == members.size { return pilot }
    for member in members[..placed] { slots[shape.slot(member.rest, pilot)] = none }
  }

  none
}

fn refill<T: Plain>(edit items: List<T>, size: Size, value: T) {
  items.clear()
  items.grow_by(size, value)
}

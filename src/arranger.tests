fn check(edit arranger: Arranger, keys: [u64]) -> Shape {
  shape = arranger.arrange(keys) else panic("there are few keys")
  for index, key in keys {
    hash = shape.hash(key)
    expect arranger.slots[shape.slot(hash.rest, arranger.pilots[hash.bucket])] == u32(index)
  }

  expect arranger.slots.count(slot => slot is not none) == keys.size
  shape
}

test "each key is found in a slot of its own" (sets: List<Set<u64>>) {
  var arranger = Arranger.new()
  for keys in sets { _ = check(edit arranger, keys.keys()) }
}

test "keys that differ in only a few bytes waste few slots" {
  count = each(1, 2, 5, 17, 256, 4000)
  shift = each(0, 32)
  keys = List.filled_by(count, n => u64(n.hex(4).bytes.load_le32(0)) << shift)
  var arranger = Arranger.new()
  expect check(edit arranger, keys).slot_count <= count + count / 6 + 1
}

test "keys that differ only in their last byte are told apart" {
  var arranger = Arranger.new()
  _ = check(edit arranger, List.filled_by(each(2, 127, 256), n => u64(n) << 56))
}

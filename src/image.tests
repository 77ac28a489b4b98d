import ./header { Format }
import ./image_helpers { image_of }
import ./names { driver_name }

test "the layout, worked by hand" {
  header: List<u8> = [39, 0, 0, 0, 0, 0, 0, 0, 2, 0, 0, 0, 1, 0, 0, 0, 2, 0, 0, 0]
  bounds: List<u8> = [36, 0, 0, 0, 37, 0, 0, 0, 39, 0, 0, 0]
  expect image_of(["a", "bc"]) == concat(["DDM1", header, bounds, "abc"])
}

test "the header and the names read back" {
  bytes = image_of(["", "snd", "écran"])
  image = Image.open(bytes)
  expect image.header.encode() == bytes[..Format.ddm1.header_size]
  expect [u32(0), 1, 2].map(driver => driver_name(image, driver)) == ["", "snd", "écran"]
}

test "other files are refused" {
  expect Image.open("") fails :unknown_format
  expect Image.open("alias pci:v00008086d* e1000") fails :unknown_format
}

test "an image that's cut short or has grown is refused" {
  bytes = image_of(["a", "bc"])
  expect Image.open(bytes[..each(Format.ddm1.header_size..bytes.size)]) fails :wrong_size(39)
  expect Image.open(bytes + [0]) fails :wrong_size(39)
}

test "a header can't ask for more scratch space than its image could need" {
  var bytes = image_of(["a"])
  bytes.store_le32(each(8, 12, 16, 20), 1000)
  expect Image.open(bytes) fails :impossible_header
}

test "a later format's header reads back, and can't ask for too much either" {
  (format, magic, size, mark_count): (Format, Str, Size, u32) =
    each((:ddm2, "DDM2", 36, 0), (:ddm3, "DDM3", 40, 5), (:ddm4, "DDM4", 40, 5))
  header = Header {
    format,
    size: 44,
    root: 40,
    driver_count: 1,
    slot_count: 2,
    max_steps: 4,
    leaves: 41,
    max_searches: 3,
    max_matches: 1,
    mark_count,
  }

  var bytes = header.encode()
  expect bytes.size == size and format.header_size == size
  bytes.grow_to(44, 0)
  expect bytes.starts_with(magic) and Image.open(bytes).header == header

  bytes.store_le32(each(24, 28, 32, size - 4), 45)
  expect Image.open(bytes) fails :impossible_header
}

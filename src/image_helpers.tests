import ./header { Format, Header }
import ./label { padding_size }
import ./names { encode_names }

// Returns a part of an image, followed by the padding that lets it be read.
pub fn padded_image(bytes: [u8], padding: Size = padding_size) -> List<u8> {
  concat([bytes, List.filled(padding, u8(0))])
}

// Returns an image with these names and no nodes.
pub fn image_of(names: [Str]) -> List<u8> {
  encoded = encode_names(names, Format.ddm1.header_size) else panic("the names are short")
  header = Header {
    format: :ddm1,
    size: u32(Format.ddm1.header_size + encoded.size),
    root: 0,
    driver_count: u32(names.size),
    slot_count: 1,
    max_steps: 2,
    max_matches: u32(names.size),
  }

  header.encode() + encoded
}

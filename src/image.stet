// The layout of a whole image. Numbers are little-endian.
//
//   header   the format, and where the other parts are (header.stet)
//   names    of the drivers (names.stet)
//   index    of the names (name_index.stet)
//   nodes    each after its children (writer.stet)
//   leaves   each distinct leaf and tail once (leaf.stet)
//   padding
//
// That's what `pack` writes. header.stet says how older images differ.
//
// There's no checksum, since testing one would mean reading the whole image.

must not panic

import ./errors { BadImage }
import ./header { Header }

pub type Image { pub readonly bytes: [u8], pub readonly header: Header }
  where header.max_matches <= header.driver_count < 1 << 30

// Reads only the header. The rest is checked as lookups reach it.
pub fn Image.open(bytes: [u8]) -> Image fails BadImage {
  header = Header.decode(bytes) else fail :unknown_format
  if header.size != bytes.size { fail :wrong_size(header.size) }
  if not header.is_possible() { fail :impossible_header }
  Image { bytes, header }
}

// Puts a list of rules together as one image.

import ../image { Header, encode_names, header_size, max_steps_per_byte }
import ./node { padding_size }
import ../pattern { tokenize }
import ./tree { Entry }

// A driver's claim to the devices whose whole identity matches a pattern. In the pattern, `?` is
// any one character and `*` is any number of them. `\?`, `\*` and `\\` are those characters
// themselves.
pub data Rule { pattern: Text, driver: Text }

pub type BadRules =
  | bad_escape(rule: Size, offset: Size)  // The rule's index, and the byte of its pattern.
  | too_large                             // The image's numbers wouldn't fit in 32 bits.

BadRules is Shown {
  fn text(self) -> Text {
    match self {
      :bad_escape(rule, offset) =>
        "the backslash at byte {offset} of rule {rule} has to be followed by *, ? or a backslash"
      :too_large => "the rules are too large for one image"
    }
  }
}

pub fn pack(rules: [Rule]) -> List<u8> fails BadRules {
  var names = rules.map(rule => rule.driver[..]).sorted()
  names.dedup()
  entries = entries_for(rules, names)

  var bytes = List.filled(header_size, u8(0))
  bytes.append(encode_names(names) else fail :too_large)
  nodes = tree.write(entries, edit bytes) catch image.TooLarge(_) { fail :too_large }
  bytes.grow_by(padding_size, 0)

  header = Header {
    size: u32.of(bytes.size) else fail :too_large,
    root: nodes.root,
    driver_count: u32(names.size),
    slot_count: nodes.slot_count,
    max_steps: u32.of(min(nodes.max_steps, max_steps_per_byte * bytes.size)) else fail :too_large,
  }

  bytes[..header_size].copy_from(header.encode())
  bytes
}

fn entries_for(rules: [Rule], sorted_names: [Str]) -> List<Entry> fails BadRules {
  var entries = List<Entry>()
  for index, rule in rules {
    tokens = tokenize(rule.pattern) catch e { fail :bad_escape(index, e.offset) }
    driver = u32(sorted_names.partition_point(name => name < rule.driver))
    entries.push(Entry { tokens, driver })
  }

  entries
}

// Puts a list of rules together as one image.

import ./node { driver_bits_for }
import ./image { Header, SecondPart, TooLarge, encode_names, header_size }
import ./label { padding_size }
import ./name_index { Layout }
import ./pattern { tokenize }
import ./tree { Entry }

// A driver's claim to the devices whose whole identity matches a pattern. In the pattern, `?` is
// any one character and `*` is any number of them. `\?`, `\*` and `\\` are those characters
// themselves.
pub data Rule { pattern: Text, driver: Text }

pub type BadRules =
  | bad_escape(rule: Size, offset: Size)  // The rule's index, and the byte of its pattern.
  | too_large                             // The image's numbers wouldn't fit in 32 bits.

BadRules is Shown {
  fn text(self) -> Text {
    match self {
      :bad_escape(rule, offset) =>
        "the backslash at byte {offset} of rule {rule} has to be followed by *, ? or a backslash"
      :too_large => "the rules are too large for one image"
    }
  }
}

pub fn pack(rules: [Rule]) -> List<u8> fails BadRules {
  var names = rules.map(rule => rule.driver[..]).sorted()
  names.dedup()

  var patterns = List<List<u8>>()
  for index, rule in rules {
    patterns.push(tokenize(rule.pattern) catch e { fail :bad_escape(index, e.offset) })
  }

  var entries = List.filled_by(rules.size, index => {
    driver = u32(names.partition_point(name => name < rules[index].driver))
    Entry { tokens: patterns[index], driver }
  })

  entries.sort_by(entry => (entry.tokens, entry.driver))
  entries.dedup()
  write_image(entries, names) catch _ { fail :too_large }
}

fn write_image(entries: [Entry], names: [Str]) -> List<u8> fails TooLarge {
  var bytes = List.filled(header_size, u8(0))
  bytes.append(encode_names(names, header_size) else fail TooLarge {})
  driver_count = u32(names.size)
  bytes.append(Layout.new(driver_count).encode(names))
  nodes = tree.write(entries, driver_bits_for(driver_count), edit bytes)
  leaves = narrow(bytes.size)
  bytes.extend(nodes.leaves.bytes)
  bytes.grow_by(padding_size, 0)

  header = Header {
    size: narrow(bytes.size),
    root: nodes.root,
    driver_count,
    slot_count: nodes.leaves.slot_count,
    max_steps: narrow(nodes.demand.steps),
    second: SecondPart {
      leaves,
      max_searches: narrow(nodes.demand.searches),
      max_matches: narrow(min(nodes.demand.matches, driver_count)),
    },
  }

  bytes[..header_size].copy_from(header.encode())
  bytes
}

fn narrow(number: Int) -> u32 fails TooLarge { u32.of(number) else fail TooLarge {} }

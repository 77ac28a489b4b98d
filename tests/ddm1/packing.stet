// Packs rules in DDM1, as the package used to, for the tests that those images still work.

import ./tree { Entry }
import /src/ddm1/node { padding_size }
import /src/errors
import /src/header { Format, Header, max_steps_per_byte }
import /src/names { encode_names }
import /src/packing { BadRules, Rule }
import /src/pattern { set_open, tokenize }

pub fn pack(rules: [Rule]) -> List<u8> fails BadRules {
  var names = rules.map(rule => rule.driver[..]).sorted()
  names.dedup()
  entries = entries_for(rules, names)

  var bytes = List.filled(Format.ddm1.header_size, u8(0))
  bytes.append(encode_names(names, Format.ddm1.header_size) else fail :too_large)
  nodes = tree.write(entries, edit bytes) catch errors.TooLarge(_) { fail :too_large }
  bytes.grow_by(padding_size, 0)

  header = Header {
    format: :ddm1,
    size: u32.of(bytes.size) else fail :too_large,
    root: nodes.root,
    driver_count: u32(names.size),
    slot_count: nodes.slot_count,
    max_steps: u32.of(min(nodes.max_steps, max_steps_per_byte * bytes.size)) else fail :too_large,
    max_matches: u32(names.size),
  }

  bytes[..Format.ddm1.header_size].copy_from(header.encode())
  bytes
}

fn entries_for(rules: [Rule], sorted_names: [Str]) -> List<Entry> fails BadRules {
  var entries = List<Entry>()
  for index, rule in rules {
    tokens = tokenize(rule.pattern) catch _ { panic("rule {index} has a bad pattern") }
    if tokens.has(set_open) { panic("DDM1 has no sets") }
    driver = u32(sorted_names.partition_point(name => name < rule.driver))
    entries.push(Entry { tokens, driver })
  }

  entries
}

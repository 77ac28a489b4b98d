// Puts a list of rules together as one image.

import sorted { sort_unstable }

import ./demand { Demand }
import ./image { Header, SecondPart, TooLarge, encode_names, header_size }
import ./label { padding_size }
import ./name_index { Layout }
import ./node { driver_bits_for }
import ./pattern { BadEscape, first_literal, stretch, tokenize, write_tokens }
import ./root { put_root }
import ./tree { Entry, Subtree, Writer }

// A driver's claim to the devices whose whole identity matches a pattern. In the pattern, `?` is
// any one character and `*` is any number of them. `\?`, `\*` and `\\` are those characters
// themselves.
pub data Rule { pattern: Text, driver: Text }

pub type BadRules =
  | bad_escape(rule: Size, offset: Size)  // The rule's index, and the byte of its pattern.
  | too_large                             // The image's numbers wouldn't fit in 32 bits.

BadRules is Shown {
  fn text(self) -> Text {
    match self {
      :bad_escape(rule, offset) =>
        "the backslash at byte {offset} of rule {rule} has to be followed by *, ? or a backslash"
      :too_large => "the rules are too large for one image"
    }
  }
}

pub fn pack(rules: [Rule]) -> List<u8> fails BadRules {
  for index, rule in rules {
    if rule.pattern.has('\\') {
      _ = tokenize(rule.pattern) catch e { fail :bad_escape(index, e.offset) }
    }
  }

  write_image(rules) catch e {
    match e {
      TooLarge(_) => fail :too_large
      BadEscape(_) => panic("every escape was checked")
    }
  }
}

// The drivers' names in order, and the id of each rule's driver.
data Drivers { names: List<Str>, ids: List<u32> }

fn number_drivers(rules: [Rule]) -> Drivers fails TooLarge {
  var numbers = Map<Str, u32>()
  var ids = List.filled(rules.size, u32(0))
  for index, rule in rules {
    // A driver's rules usually come together.
    ids[index] = if index > 0 and rule.driver == rules[index - 1].driver {
      ids[index - 1]
    } else {
      numbers.get_or_insert(rule.driver, narrow(numbers.size))
    }
  }

  names = numbers.keys().sorted()
  var ranks = List.filled(names.size, u32(0))
  for rank, name in names {
    ranks[numbers.get(name) else panic("it's a key")] = u32(rank)
  }

  for edit id in ids { id = ranks[id] }
  Drivers { names, ids }
}

// Writes the root's children one at a time, so that only one's tokens are in memory at once.
fn write_tree(rules: [Rule], ids: [u32], edit writer: Writer, edit bytes: List<u8>) -> Subtree {
  firsts = rules.map(rule => first_literal(rule.pattern) else stretch)
  var sizes = [0; 256], counts = [0; 256]
  for index, first in firsts {
    sizes[first] += rules[index].pattern.size
    counts[first] += 1
  }

  var tokens = List.filled(sizes.max() else 0, u8(0))
  var children = List<(u8, u32)>(), wild: u32? = none, demand = Demand {}
  for first in 0..256 {
    if counts[first] == 0 { continue }
    var ends = List<(Size, u32)>(), end = 0
    ends.reserve_exact(counts[first])
    for index, rule in rules {
      if firsts[index] != first { continue }
      end += write_tokens(rule.pattern, edit tokens[end..end + rule.pattern.size])
      ends.push((end, ids[index]))
    }

    first_mark = if first == stretch { demand.marks } else { 0 }
    child = writer.write_subtree(sorted_entries(tokens, ends), first_mark, edit bytes)
    if first == stretch {
      wild = child.offset
      demand = demand.and_also(child.demand)
      demand.steps += 1
    } else {
      children.push((u8(first), child.offset))
      demand = demand.or_else(child.demand)
    }
  }

  root = narrow(bytes.size)
  put_root(edit bytes, wild, children)
  Subtree { offset: root, demand }
}

// Takes where each rule's tokens end, and its driver.
fn sorted_entries(tokens: [u8], take ends: List<(Size, u32)>) -> List<Entry> {
  from tokens

  var entries = List.filled_by(ends.size, index => {
    start = if index == 0 { 0 } else { ends[index - 1].0 }
    Entry { tokens: tokens[start..ends[index].0], driver: ends[index].1 }
  })

  sort_unstable(edit entries, (a, b) => {
    if a.tokens == b.tokens { a.driver < b.driver } else { a.tokens < b.tokens }
  })

  entries.dedup()
  entries
}

fn write_image(rules: [Rule]) -> List<u8> {
  drivers = number_drivers(rules)
  var bytes = List.filled(header_size, u8(0))
  bytes.append(encode_names(drivers.names, header_size) else fail TooLarge {})
  driver_count = u32(drivers.names.size)
  bytes.append(Layout.new(driver_count).encode(drivers.names))

  var writer = Writer.new(driver_bits_for(driver_count))
  root = write_tree(rules, drivers.ids, edit writer, edit bytes)
  leaves = narrow(bytes.size)
  bytes.reserve_exact(writer.leaves.bytes.size + padding_size)
  bytes.extend(writer.leaves.bytes)
  bytes.grow_by(padding_size, 0)

  header = Header {
    size: narrow(bytes.size),
    root: root.offset,
    driver_count,
    slot_count: writer.leaves.slot_count,
    max_steps: narrow(root.demand.steps),
    second: SecondPart {
      leaves,
      max_searches: narrow(root.demand.searches),
      max_matches: narrow(min(root.demand.matches, driver_count)),
      mark_count: narrow(root.demand.marks),
    },
  }

  bytes[..header_size].copy_from(header.encode())
  bytes.shrink_to_fit()
  bytes
}

fn narrow(number: Int) -> u32 fails TooLarge { u32.of(number) else fail TooLarge {} }

// Puts a list of rules together as one image.

import ./audit { Audit, Tail }
import ./demand { Demand }
import ./errors { Damaged, TooLarge }
import ./header { Format, Header }
import ./image { Image }
import ./label { padding_size }
import ./name_audit { audit_names }
import ./name_index { NameIndex }
import ./names { encode_names }
import ./node { driver_bits_for }
import ./pattern { BadPattern, is_literal, stretch, tokens_of, write_tokens }
import ./promise { audit_is_enough, is_image_of }
import ./room { Room }
import ./root { put_root }
import ./spelling { check }
import ./tree { Tree }
import ./writer { Entry, Plot, Subtree, Writer }

// A driver's claim to the devices whose whole identity matches a pattern. In the pattern, `?` is
// any one character and `*` is any number of them. A set such as `[0-9a]` is any one
// character that it lists, or with `!` or `^` first, any that it doesn't. `\?`, `\*`, `\[`, `\]`
// and `\\` are those characters themselves.
pub data Rule { pattern: Text, driver: Text }

pub type BadRules =
  | bad_escape(rule: Size, offset: Size)  // The rule's index, and the byte of its pattern.
  | bad_set(rule: Size, offset: Size)     // The byte is that of the opening bracket.
  | too_large                             // The image's numbers wouldn't fit in 32 bits.

BadRules is Shown {
  fn text(self) -> Text {
    match self {
      :bad_escape(rule, offset) => BadPattern.bad_escape(offset).describe("rule {rule}")
      :bad_set(rule, offset) => BadPattern.bad_set(offset).describe("rule {rule}")
      :too_large => "the rules are too large for one image"
    }
  }
}

pub fn pack(rules: [Rule]) -> List<u8> fails BadRules {
  claim if succeeds {
    Image.open(result) returns opened and is_image_of(opened, rules)
  }

  tokens = tokenize_all(rules)
  drivers = number_drivers(rules) catch _ { fail :too_large }
  entries = sorted_entries(tokens, drivers.ids, proof_only(rules))
  written = write_image(entries, drivers.names) catch _ { fail :too_large }
  written.audit(entries, rules, drivers) catch _ {
    panic("drivermatch packed an image that doesn't hold its rules")
  }

  written.bytes
}

// The drivers' names in order, and the id of each rule's driver.
data Drivers { names: List<Str>, ids: List<u32> }

fn number_drivers(rules: [Rule]) -> Drivers fails TooLarge {
  claim if succeeds { result.ids.size == rules.size }

  var numbers = Map<Str, u32>()
  var ids = List.filled(rules.size, u32(0))
  for index, rule in rules {
    // A driver's rules usually come together.
    ids[index] = if index > 0 and rule.driver == rules[index - 1].driver {
      ids[index - 1]
    } else {
      numbers.get_or_insert(rule.driver, narrow(numbers.size))
    }
  }

  names = numbers.keys().sorted()
  var ranks = List.filled(names.size, u32(0))
  for rank, name in names {
    ranks[numbers.get(name) else panic("it's a key")] = u32(rank)
  }

  for edit id in ids { id = ranks[id] }
  Drivers { names, ids }
}

// Whether these are the rules' tokens and drivers, in any order.
pub spec fn are_entries(entries: [Entry], rules: [Rule], ids: [u32]) -> Bool {
  ids.size == rules.size
    and (every entry in entries {
      any index in 0..rules.size { is_entry(entry, rules[index], ids[index]) }
    })
    and every index in 0..rules.size {
      any entry in entries { is_entry(entry, rules[index], ids[index]) }
    }
}

spec fn is_entry(entry: Entry, rule: Rule, id: u32) -> Bool {
  entry.tokens == tokens_of(rule.pattern.bytes) and entry.driver == id
}

// The tokens of all the rules, and where each one's start.
data Tokens { all: List<u8>, bounds: List<Size> }

spec fn Tokens.has(self, rules: [Rule], index: Int) -> Bool {
  0 <= index < min(rules.size, @bounds.size - 1)
    and @bounds[index] <= @bounds[index + 1] <= @all.size
    and @all[@bounds[index]..@bounds[index + 1]] == tokens_of(rules[index].pattern.bytes)
}

fn tokenize_all(rules: [Rule]) -> Tokens fails BadRules {
  claim if succeeds {
    every index in 0..rules.size { result.has(rules, index) }
  }

  var tokens = Tokens { all: List.filled(rules.sum(rule => rule.pattern.size), u8(0)), bounds: [0] }
  tokens.bounds.reserve_exact(rules.size)
  var end = 0
  for index, rule in rules {
    invariant tokens.bounds.size == index + 1 and tokens.bounds[index] == end
    invariant every earlier in 0..index {
      tokens.has(rules, earlier) and tokens.bounds[earlier + 1] <= end
    }

    end += write_tokens(rule.pattern, edit tokens.all[end..end + rule.pattern.size]) catch e {
      match e {
        :bad_escape(offset) => fail :bad_escape(index, offset)
        :bad_set(offset) => fail :bad_set(index, offset)
      }
    }

    tokens.bounds.push(end)
  }

  tokens
}

fn sorted_entries(tokens: Tokens, ids: [u32], rules: ProofOnly<List<Rule>>) -> List<Entry> {
  from tokens
  proved require ids.size == rules.size
    and every index in 0..rules.size { tokens.has(rules, index) }
  claim are_entries(result, rules, ids)

  var entries = List.filled_by(ids.size, index => Entry {
    tokens: tokens.all[tokens.bounds[index]..tokens.bounds[index + 1]],
    driver: ids[index],
  })

  spec unsorted = entries
  sort_entries(edit entries)
  proof same_entries_are_kept(unsorted, entries)
  entries.dedup()
  entries
}

// The entries for one child of the root end up together.
fn sort_entries(edit entries: [Entry]) {
  claim is_permutation(entries, old entries)

  entries.sort_by(entry => (root_byte(entry), entry.tokens, entry.driver))
}

proof fn same_entries_are_kept(unsorted: [Entry], sorted: [Entry]) {
  require is_permutation(sorted, unsorted)
  claim every entry in unsorted { sorted.deduped().has(entry) }
  claim every entry in sorted.deduped() { unsorted.has(entry) }
}

// Patterns that are empty or start with a wildcard or a set all come under a stretch.
fn root_byte(entry: Entry) -> u8 {
  if entry.tokens.first() is some(byte) and is_literal(byte) { byte } else { stretch }
}

fn write_tree(entries: [Entry], edit writer: Writer, edit bytes: List<u8>) -> Subtree
    fails TooLarge {
  var children = List<(u8, u32)>(), wild: u32? = none, demand = Demand {}, first = 0
  while first < entries.size {
    byte = root_byte(entries[first])
    end = entries.partition_point(entry => root_byte(entry) <= byte)
    first_mark = if byte == stretch { demand.marks } else { 0 }
    child = writer.write_subtree(entries[..end], first, first_mark, edit bytes)
    if byte == stretch {
      wild = child.offset
      demand = demand.and_also(child.demand)
      demand.steps += 1
    } else {
      children.push((byte, child.offset))
      demand = demand.or_else(child.demand)
    }

    first = end
  }

  root = narrow(bytes.size)
  put_root(edit bytes, wild, children)
  Subtree { offset: root, demand }
}

// DDM4's is the same, so room can be left for the header before the format is known.
const header_size = Format.ddm3.header_size

// An image, and what the audit needs to know of it.
data Written { bytes: List<u8>, plots: List<Plot>, tails: List<Tail> }

fn write_image(entries: [Entry], names: [Str]) -> Written fails TooLarge {
  var bytes = List.filled(header_size, u8(0))
  bytes.append(encode_names(names, header_size) else fail TooLarge {})
  driver_count = u32(names.size)
  bytes.append(NameIndex.new(driver_count).encode(names))

  var writer = Writer.new(driver_bits_for(driver_count))
  root = write_tree(entries, edit writer, edit bytes)
  leaves = narrow(bytes.size)
  bytes.reserve_exact(writer.leaves.bytes.size + padding_size)
  bytes.extend(writer.leaves.bytes)
  bytes.grow_by(padding_size, 0)

  header = Header {
    format: if writer.leaves.has_sets { :ddm4 } else { :ddm3 },
    size: narrow(bytes.size),
    root: root.offset,
    driver_count,
    slot_count: writer.leaves.slot_count,
    max_steps: narrow(root.demand.steps),
    leaves,
    max_searches: narrow(root.demand.searches),
    max_matches: narrow(min(root.demand.matches, driver_count)),
    mark_count: narrow(root.demand.marks),
  }

  bytes[..header_size].copy_from(header.encode())
  bytes.shrink_to_fit()
  tails = writer.leaves.tails.map((tokens, offset) => Tail {
    offset: Int(leaves) + offset,
    tokens: [stretch] + tokens,
  })

  Written { bytes, plots: writer.plots, tails }
}

fn Written.audit(self, entries: [Entry], rules: [Rule], drivers: Drivers) fails Damaged {
  claim if succeeds and are_entries(entries, rules, drivers.ids) {
    Image.open(@bytes) returns opened and is_image_of(opened, rules)
  }

  opened = Image.open(@bytes) catch _ { fail Damaged {} }
  audit_names(opened, drivers.names)
  drivers.audit_ids(rules)

  var numbers = Map<u32, Size>()
  for number, plot in @plots { numbers[plot.offset] = number }
  audit = Audit {
    tree: Tree.new(opened),
    room: Room.new(opened),
    entries,
    plots: @plots,
    tails: @tails,
    numbers,
  }

  audit.run()
  proof if are_entries(entries, rules, drivers.ids) {
    audit_is_enough(audit, opened, rules, drivers.ids)
  }
}

fn Drivers.audit_ids(self, rules: [Rule]) fails Damaged {
  claim if succeeds {
    @ids.size == rules.size and every index in 0..rules.size { @is_id_of(index, rules[index]) }
  }

  check(@ids.size == rules.size)
  for index, rule in rules {
    check(@ids[index] < @names.size and @names[@ids[index]] == rule.driver)
  }
}

spec fn Drivers.is_id_of(self, index: Int, rule: Rule) -> Bool {
  @ids.get(index) is some(id) and id < @names.size and @names[id] == rule.driver
}

fn narrow(number: Int) -> u32 fails TooLarge { u32.of(number) else fail TooLarge {} }

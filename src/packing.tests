import ./pattern { tokenize }

// This has every kind of node, a borrowed label, a shared tail, a filter and sets.
fn sample() -> List<Rule> {
  patterns = [
    "", "?x", "c", "c?", "c*", "a1-text", "a22-text", "a2?*b*c", "a3*b*c", "b*ab*x1", "b*ab*y2*z1",
    "b*ab*y2*z2", "*long?1", "*long?2", "c[a]x", "c[b]", "*[a]*[b]1", "*[a]*[c]*[d]*",
  ]

  List.filled_by(patterns.size, n => Rule { pattern: patterns[n], driver: "d{n}" })
    + [Rule { pattern: "a1-text", driver: "d0" }]
}

// Packs the sample as far as its audit, which it passes. Its parts borrow from each other, so they
// go to a closure.
fn with_sample(try_audits: fn(Written, [Entry], [Rule], Drivers)) {
  rules = sample()
  (tokens, drivers) = (tokenize_all(rules), number_drivers(rules))
  entries = sorted_entries(tokens, drivers.ids, proof_only(rules))
  written = write_image(entries, drivers.names)
  expect written.audit(entries, rules, drivers) succeeds
  try_audits(written, entries, rules, drivers)
}

test "the audit refuses an image of other rules" {
  with_sample((written, entries, rules, drivers) => {
    index = each(0..entries.size)
    longer = entries[index].tokens + tokenize(each("a", "?", "*a", "[a]"))
    var changed = copy entries
    changed[index].tokens = longer
    expect written.audit(changed, rules, drivers) fails Damaged {}

    var renamed = copy entries
    renamed[index].driver ^= 1
    expect written.audit(renamed, rules, drivers) fails Damaged {}
    expect written.audit(entries[..index], rules, drivers) fails Damaged {}
    expect written.audit(entries + [entries[index]], rules, drivers) fails Damaged {}
  })
}

test "the audit refuses a header that asks for too little of any scratch space" {
  with_sample((written, entries, rules, drivers) => {
    at = each(16, 20, 28, 32, 36)
    var changed = copy written
    changed.bytes.store_le32(at, written.bytes.load_le32(at) - 1)
    expect changed.audit(entries, rules, drivers) fails Damaged {}
  })
}

test "the audit refuses an image whose names or index are wrong" {
  with_sample((written, entries, rules, drivers) => {
    // The names and their index run from the header to the first node.
    first_node = written.plots.map(plot => plot.offset).min() else panic("there are nodes")
    var changed = copy written
    changed.bytes[each(header_size..Int(first_node))] ^= 0x40
    expect changed.audit(entries, rules, drivers) fails Damaged {}
  })
}

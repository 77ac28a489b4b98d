// Follows every live branch of an old DDM1 image along an identity. Every later format has the walk
// in src/walk.stet.
//
// Steps are taken in the order of their positions, so all the paths that reach a node at one
// position have met in the queue before it's visited there, and it's visited there once.
//
// A searching node could start at any position from the one where it's reached. It isn't tried at
// each of them, but sleeps until the next byte that it could start with. Paths that reach it in the
// meantime only raise its count of literal characters, so it scans no part of the identity twice.

must not panic

import ../errors { Damaged }
import ../image { Image }
import ./node { Node }
import ../pattern { blank, stretch }
import ./queue { Progress, Queue, Step }
import ../ranking { Hit, Ranking }

// Each searching node has a slot in `sleepers`. While it has a step in the queue to wake it, that
// holds the most literal characters of any path that has reached it.
pub type Walk { queue: Queue, sleepers: List<u32?>, is_tidy: Bool = true }

pub fn Walk.new(image: Image) -> Walk {
  Walk {
    queue: Queue.new(image.header.max_steps),
    sleepers: List<u32?>.filled(image.header.slot_count, none),
  }
}

// Offers the ranking each driver that has a matching pattern. `observe` sees every visit.
pub fn Walk.run(edit self, image: Image, identity: Str, edit ranking: Ranking, observe: fn(Step))
    fails Damaged {
  // No node is visited twice at the same position, even in a damaged image.
  claim before Walk.visit(step: next) {
    every Walk.visit(step: earlier) returned _ {
      earlier.position != next.position or earlier.node != next.node
    }
  }

  // Every sleeper has woken by the end of a walk, unless damage cut it short.
  if not @is_tidy { @sleepers.fill(none) }
  @is_tidy = false

  @queue.restart(proof_only(identity.size))
  @queue.push(Step { position: 0, node: image.header.root, literals: 0 })
  loop {
    invariant every Walk.visit(step: earlier) returned _ { earlier.turn() <= @queue.progress.turn }
    decreases max(0, (identity.size + 1) * (1 << 32) - @queue.progress.turn)

    step = @queue.pop() else break
    observe(step)
    @visit(image, step, identity, edit ranking)
  }

  @is_tidy = true
}

// Whether this is the step that the queue gave out last, in a lookup of this identity.
spec fn is_taking(queue: Queue, step: Step, identity: [u8]) -> Bool {
  queue.progress == Progress { turn: step.turn(), end: identity.size }
    and step.position <= identity.size
}

inline fn Walk.visit(edit self, image: Image, step: Step, identity: [u8], edit ranking: Ranking)
    fails Damaged {
  proved require is_taking(@queue, step, identity)
  claim @queue.progress == old @queue.progress

  node = Node.at(image.bytes, step.node)
  match node.kind {
    :fixed => _ = advance(node, step, identity, edit @queue, edit ranking)
    :searching => @search(node, step, identity, edit ranking)
    :trailing => node.each_driver(driver => ranking.offer(Hit.new(driver, step.literals, sets: 0)))
  }
}

inline fn Walk.search(edit self, node: Node, step: Step, identity: [u8], edit ranking: Ranking)
    fails Damaged {
  proved require is_taking(@queue, step, identity) and node.offset == step.node
  claim @queue.progress == old @queue.progress

  edit sleeper = @sleepers.get(node.slot()) else fail Damaged {}
  was_asleep = sleeper is not none
  literals = max(step.literals, sleeper else 0)
  sleeper = literals

  is_at_end = step.position >= identity.size
  if is_at_end or can_start_with(node, identity[step.position]) {
    has_matched = advance(node, Step { ..step, literals }, identity, edit @queue, edit ranking)

    // If only another stretch follows, that covers whatever a later match of the label would reach.
    if is_at_end or (has_matched and node.keys == [stretch] and not node.ends_pattern) {
      sleeper = none
      return
    }
  } else if was_asleep {
    return
  }

  position = next_start(node, identity, step.position + 1)
  @queue.push(Step { position, node: step.node, literals })
}

inline fn can_start_with(node: Node, byte: u8) -> Bool {
  if node.label.is_empty() { node.keys.has(byte) } else { node.label[0] == byte }
}

// Returns the next position at which a searching node could start, or else the identity's end.
inline fn next_start(node: Node, identity: [u8], from: Size) -> Size {
  require from <= identity.size

  var position = from
  while position < identity.size and not can_start_with(node, identity[position]) { position += 1 }
  position
}

// Tries a node at a step's position, and returns whether its label matched. If so, this queues the
// children that can go on from there, and offers the node's drivers if the identity has ended.
inline fn advance(
  node: Node,
  step: Step,
  identity: [u8],
  edit queue: Queue,
  edit ranking: Ranking,
) -> Bool fails Damaged {
  proved require is_taking(queue, step, identity) and node.offset == step.node
  claim queue.progress == old queue.progress

  var position = step.position, count = Int(step.literals)
  for token in node.label {
    if position >= identity.size { return false }
    if token == identity[position] {
      position += 1
      count += Int(starts_character(token))
    } else if token == blank {
      position = after_character(identity, position)
    } else {
      return false
    }
  }

  literals = u32.of(count) else fail Damaged {}

  // The wildcards sort last among the keys.
  var keys = node.keys
  if keys.last() == blank {
    keys = keys[..keys.size - 1]
    if position < identity.size {
      next = after_character(identity, position)
      queue.push(Step { position: next, node: node.child(keys.size), literals })
    }
  }

  if keys.last() == stretch {
    keys = keys[..keys.size - 1]
    queue.push(Step { position, node: node.child(keys.size), literals })
  }

  if position >= identity.size {
    node.each_driver(driver => ranking.offer(Hit.new(driver, literals, sets: 0)))
  } else if not keys.is_empty() and keys.find(identity[position]) is some(index) {
    with_key = u32.of(count + Int(starts_character(identity[position]))) else fail Damaged {}
    queue.push(Step { position: position + 1, node: node.child(index), literals: with_key })
  }

  true
}

inline fn after_character(identity: [u8], position: Size) -> Size {
  require position < identity.size

  var end = position + 1
  while end < identity.size and not starts_character(identity[end]) { end += 1 }
  end
}

// In UTF-8, each byte of a character after its first begins with the bits 10.
fn starts_character(byte: u8) -> Bool { byte & 0xc0 != 0x80 }

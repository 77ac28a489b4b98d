// The steps that a lookup has yet to take, as a binary heap of a fixed capacity.

must not panic

import ./node { Damaged }

// A node to try at a position in the identity, with the literal characters matched on the way
// there.
pub data Step { position: Size, node: u32, literals: u32 }

// At one position a parent comes before its children, which are earlier in the image. So every step
// comes before those that it leads to.
pub fn Step.is_before(self, other: Step) -> Bool {
  (@position < other.position) | ((@position == other.position) & (@node > other.node))
}

pub type Queue { steps: List<Step>, size: Size } where size <= steps.size

pub fn Queue.new(capacity: Size) -> Queue {
  Queue { steps: List.filled(capacity, Step { position: 0, node: 0, literals: 0 }), size: 0 }
}

pub fn Queue.clear(edit self) { @size = 0 }

// An image's header says how much room its lookups can need, so a full queue means that it's wrong.
pub inline fn Queue.push(edit self, step: Step) fails Damaged {
  if @size == @steps.size { fail Damaged {} }
  sift_up(edit @steps, @size, step)
  @size += 1
}

// Removes the first step, and all the others for the same node and position. Whatever follows is
// the same for each of them, so only the one with the most literal characters matters.
pub inline fn Queue.pop(edit self) -> Step? {
  if @size == 0 { return none }
  var first = @steps[0]
  while @size > 0 and not first.is_before(@steps[0]) {
    first.literals = max(first.literals, @steps[0].literals)
    @size -= 1
    last = @steps[@size]
    if @size > 0 { sift_down(edit @steps, @size, last) }
  }

  first
}

// Puts a step in the heap, given a hole just past its end.
inline fn sift_up(edit steps: [Step], end: Size, step: Step) {
  require end < steps.size

  var hole = end
  while hole > 0 and step.is_before(steps[(hole - 1) / 2]) {
    steps[hole] = steps[(hole - 1) / 2]
    hole = (hole - 1) / 2
  }

  steps[hole] = step
}

// Puts a step in a heap of this size, in place of its root.
inline fn sift_down(edit steps: [Step], size: Size, step: Step) {
  require 0 < size <= steps.size

  var hole = 0
  while 2 * hole + 1 < size {
    var child = 2 * hole + 1
    if child + 1 < size and steps[child + 1].is_before(steps[child]) { child += 1 }
    if not steps[child].is_before(step) { break }
    steps[hole] = steps[child]
    hole = child
  }

  steps[hole] = step
}

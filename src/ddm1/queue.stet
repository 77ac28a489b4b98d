// The steps that a lookup in an old DDM1 image has yet to take, as a binary heap of a fixed
// capacity.

must not panic

import ../errors { Damaged }

// A node to try at a position in the identity, with the literal characters matched on the way
// there.
pub data Step { position: Size, node: u32, literals: u32 }

// Numbers the places that a step can be at, in the order that they're visited. At one position a
// parent comes before its children, which are earlier in the image. So every step comes before
// those that it leads to.
pub spec fn Step.turn(self) -> Int { (@position + 1) * (1 << 32) - @node }

fn Step.is_before(self, other: Step) -> Bool {
  claim result == (@turn() < other.turn())

  (@position < other.position) | ((@position == other.position) & (@node > other.node))
}

// The turn of the step that was taken last, and the position at which the identity ends.
pub spec data Progress { turn: Int, end: Int }

pub spec fn Progress.is_yet_to_reach(self, step: Step) -> Bool {
  @turn < step.turn() and step.position <= @end
}

pub type Queue { steps: List<Step>, size: Size, pub readonly progress: ProofOnly<Progress> }
  where size <= steps.size
  claim is_heap_ahead(@steps, @size, @progress)

spec fn is_heap_ahead(steps: [Step], size: Int, progress: Progress) -> Bool {
  size <= steps.size
    and (every i in 1..size { steps[(i - 1) / 2].turn() <= steps[i].turn() })
    and every i in 0..size { progress.is_yet_to_reach(steps[i]) }
}

pub fn Queue.new(capacity: Size) -> Queue {
  Queue {
    steps: List.filled(capacity, Step { position: 0, node: 0, literals: 0 }),
    size: 0,
    progress: proof_only(Progress { turn: 0, end: 0 }),
  }
}

// Empties the queue, for a lookup of an identity that ends at this position.
pub fn Queue.restart(edit self, end: ProofOnly<Size>) {
  claim @progress == Progress { turn: 0, end }

  @size = 0
  @progress = proof_only(Progress { turn: 0, end })
}

// An image's header says how much room its lookups can need, so a full queue means that it's wrong.
pub inline fn Queue.push(edit self, step: Step) fails Damaged {
  proved require @progress.is_yet_to_reach(step)
  claim @progress == old @progress

  if @size == @steps.size { fail Damaged {} }
  sift_up(edit @steps, @size, step, @progress)
  @size += 1
}

// Removes the first step, and all the others for the same node and position. Whatever follows is
// the same for each of them, so only the one with the most literal characters matters.
pub inline fn Queue.pop(edit self) -> Step? {
  claim if result is some(step) {
    (old @progress).is_yet_to_reach(step)
      and @progress == Progress { turn: step.turn(), end: old @progress.end }
  }

  if @size == 0 { return none }
  var first = @steps[0]
  while @size > 0 and not first.is_before(@steps[0]) {
    first.literals = max(first.literals, @steps[0].literals)
    @size -= 1
    last = @steps[@size]
    if @size > 0 { sift_down(edit @steps, @size, last, @progress) }
  }

  proof root_is_first(@steps, @size, @progress)
  @progress = proof_only(Progress { turn: first.turn(), end: @progress.end })
  first
}

proof fn root_is_first(steps: [Step], size: Int, progress: Progress) {
  require is_heap_ahead(steps, size, progress)
  claim every i in 0..size { steps[0].turn() <= steps[i].turn() }

  if size > 1 { root_is_first(steps, size - 1, progress) }
}

// Puts a step in the heap, given a hole just past its end.
inline fn sift_up(edit steps: [Step], end: Size, step: Step, progress: ProofOnly<Progress>) {
  require end < steps.size
  proved require is_heap_ahead(steps, end, progress) and progress.is_yet_to_reach(step)
  claim is_heap_ahead(steps, end + 1, progress)

  var hole = end
  while hole > 0 and step.is_before(steps[(hole - 1) / 2]) {
    invariant is_heap_ahead(steps, if hole == end { end } else { end + 1 }, progress)

    // Once the hole has moved, it holds a stale copy of a later step, so the heap stays in order.
    invariant hole == end or step.turn() < steps[hole].turn()

    steps[hole] = steps[(hole - 1) / 2]
    hole = (hole - 1) / 2
  }

  steps[hole] = step
}

// Puts a step in a heap of this size, in place of its root.
inline fn sift_down(edit steps: [Step], size: Size, step: Step, progress: ProofOnly<Progress>) {
  require 0 < size <= steps.size
  proved require is_heap_ahead(steps, size, progress) and progress.is_yet_to_reach(step)
  claim is_heap_ahead(steps, size, progress)

  var hole = 0
  while 2 * hole + 1 < size {
    invariant 0 <= hole < size and is_heap_ahead(steps, size, progress)
    invariant hole == 0 or steps[(hole - 1) / 2].turn() < step.turn()

    var child = 2 * hole + 1
    if child + 1 < size and steps[child + 1].is_before(steps[child]) { child += 1 }
    if not steps[child].is_before(step) { break }
    steps[hole] = steps[child]
    hole = child
  }

  steps[hole] = step
}

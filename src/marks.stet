// Slots in which a lookup notes a number. The next lookup finds them empty, without clearing them.

must not panic

import ./errors { Damaged }

// This has room for any position in an identity, or index in a list, and for the one after it.
pub type Mark = Int where 0 <= it < span

const span = 1 << 49
const last_clock = (1 << 63) - 2 * span

// A slot holds its mark plus the clock, so it's empty if it's below the clock.
pub type Marks { slots: List<Int>, clock: Int } where span <= clock <= last_clock
  claim every stamp in @slots { stamp < @clock + span }

pub fn Marks.new(count: Size) -> Marks {
  claim result.size() == count

  Marks { slots: List.filled(count, 0), clock: span }
}

pub inline fn Marks.size(self) -> Size { @slots.size }

// The mark in a slot, or -1 if it has none.
pub spec fn Marks.at(self, slot: Int) -> Int {
  if 0 <= slot < @slots.size { max(-1, @slots[slot] - @clock) } else { -1 }
}

pub spec fn Marks.is_clear(self) -> Bool {
  every slot in 0..@size() { @at(slot) == -1 }
}

// Whether these are the earlier marks, but for the one in this slot.
pub spec fn Marks.is_raised(self, earlier: Marks, slot: Int, mark: Int) -> Bool {
  @size() == earlier.size() and 0 <= slot < @size() and every other in 0..@size() {
    @at(other) == if other == slot { mark } else { earlier.at(other) }
  }
}

// How much further the marks can rise, in all.
pub spec fn Marks.room(self) -> Int {
  opaque

  claim result >= 0

  @slots.sum(stamp => @clock + span - stamp)
}

pub inline fn Marks.clear(edit self) {
  claim @size() == (old self).size() and @is_clear()

  if @clock > last_clock - span {
    @slots.fill(0)
    @clock = 0
  }

  @clock += span
}

pub inline fn Marks.get(self, slot: u32) -> Mark? fails Damaged {
  claim fails == (slot >= @size())
  claim if succeeds { @at(slot) == (result else -1) }

  stamp = @slots.get(slot) else fail Damaged {}
  if stamp < @clock { return none }

  // The claim on Marks shows that this never fails. But a caller that says `must not panic` can't
  // use that proof, and wouldn't be released without the test (test/callers.sh).
  Mark.of(stamp - @clock) else fail Damaged {}
}

// A mark can only rise.
pub inline fn Marks.raise(edit self, slot: u32, mark: Mark) fails Damaged {
  claim succeeds == (slot < @size() and (old self).at(slot) < mark)
  claim @room() <= (old self).room() - Int(succeeds)
  claim if succeeds { @is_raised(old self, slot, mark) } else { self == old self }

  edit stamp = @slots.get(slot) else fail Damaged {}
  if stamp >= @clock + mark { fail Damaged {} }
  stamp = @clock + mark
}

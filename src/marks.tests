test "a mark can only rise, and only in a slot that exists" {
  var marks = Marks.new(2)
  marks.raise(1, 0)
  marks.raise(1, 5)
  expect marks.raise(1, each(4, 5)) fails Damaged {}
  expect marks.raise(2, 0) fails Damaged {}
  expect marks.get(0) is none and marks.get(1) == 5
}

test "no mark outlasts a clear, even when the clock starts again" {
  var marks = Marks.new(2), restart_count = 0
  for _ in 0..40_000 {
    marks.raise(0, span - 1)
    if marks.clock == last_clock { marks.raise(1, 0) }
    marks.clear()
    expect marks.get(0) is none and marks.get(1) is none
    restart_count += Int(marks.clock == span)
  }

  expect restart_count == 2
}

type Few = u32 where it < 4
type Action = push(Few, Few, u8) | pop

// Takes the earliest place out of a plain list of steps, with the most literals that it had.
fn plain_pop(edit steps: List<Step>) -> Step? {
  best = copy try steps.min_by(step => (step.position, -Int(step.node), -Int(step.literals)))
  steps.retain(step => step.position != best.position or step.node != best.node)
  best
}

test "it agrees with a plain list" (actions: List<Action>) {
  var queue = Queue.new(actions.size), model = List<Step>()
  for action in actions {
    match action {
      :push(position, node, literals) => {
        queue.push(Step { position, node, literals })
        model.push(Step { position, node, literals })
      }
      :pop => expect queue.pop() == plain_pop(edit model)
    }
  }

  while not model.is_empty() { expect queue.pop() == plain_pop(edit model) }
  expect queue.pop() is none
}

test "a full queue refuses another step" {
  var queue = Queue.new(1)
  step = Step { position: 0, node: 0, literals: 0 }
  queue.push(step)
  expect queue.push(step) fails Damaged {}
  queue.restart(proof_only(0))
  expect queue.push(step) succeeds
}

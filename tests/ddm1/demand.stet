// Works out how many steps a DDM1 lookup can have waiting at once, whatever the identity is.
//
// A sweep is what follows from trying a node at one position, up to the next stretches. The root
// starts one sweep, and a searching node may start one at every character. The counts treat a
// shared tail as if each parent had its own, so they may be too high, but never too low.

import /src/ddm1/node { Kind }
import /src/pattern
import ./draft { Draft }

pub type Demand {
  kind: Kind,
  width: Int,       // The most steps that one sweep from this node has waiting.
  span: Int,        // The most characters between that sweep's start and one of its steps.
  after_one: Int,   // The most steps of the searching nodes that one sweep can reach.
  after_many: Int,  // The same, for any number of sweeps.
}

// Takes the demand of each of the node's children, in the order of its keys.
pub fn Demand.of_node(draft: Draft, children: [Demand]) -> Demand {
  // A sweep follows at most one literal key, but both of the wildcards.
  var literal_width = 0, wild_width = 0, literal_after = 0, wild_after = 0
  var span = 0, after_many = 0
  for index, child in children {
    match draft.keys[index] {
      pattern.stretch => {
        wild_width += 1
        wild_after += child.after_stretch()
        after_many += child.after_stretch()
        span = max(span, draft.label.size)
        continue
      }
      pattern.blank => {
        wild_width += child.width
        wild_after += child.after_one
      }
      else => {
        literal_width = max(literal_width, child.width)
        literal_after = max(literal_after, child.after_one)
      }
    }

    after_many += child.after_many
    span = max(span, draft.label.size + 1 + child.span)
  }

  Demand {
    kind: draft.kind,
    width: max(1, literal_width + wild_width),
    span,
    after_one: literal_after + wild_after,
    after_many,
  }
}

pub fn Demand.at_root(self) -> Int { @width + @after_one }

// A searching node has a step to wake it, and the sweeps that it began in the last `span`
// characters or at this one. A trailing node has nothing left to do once it's reached.
fn Demand.after_stretch(self) -> Int {
  if @kind is :trailing { 0 } else { 1 + (@span + 1) * @width + @after_many }
}

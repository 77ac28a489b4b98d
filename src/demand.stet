// Works out how much scratch space a lookup can need below a node, whatever the identity is. The
// counts may be too high, but never too low.

pub data Demand {
  steps: Size = 0,     // The most sides that are waiting to be followed at once.
  searches: Size = 0,  // The most searching nodes that are reached.
  matches: Size = 0,   // The most drivers that are found.
  marks: Size = 0,     // The marks that its nodes have between them.
}

// For two branches that one lookup may both take.
pub fn Demand.and_also(self, other: Demand) -> Demand {
  Demand {
    steps: max(@steps, other.steps),
    searches: @searches + other.searches,
    matches: @matches + other.matches,
    marks: @marks + other.marks,
  }
}

// For two branches that exclude each other.
pub fn Demand.or_else(self, other: Demand) -> Demand {
  Demand {
    steps: max(@steps, other.steps),
    searches: max(@searches, other.searches),
    matches: max(@matches, other.matches),
    marks: max(@marks, other.marks),
  }
}

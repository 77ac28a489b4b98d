// The package's promise, from the rules to the matches, proved of its public calls.

import ./drivermatch { Matcher, Rule }
import ./src/promise { is_answer }

pub type Call = block(Text) | look_up(Text) | look_up_device(List<Text>)

// Packs any rules, and then blocks any names and looks up any identities, alone or in lists, in any
// order. Each lookup succeeds, and gives the right answer (src/promise.stet) for the names that
// were blocked before it.
pub fn every_lookup_is_right(rules: [Rule], calls: [Call]) {
  claim succeeds

  bytes = drivermatch.pack(rules) catch _ { return }
  var matcher = Matcher.open(bytes), blocked = List<Text>()
  for call in calls {
    invariant matcher.holds(rules) and matcher.blocked_names() == blocked

    match call {
      :block(name) => {
        _ = matcher.block(name)
        blocked.push(name)
      }
      :look_up(identity) => {
        found = matcher.lookup(identity)
        holds(proof_only(is_answer(found, rules, blocked, [identity])))
      }
      :look_up_device(texts) => {
        identities: [Str] = texts
        found = matcher.lookup_device(identities)
        holds(proof_only(is_answer(found, rules, blocked, identities)))
      }
    }
  }
}

// This covers the list of one that `lookup` makes, too.
pub fn no_lookup_allocates(edit matcher: Matcher, identity: Str, identities: [Str]) {
  claim never allocates

  _ = matcher.lookup(identity).size
  _ = matcher.lookup_device(identities).size
}

fn holds(fact: ProofOnly<Bool>) {
  proved require fact
}

// How the tests of the public calls write their rules, and the matches that they expect.

import drivermatch { Match, Matcher, Rule, pack }

// Takes each rule as its pattern and its driver.
pub fn rules_of(pairs: [(Str, Str)]) -> List<Rule> {
  pairs.map(((pattern, driver)) => Rule { pattern, driver })
}

// Shows each match as its driver, its literal characters and its sets, as in "x 2 0 tied".
pub fn shown(matches: [Match]) -> Text {
  matches
    .map(it => "{it.driver} {it.literals} {it.sets}{if it.is_tied { " tied" } else { "" }}")
    .join(", ")
}

// Packs the rules, blocks these drivers, and shows what the identity matches.
pub fn found(pairs: [(Str, Str)], identity: Str, blocked: [Str] = []) -> Text {
  image = pack(rules_of(pairs))
  var matcher = Matcher.open(image)
  for driver in blocked { expect matcher.block(driver) }
  shown(matcher.lookup(identity))
}

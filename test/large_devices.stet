// Runs the built package on long lists of identities, which find far more drivers than one can.

import drivermatch { Match, Matcher, Rule }

import ../bench/laptop { Laptop }
import ../tests/ddm1/packing as ddm1_packing

fn main() {
  var laptop = Laptop.new(50_000)
  devices = List.filled_by(500_000, _ => laptop.any_identity())
  compare_with_merge(drivermatch.pack(laptop.rules), devices)
  compare_with_merge(ddm1_packing.pack(laptop.rules), devices)

  // Each identity has a driver of its own, so the list finds them all. This takes minutes if its
  // time grows with the square of its length, or with its length times the number of drivers.
  names = List.filled_by(200_000, n => "d{n.zero_pad(6)}")
  image = drivermatch.pack(names.map(driver => Rule { pattern: "{driver}*", driver }))
  compare_with_merge(image, names.reversed() + names)
}

// Looks up each identity alone, and merges the matches by hand.
fn compare_with_merge(image: [u8], identities: [Str]) {
  var matcher = Matcher.open(image), best = Map<Text, u32>()
  for identity in identities {
    for each in matcher.lookup(identity) {
      best[each.driver] = max(best.get(each.driver) else 0, each.literals)
    }
  }

  var counts = Map<u32, Int>()
  for _, literals in best { counts.increment(literals) }
  expected = best
    .map((driver, literals) => Match { driver, literals, is_tied: counts.get(literals) != 1 })
    .sorted_by(each => (-Int(each.literals), each.driver))

  start = Clock.monotonic()
  matches = matcher.lookup_device(identities)
  spent = Clock.monotonic() - start
  if matches != expected {
    panic("{identities.size} identities disagree with their merge")
  }

  if spent > 5s { panic("{identities.size} identities took {spent}") }
  Console.print("{identities.size} identities found {matches.size} drivers in {spent}")
}

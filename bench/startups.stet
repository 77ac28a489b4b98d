// Times a laptop's startups. The rules are packed once, and then each startup opens the image,
// blocks 10 drivers and looks up 300 identities. The arguments are the number of startups, and the
// one bus to look up, if any.

import random

import drivermatch { Matcher }

import ./laptop { Laptop }

fn main() {
  args = Env.args()
  startup_count = args.get(0)?.to_int() else 50_000
  prefix = args.get(1) else ""

  var laptop = Laptop.new(50_000)
  packing_start = Clock.monotonic()
  image = drivermatch.pack(laptop.rules)
  packing_time = Clock.monotonic() - packing_start
  text_size = laptop.rules.sum(rule => rule.pattern.size + rule.driver.size)
  Console.print("{text_size} bytes of rules were packed into {image.size}")
  Log.line("packing took {packing_time}")
  if startup_count <= 0 { return }

  // Inventing a device takes longer than looking it up, so each startup draws from these.
  devices = List.filled_by(100_000, _ => laptop.any_identity()).filter(it => it.starts_with(prefix))
  var rng = random.new(1), identities = List<Text>.filled(300, ""), tally = Tally {}, spent = 0s
  for _ in 0..startup_count {
    blocked = List.filled_by(10, _ => laptop.any_driver())
    for edit identity in identities {
      identity.clear()
      identity.add(devices[rng.below(devices.size)])
    }

    start = Clock.monotonic()
    start_up(image, blocked, identities, edit tally)
    spent += Clock.monotonic() - start
  }

  Console.print("lookups with 0, 1, 2, 3 and more drivers: {tally.by_count}, digest {tally.digest}")
  Log.line("a startup took {(spent.float_seconds() * 1e6 / F64(startup_count)).to_fixed(1)} us")
}

data Tally { by_count: [Int; 5] = [0; 5], digest: Int = 0 }

fn start_up(image: [u8], blocked: [Text], identities: [Text], edit tally: Tally) {
  var matcher = Matcher.open(image)
  for driver in blocked { _ = matcher.block(driver) }
  for identity in identities {
    matches = matcher.lookup(identity)
    tally.by_count[min(matches.size, 4)] += 1
    for each in matches {
      tally.digest += each.driver.size * each.literals + Int(each.is_tied)
    }
  }
}

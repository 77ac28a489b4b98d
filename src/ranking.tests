import ./image_helpers { image_of }

const drivers: List<Text> = ["a", "b", "c", "d", "e"]

type Few = u32 where it < 5

fn plain_ranking(offers: [(Few, Few, Few)]) -> List<Match> {
  var best = Map<u32, (u32, u32)>()
  for (driver, literals, sets) in offers {
    counts: (u32, u32) = (literals, sets)
    if counts >= (best.get(driver) else (0, 0)) { best[driver] = counts }
  }

  matches = best.map((driver, counts) => {
    Match {
      driver: drivers[driver],
      literals: counts.0,
      sets: counts.1,
      is_tied: best.count((_, other) => other == counts) > 1,
    }
  })

  matches.sorted_by(each => (-Int(each.literals), -Int(each.sets), each.driver))
}

test "each lookup gets its own drivers, at their best" (lookups: List<List<(Few, Few, Few)>>) {
  bytes = image_of(drivers.map(name => name[..]))
  image = Image.open(bytes)
  var ranking = Ranking.new(5, 5), matches = [Match { driver: "", literals: 0, is_tied: false }; 5]
  for offers in lookups {
    for (driver, literals, sets) in offers { ranking.offer(Hit.new(driver, literals, sets)) }
    count = ranking.finish(image, edit matches)
    expect matches[..count] == plain_ranking(offers)
  }
}

test "a lookup ranks its identities' drivers together, though each has room for just one" (
  lookups: List<List<(Few, Few, Few)>>,
) {
  bytes = image_of(drivers.map(name => name[..]))
  image = Image.open(bytes)
  var ranking = Ranking.new(5, 1), matches = [Match { driver: "", literals: 0, is_tied: false }; 5]
  for offers in lookups {
    for (driver, literals, sets) in offers {
      ranking.offer(Hit.new(driver, literals, sets))
      ranking.end_identity()
    }

    count = ranking.finish(image, edit matches)
    expect matches[..count] == plain_ranking(offers)
  }
}

test "a driver that the image doesn't have is refused" {
  var ranking = Ranking.new(5, 5)
  expect ranking.offer(Hit.new(5, 1, sets: 0)) fails Damaged {}
}

test "more drivers than the image said that a lookup could find are refused" {
  var ranking = Ranking.new(5, 1)
  ranking.block(0)
  for driver in [u32(0), 3, 3] { ranking.offer(Hit.new(driver, 1, sets: 0)) }
  expect ranking.offer(Hit.new(4, 1, sets: 0)) fails Damaged {}
}

test "a later identity is held to that number too" {
  var ranking = Ranking.new(5, 1)
  ranking.offer(Hit.new(0, 1, sets: 0))
  ranking.end_identity()
  for driver in [u32(0), 3] { ranking.offer(Hit.new(driver, 1, sets: 0)) }
  expect ranking.offer(Hit.new(4, 1, sets: 0)) fails Damaged {}
}

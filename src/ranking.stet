// Collects the drivers that a lookup finds, once each, and puts them in order.

must not panic

import ./errors { Damaged }
import ./image { Image }
import ./names { driver_name, name_of }

// A driver that has a matching pattern. Both counts are of its most specific one.
pub data Match {
  driver: Str,
  literals: u32,  // The number of literal characters.
  sets: u32 = 0,  // The number of sets, such as `[0-9]`.
  is_tied: Bool,  // Whether another of the lookup's matches has as many of each.
}

// More literal characters make a higher score, and among equals more sets do. Hits are quicker to
// sort by that one number than by both counts.
pub data Hit { driver: u32, score: u64 }

pub inline fn Hit.new(driver: u32, literals: u32, sets: u32) -> Hit {
  claim result.driver == driver and result.literals() == literals and result.sets() == sets

  Hit { driver, score: u64(literals) * (1 << 32) + sets }
}

pub inline fn Hit.literals(self) -> u32 { u32(@score / (1 << 32)) }
pub inline fn Hit.sets(self) -> u32 { u32(@score % (1 << 32)) }

// Pairs are compared by their first parts, and then by their second.
pub spec fn Match.counts(self) -> (Int, Int) { (@literals, @sets) }

// The first `size` hits are this lookup's. A driver's place is its index among them, unless it's
// blocked. Places are never cleared, since one that's left from an earlier lookup doesn't lead back
// to its driver.
//
// A lookup takes its identities in turn. Between them they may find every driver.
pub type Ranking {
  pub readonly hits: List<Hit>,
  places: List<u32>,
  size: Size = 0,
  kept: Size = 0,  // How many of the hits were found for the earlier identities.
  capacity: Size,  // The most that one identity can add.
  pub readonly offers: ProofOnly<List<Hit>> = proof_only([]),  // For the current identity.
  pub readonly kept_offers: ProofOnly<List<Hit>> = proof_only([]),
  pub readonly blocked_ids: ProofOnly<List<u32>> = proof_only([]),
} where kept <= size <= hits.size and hits.size == places.size and places.size < blocked
  claim every index, hit in @hits[..@size] {
    hit.driver < @places.size and @places[hit.driver] == index
  }
  claim every driver in 0..@places.size { @is_blocked(driver) == @blocked_ids.has(u32(driver)) }
  // The hits are the best of the lookup's offers for each driver that isn't blocked.
  claim every hit in @hits[..@size] { @all_offers().has(hit) }
  claim every hit in @hits[@kept..@size] { @offers.has(hit) }
  claim every offer in @all_offers() {
    offer.driver < @places.size
      and (@is_blocked(offer.driver)
        or (@places[offer.driver] < @size
          and @hits[@places[offer.driver]].driver == offer.driver
          and @hits[@places[offer.driver]].score >= offer.score))
  }
  claim every method except [block] {
    @places.size == old @places.size
      and every driver in 0..@places.size { @is_blocked(driver) == (old self).is_blocked(driver) }
  }

const blocked: u32 = 0xffff_ffff

pub spec fn Ranking.is_blocked(self, driver: Int) -> Bool {
  0 <= driver < @places.size and @places[driver] == blocked
}

pub spec fn Ranking.all_offers(self) -> [Hit] { @kept_offers + @offers }

// The capacity is the most drivers that one identity can find.
pub fn Ranking.new(driver_count: u32, capacity: u32) -> Ranking {
  require driver_count < blocked
  claim result.blocked_ids.is_empty()

  Ranking {
    hits: List.filled(driver_count, Hit { driver: 0, score: 0 }),
    places: List.filled(driver_count, u32(0)),
    capacity,
  }
}

pub fn Ranking.driver_count(self) -> Size { @places.size }

pub fn Ranking.capacity(self) -> Size { @capacity }

pub fn Ranking.clear(edit self) {
  claim @all_offers().is_empty()

  (@size, @kept) = (0, 0)
  @offers = proof_only([])
  @kept_offers = proof_only([])
}

// Keeps what an identity found, and makes room for what the next one finds.
pub fn Ranking.end_identity(edit self) {
  claim @offers.is_empty() and @kept_offers == (old self).all_offers()

  @kept = @size
  @kept_offers = proof_only(@all_offers())
  @offers = proof_only([])
}

// Leaves a driver out of every later lookup.
pub fn Ranking.block(edit self, driver: u32) {
  require driver < @places.size
  claim @places == (old @places).with_item_at(driver, blocked)
  claim @blocked_ids == old @blocked_ids + [driver]

  @clear()
  @places[driver] = blocked
  @blocked_ids = proof_only(@blocked_ids + [driver])
}

pub spec data Numbers { items: List<u32> }

// Whether these offers are for no more than this many drivers.
pub spec fn fit_in(offers: [Hit], capacity: Int) -> Bool {
  any all: Numbers {
    all.items.size <= capacity and every offer in offers { all.items.has(offer.driver) }
  }
}

proof fn has_room(hits: [Hit], new: Hit, offers: [Hit], capacity: Int) {
  require (hits + [new]).all_distinct(hit => hit.driver), every hit in hits { offers.has(hit) }
  claim if fit_in(offers + [new], capacity) { hits.size < capacity }

  prove every all: Numbers {
    if every offer in offers + [new] { all.items.has(offer.driver) } { hits.size < all.items.size }
  } by {
    pigeonhole(hits + [new], hit => hit.driver, all.items)
  }
}

// Records that one of a driver's patterns matched. The driver is ranked by the best of them.
pub fn Ranking.offer(edit self, new: Hit) fails Damaged {
  // No driver that was found earlier is lost, or ranked lower.
  claim @size >= old @size and every index, hit in (old @hits)[..old @size] {
    @hits[index].driver == hit.driver and @hits[index].score >= hit.score
  }

  spec offers = old @offers + [new]
  claim if succeeds { @offers == offers }
  claim if new.driver < @driver_count() and fit_in(offers, @capacity()) { succeeds }
  claim @capacity() == (old self).capacity()

  driver = new.driver
  if driver >= @places.size { fail Damaged {} }
  place = @places[driver]
  if place == blocked {
    @offers = proof_only(offers)
    return
  }

  if place < @size and @hits[place].driver == driver {
    if new.score > @hits[place].score { @hits[place] = new }
    @offers = proof_only(offers)
    return
  }

  proof has_room(@hits[@kept..@size], new, @offers, @capacity)
  if @size - @kept == @capacity { fail Damaged {} }

  // `hits` has room for every driver, so this never fails. But a caller that says `must not panic`
  // can't use that proof, and wouldn't be released without the test (test/callers.sh).
  proof pigeonhole_in_range(@hits[..@size] + [new], hit => hit.driver, 0, @places.size)
  if @size == @hits.size { fail Damaged {} }

  @hits[@size] = new
  @places[driver] = u32(@size)
  @size += 1
  @offers = proof_only(offers)
}

// Whether the matches are the best of these offers for each driver that isn't blocked, by name.
pub spec fn Ranking.has_ranked(self, matches: [Match], image: Image, offers: [Hit]) -> Bool {
  if matches.size > @hits.size { return false }
  hits = @hits[..matches.size]
  hits.all_distinct(hit => hit.driver)
    and is_in_order(hits, hits.size)
    and (every index, hit in hits {
      offers.has(hit)
        and not @blocked_ids.has(hit.driver)
        and matches[index].literals == hit.literals()
        and matches[index].sets == hit.sets()
        and name_of(image, hit.driver) == matches[index].driver.bytes
    })
    and every offer in offers {
      @blocked_ids.has(offer.driver)
        or any hit in hits { hit.driver == offer.driver and hit.score >= offer.score }
    }
}

// Writes the matches, most specific first, and returns how many there are. Ties are in order of id,
// which is the order of their names. This leaves the ranking empty.
pub fn Ranking.finish(edit self, image: Image, edit matches: [Match]) -> Size fails Damaged {
  from image
  require @hits.size <= matches.size
  claim if succeeds { result <= matches.size }
  claim if succeeds { is_ranked(matches[..result]) }

  // Sorting neither adds a hit nor loses one.
  claim if succeeds {
    result == old @size and is_permutation(@hits[..result], (old @hits)[..result])
  }

  spec offers = (old self).all_offers()
  claim if succeeds { @has_ranked(matches[..result], image, offers) }
  claim if every offer in offers { name_of(image, offer.driver) is not none } { succeeds }

  size = @size
  @clear()
  if size > 1 { sort(edit @hits[..size]) }
  ranked = @hits[..size]
  proof permutation_has_same_items(ranked, (old @hits)[..size])
  for index, hit in ranked {
    prove offers.has(hit)
    driver = driver_name(image, hit.driver)
    matches[index] = Match {
      driver,
      literals: hit.literals(),
      sets: hit.sets(),
      is_tied: is_tied(ranked, index),
    }
  }

  size
}

// More literal characters always come first, and among equals more sets do. A match is marked
// exactly if another has as many of each.
pub spec fn is_ranked(matches: [Match]) -> Bool {
  every i in 0..matches.size {
    (every j in 0..i { matches[j].counts() >= matches[i].counts() })
      and matches[i].is_tied
        == any j in 0..matches.size { j != i and matches[j].counts() == matches[i].counts() }
  }
}

// This is heapsort, which needs no memory or recursion. The library's `sort_unstable` doesn't claim
// that its result is in order.
fn sort(edit hits: [Hit]) {
  claim is_permutation(hits, old hits) and is_in_order(hits, hits.size)

  // However many drivers match, and in whatever order they're found, this can't stall a lookup.
  claim outranks.calls.size <= 200 * hits.size

  for top in reverse 0..hits.size / 2 {
    invariant outranks.calls.size <= 128 * (hits.size / 2 - top)

    sink(edit hits, top, hits.size)
  }

  for last in reverse 1..hits.size {
    invariant outranks.calls.size <= 128 * (hits.size / 2 + hits.size - last)

    // The heap has its worst hit on top, and the hits that follow it are in their final places.
    invariant is_heap(hits, 0, last)
    invariant every i in last..hits.size {
      every j in 0..i { not outranks(hits[i], hits[j]) }
    }

    proof worst_is_on_top(hits, last + 1)
    hits.swap(0, last)
    sink(edit hits, 0, last)
  }
}

// Whether no hit from `top` on outranks one of its two children that are before `end`.
spec fn is_heap(hits: [Hit], top: Int, end: Int) -> Bool {
  end <= hits.size and every i in 1..end {
    (i - 1) / 2 < top or not outranks(hits[(i - 1) / 2], hits[i])
  }
}

proof fn worst_is_on_top(hits: [Hit], end: Int) {
  require is_heap(hits, 0, end)
  claim every i in 0..end { not outranks(hits[0], hits[i]) }

  if end > 1 { worst_is_on_top(hits, end - 1) }
}

// Moves the hit at `top` down to its place in the heap that's below it.
fn sink(edit hits: [Hit], top: Size, end: Size) {
  require top < end <= hits.size
  proved require is_heap(hits, top + 1, end)
  claim is_heap(hits, top, end) and is_permutation(hits, old hits)
  claim every i in end..hits.size { hits[i] == (old hits)[i] }
  claim every i in 0..end {
    any j in 0..end { hits[i] == (old hits)[j] }
  }

  claim outranks.calls.size <= 128

  var at = top
  while 2 * at + 1 < end {
    invariant top <= at < end and outranks.calls.size <= 2 * (at + 1).bit_width()
    invariant every i in 1..end {
      parent = (i - 1) / 2
      if parent == at {
        at == top or not outranks(hits[(at - 1) / 2], hits[i])
      } else {
        parent < top or not outranks(hits[parent], hits[i])
      }
    }

    var child = 2 * at + 1
    if child + 1 < end and outranks(hits[child], hits[child + 1]) { child += 1 }
    if not outranks(hits[at], hits[child]) { return }
    hits.swap(at, child)
    at = child
  }
}

spec fn is_in_order(hits: [Hit], count: Int) -> Bool {
  count <= hits.size and every i in 0..count {
    every j in 0..i { not outranks(hits[i], hits[j]) }
  }
}

fn outranks(a: Hit, b: Hit) -> Bool {
  a.score > b.score or (a.score == b.score and a.driver < b.driver)
}

// Whether another of the ranked hits has the same score as this one.
fn is_tied(ranked: [Hit], index: Size) -> Bool {
  require index < ranked.size

  score = ranked[index].score
  (index > 0 and ranked[index - 1].score == score)
    or (index + 1 < ranked.size and ranked[index + 1].score == score)
}

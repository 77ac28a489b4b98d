// Finds the drivers for a device's identity string, among the wildcard patterns that drivers claim.
//
// `pack` turns the patterns into one byte image, ahead of time. At startup, a Matcher searches that
// image in place, and reads only the nodes that an identity leads to.

pub module

import ./src/image { Image }
import ./src/packing
import ./src/ranking { Ranking, is_ranked }
import ./src/v1/walk as first_walk
import ./src/walk { Walk }

pub type Rule = packing.Rule
pub type Match = ranking.Match
pub type BadRules = packing.BadRules
pub type BadImage = image.BadImage
pub type Damaged = image.Damaged

// Returns the image for these rules. Their order doesn't matter, and nor do repeats.
pub fn pack(rules: [Rule]) -> List<u8> fails BadRules { packing.pack(rules) }

// Borrows an image, and owns the scratch space for one lookup at a time.
pub type Matcher { image: Image, walk: AnyWalk, ranking: Ranking, matches: List<Match> }
  where ranking.driver_count() == image.header.driver_count and matches.size == ranking.capacity()

// Each format of image has its own.
type AnyWalk = current(Walk) | first(first_walk.Walk)

// Reads the image's header, and allocates all the memory that any lookup in it can need.
pub fn Matcher.open(bytes: [u8]) -> Matcher fails BadImage {
  claim never panics
  claim terminates

  opened = Image.open(bytes)
  capacity = opened.header.max_matches()
  Matcher {
    image: opened,
    walk: match opened.header.second {
      some(part) => :current(Walk.new(opened, part))
      none => :first(first_walk.Walk.new(opened))
    },
    ranking: Ranking.new(opened.header.driver_count, capacity),
    matches: List.filled(capacity, Match { driver: "", literals: 0, is_tied: false }),
  }
}

// Leaves a driver out of this matcher's later lookups. Returns false if the image has no driver of
// that name, which needn't be a mistake, since one block list may serve several images.
pub fn Matcher.block(edit self, driver: Str) -> Bool fails Damaged {
  claim never allocates
  claim never panics
  claim terminates

  id = @image.find_driver(driver) else return false
  @ranking.block(id)
  true
}

// Returns each driver that has a matching pattern and isn't blocked, with the most literal
// characters first, and ties in order of name. The result is in the scratch space, so it lasts
// until the matcher's next call.
pub fn Matcher.lookup(edit self, identity: Str) -> edit [Match] fails Damaged {
  count = @fill_matches(identity)
  @matches[..count]
}

// Returns the number of matches. The claims are here because `lookup` returns a place.
fn Matcher.fill_matches(edit self, identity: Str) -> Size fails Damaged {
  claim never allocates
  claim never panics
  claim terminates
  claim if succeeds { result <= @matches.size and is_ranked(@matches[..result]) }

  @ranking.clear()
  match edit @walk {
    :current(walk) => walk.run(identity, edit @ranking, _ => {})
    :first(walk) => walk.run(@image, identity, edit @ranking, _ => {})
  }

  @ranking.finish(@image, edit @matches)
}

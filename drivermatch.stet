// Finds the drivers for a device's identity string, among the wildcard patterns that drivers claim.
//
// `pack` turns the patterns into one byte image, ahead of time. At startup, a Matcher searches that
// image in place, and reads only the nodes that an identity leads to.

pub module

import ./src/aliases
import ./src/ddm1/walk as ddm1_walk
import ./src/errors
import ./src/image { Image }
import ./src/name_index { find_driver, has_sound_names, name_is_found }
import ./src/names { has_driver }
import ./src/packing
import ./src/promise {
  are_offers_for, blocks_by_name, is_answer, is_image_of, ranked_is_answer, works_for,
}
import ./src/ranking { Ranking, is_ranked }
import ./src/room { Room }
import ./src/tree { Tree }
import ./src/walk { Walk }

pub type Rule = packing.Rule
pub type Match = ranking.Match
pub type BadAliases = aliases.BadAliases
pub type BadRules = packing.BadRules
pub type BadImage = errors.BadImage
pub type Damaged = errors.Damaged

// Returns the rules of an alias list, in order. Each line is `alias PATTERN DRIVER`, unless it's
// empty or starts with `#`. Any other line, a comment after an alias, a CR that no LF follows or a
// bad pattern refuses the whole list.
pub fn parse_aliases(text: Str) -> List<Rule> fails BadAliases {
  claim if succeeds { aliases.are_rules_of(result, text.line_list()) }
  claim if succeeds { aliases.has_no_lone_cr(text) }

  aliases.parse(text)
}

// Whether these bytes are an image that gives the right answers for these rules, whatever the
// identity is (src/promise.stet).
pub spec fn is_packed(bytes: [u8], rules: [Rule]) -> Bool {
  opened = Image.open(bytes) catch _ { return false }
  is_image_of(opened, rules)
}

// Returns the image for these rules. Their order doesn't matter, and nor do repeats.
pub fn pack(rules: [Rule]) -> List<u8> fails BadRules {
  claim if succeeds { is_packed(result, rules) }

  packing.pack(rules)
}

// Borrows an image, and owns the scratch space for one lookup at a time.
pub type Matcher {
  image: Image,
  walk: AnyWalk,
  ranking: Ranking,
  matches: List<Match>,
  blocked: ProofOnly<List<Text>> = proof_only([]),
}
  where ranking.driver_count() == image.header.driver_count
    and matches.size == ranking.driver_count()
  claim if @image.header.format is not :ddm1 {
    @walk is :current(walk)
      and walk.tree == Tree.new(@image)
      and walk.has(Room.new(@image))
      and @ranking.capacity() == @image.header.max_matches
  }
  claim if has_sound_names(@image) { blocks_by_name(@ranking, @image, @blocked) }

// Whether the matcher's image was packed from these rules.
pub spec fn Matcher.holds(self, rules: [Rule]) -> Bool { is_image_of(@image, rules) }

// The names that `block` has been given.
pub spec fn Matcher.blocked_names(self) -> List<Text> { @blocked }

// DDM1 has a walk of its own.
type AnyWalk = current(Walk) | ddm1(ddm1_walk.Walk)

// Reads the image's header, and allocates all the memory that any lookup in it can need.
pub fn Matcher.open(bytes: [u8]) -> Matcher fails BadImage {
  claim never panics
  claim terminates
  claim every rules: List<Rule> {
    if is_packed(bytes, rules) { succeeds and result.holds(rules) }
  }

  claim if succeeds { result.blocked_names().is_empty() }

  opened = Image.open(bytes)
  driver_count = opened.header.driver_count
  Matcher {
    image: opened,
    walk: match opened.header.format {
      :ddm1 => :ddm1(ddm1_walk.Walk.new(opened))
      :ddm2 | :ddm3 | :ddm4 => :current(Walk.new(opened))
    },
    ranking: Ranking.new(driver_count, opened.header.max_matches),
    matches: List.filled(driver_count, Match { driver: "", literals: 0, is_tied: false }),
  }
}

// Leaves a driver out of this matcher's later lookups. Returns false if the image has no driver of
// that name, which needn't be a mistake, since one block list may serve several images.
pub fn Matcher.block(edit self, driver: Str) -> Bool fails Damaged {
  claim never allocates
  claim never panics
  claim terminates
  claim if has_sound_names(@image) { succeeds and result == has_driver(@image, driver.bytes) }
  claim if succeeds { @blocked_names() == (old self).blocked_names() + [driver] }

  proof name_is_found(@image, driver)
  found = find_driver(@image, driver)
  if found is some(id) { @ranking.block(id) }
  @blocked = proof_only(@blocked + [driver])
  found is not none
}

// Returns each driver that has a matching pattern and isn't blocked, with the most literal
// characters first, then the most sets, and ties in order of name. The result is in the scratch
// space, so it lasts until the matcher's next call.
pub fn Matcher.lookup(edit self, identity: Str) -> edit [Match] fails Damaged {
  @lookup_device([identity])
}

// The same, for a device that has any number of identities. A pattern matches the device if it
// matches the whole of any one of them, so their order doesn't matter, and nor do repeats.
pub fn Matcher.lookup_device(edit self, identities: [Str]) -> edit [Match] fails Damaged {
  count = @fill_matches(identities)
  @matches[..count]
}

// Returns the number of matches. The claims are here because a lookup returns a place.
//
// A caller that says `must not panic` can't use the longer proofs. So each bound that a guard needs
// is a claim of its own, here and in the functions that this calls (test/callers.sh).
fn Matcher.fill_matches(edit self, identities: [Str]) -> Size fails Damaged {
  claim never allocates
  claim never panics
  claim terminates
  claim if succeeds { result <= @matches.size }
  claim if succeeds { is_ranked(@matches[..result]) }
  claim every rules: List<Rule> {
    if @holds(rules) {
      succeeds and is_answer(@matches[..result], rules, @blocked, identities)
    }
  }

  @ranking.clear()
  for done, identity in identities {
    invariant @ranking.offers.is_empty()
    invariant every rules: List<Rule> {
      if @holds(rules) {
        are_offers_for(@ranking.kept_offers, @image, rules, identities[..done])
      }
    }

    prove every rules: List<Rule> {
      if @holds(rules) { works_for(@image, rules, identity.bytes) }
    }

    match edit @walk {
      :current(walk) => walk.run(identity, edit @ranking, _ => {})
      :ddm1(walk) => walk.run(@image, identity, edit @ranking, _ => {})
    }

    @ranking.end_identity()
  }

  spec offers = @ranking.all_offers()
  count = @ranking.finish(@image, edit @matches)
  prove every rules: List<Rule> {
    if @holds(rules) { is_answer(@matches[..count], rules, @blocked, identities) }
  } by {
    ranked_is_answer(@matches[..count], @ranking, offers, @image, rules, @blocked, identities)
  }

  count
}

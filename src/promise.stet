// What the package promises of a lookup, and what that takes of an image. Only proofs use this.

import ./audit { Audit, counts_fit, gives, has_its_entries, is_always_intact }
import ./graph { Graph }
import ./image { Image }
import ./intact { is_intact }
import ./meaning { literal_count, matches, set_count }
import ./name_index { has_sound_names, names_differ }
import ./names { has_driver, name_of }
import ./packing { Rule, are_entries }
import ./pattern { tokens_count_the_same, tokens_mean_the_same, tokens_of }
import ./ranking { Hit, Match, Ranking, is_ranked }
import ./room { Room }
import ./tree { Tree }
import ./writer { Entry }

// Whether these are the right matches for a device with these identities.
pub spec fn is_answer(found: [Match], rules: [Rule], blocked: [Text], identities: [Str]) -> Bool {
  // Each one has a pattern that matches, with that many literal characters and sets, and isn't
  // blocked.
  has_no_others = every each in found {
    not blocked.has(each.driver) and any rule in rules {
      rule.driver == each.driver
        and matches_device(rule, identities)
        and counts_of(rule) == each.counts()
    }
  }

  // No driver that has a matching pattern is left out unless it's blocked, or is ranked too low.
  has_them_all = every rule in rules {
    blocked.has(rule.driver) or not matches_device(rule, identities) or any each in found {
      each.driver == rule.driver and each.counts() >= counts_of(rule)
    }
  }

  has_ties_by_name = every i in 1..found.size {
    found[i - 1].counts() != found[i].counts() or found[i - 1].driver < found[i].driver
  }

  has_no_others
    and has_them_all
    and found.all_distinct(each => each.driver)
    and is_ranked(found)
    and has_ties_by_name
}

spec fn matches_device(rule: Rule, identities: [Str]) -> Bool {
  any identity in identities { matches(rule.pattern.bytes, identity.bytes) }
}

// What a rule is ranked by, in order of importance.
spec fn counts_of(rule: Rule) -> (Int, Int) {
  (literal_count(rule.pattern.bytes), set_count(rule.pattern.bytes))
}

spec fn fits_in_hit(rule: Rule) -> Bool {
  (literals, sets) = counts_of(rule)
  0 <= literals <= 0xffff_ffff and 0 <= sets <= 0xffff_ffff
}

spec data Identity { bytes: List<u8> }

// Whether an image is intact for every identity, and leads to just the rules that match it.
pub spec fn is_image_of(image: Image, rules: [Rule]) -> Bool {
  opaque

  claim if result { has_sound_names(image) and image.header.format is not :ddm1 }

  has_sound_names(image)
    and image.header.format is not :ddm1
    and (every rule in rules { has_driver(image, rule.driver.bytes) and fits_in_hit(rule) })
    and every identity: Identity {
      if is_utf8(identity.bytes) { works_for(image, rules, identity.bytes) }
    }
}

pub spec fn works_for(image: Image, rules: [Rule], identity: [u8]) -> Bool {
  if image.header.format is :ddm1 { return false }
  graph = Graph { tree: Tree.new(image), text: identity }
  is_intact(graph, Room.new(image)) and every hit: Hit {
    graph.reaches(:hit(hit)) == any rule in rules { is_hit_of(image, rule, identity, hit) }
  }
}

spec fn is_hit_of(image: Image, rule: Rule, identity: [u8], hit: Hit) -> Bool {
  hit.driver < image.header.driver_count
    and name_of(image, hit.driver) == rule.driver.bytes
    and matches(rule.pattern.bytes, identity)
    and literal_count(rule.pattern.bytes) == hit.literals()
    and set_count(rule.pattern.bytes) == hit.sets()
}

pub spec fn are_ids(ids: [u32], image: Image, rules: [Rule]) -> Bool {
  ids.size == rules.size and every index in 0..rules.size {
    ids[index] < image.header.driver_count
      and name_of(image, ids[index]) == rules[index].driver.bytes
  }
}

pub proof fn audit_is_enough(audit: Audit, image: Image, rules: [Rule], ids: [u32]) {
  require image.header.format is not :ddm1
    and audit.tree == Tree.new(image)
    and audit.room == Room.new(image)
  require audit.has_passed(),
    has_sound_names(image),
    are_entries(audit.entries, rules, ids),
    are_ids(ids, image, rules)
  claim is_image_of(image, rules)

  prove every identity: Identity {
    if is_utf8(identity.bytes) { works_for(image, rules, identity.bytes) }
  } by {
    is_always_intact(audit, identity.bytes)
    prove every hit: Hit {
      Graph { tree: audit.tree, text: identity.bytes }.reaches(:hit(hit))
        == any rule in rules { is_hit_of(image, rule, identity.bytes, hit) }
    } by {
      hit_is_of_rule(audit, image, rules, ids, identity.bytes, hit)
    }
  }

  prove every index in 0..rules.size { fits_in_hit(rules[index]) } by {
    tokens_count_the_same(rules[index].pattern.bytes)
    counts_fit(audit)
  }
}

proof fn hit_is_of_rule(
  audit: Audit,
  image: Image,
  rules: [Rule],
  ids: [u32],
  identity: [u8],
  hit: Hit,
) {
  require audit.has_passed(),
    has_sound_names(image),
    are_entries(audit.entries, rules, ids),
    are_ids(ids, image, rules),
    is_utf8(identity)
  claim Graph { tree: audit.tree, text: identity }.reaches(:hit(hit))
    == any rule in rules { is_hit_of(image, rule, identity, hit) }

  has_its_entries(audit, identity, hit)
  prove every index in 0..rules.size {
    gives(
      Entry { tokens: tokens_of(rules[index].pattern.bytes), driver: ids[index] },
      0,
      identity,
      0,
      hit,
    ) == is_hit_of(image, rules[index], identity, hit)
  } by {
    tokens_mean_the_same(rules[index].pattern.bytes, identity)
    tokens_count_the_same(rules[index].pattern.bytes)
  }
}

// Whether the drivers that a ranking leaves out are those with these names.
pub spec fn blocks_by_name(ranking: Ranking, image: Image, blocked: [Text]) -> Bool {
  every id in 0..image.header.driver_count {
    ranking.blocked_ids.has(id) == any name in blocked { name_of(image, id) == name.bytes }
  }
}

// Whether these are just the hits of the rules that match a device.
pub spec fn are_offers_for(offers: [Hit], image: Image, rules: [Rule], identities: [Str]) -> Bool {
  every hit: Hit {
    offers.has(hit) == any identity in identities {
      any rule in rules { is_hit_of(image, rule, identity.bytes, hit) }
    }
  }
}

pub proof fn ranked_is_answer(
  found: [Match],
  ranking: Ranking,
  offers: [Hit],
  image: Image,
  rules: [Rule],
  blocked: [Text],
  identities: [Str],
) {
  require is_image_of(image, rules),
    are_offers_for(offers, image, rules, identities),
    blocks_by_name(ranking, image, blocked)
  require ranking.has_ranked(found, image, offers), is_ranked(found)
  claim is_answer(found, rules, blocked, identities)

  spec hits = ranking.hits[..found.size]
  prove every rule in rules {
    blocked.has(rule.driver) or not matches_device(rule, identities) or any each in found {
      each.driver == rule.driver and each.counts() >= counts_of(rule)
    }
  } by {
    prove has_driver(image, rule.driver.bytes) and fits_in_hit(rule)
    prove every id in 0..image.header.driver_count {
      if name_of(image, id) == rule.driver.bytes and matches_device(rule, identities) {
        offers.has(Hit.new(id, u32(counts_of(rule).0), u32(counts_of(rule).1)))
      }
    }
  }

  prove every i in 0..found.size {
    every j in 0..i { found[i].driver != found[j].driver }
  } by {
    names_differ(image, hits[i].driver, hits[j].driver)
  }
}

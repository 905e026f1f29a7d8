// Narrows the matches by facets, and puts them in order.
import ./matches { Match }

// A facet that's none lets everything through.
pub data Filter { reading: Size? = none, subject: Text? = none, root: Text? = none }

pub fn Filter.allows(self, found: Match) -> Bool {
  (@reading is none or @reading == found.reading)
    and (@subject is none or @subject == found.entry.subject)
    and (@root is not some(root) or found.entry.roots.has(root))
}

// Lists each entry once, by its closest match.
pub fn rank(matches: [Match], filter: Filter) -> List<Match> {
  // Exact matches are above peeled ones, and those are above mere relatives.
  claim is_in_tier_order(result)
  claim every later in 0..result.size {
    every earlier in 0..later {
      (above, below) = (result[earlier].tier, result[later].tier)
      (below != :exact or above == :exact)
        and (below != :peeled or above is :exact | :peeled)
        and (above != :relative or below == :relative)
    }
  }

  // A verb or an adjective is never above another kind of name that fits as well.
  claim every later in 0..result.size {
    every earlier in 0..later { not should_give_way(result[earlier], result[later]) }
  }

  // Each entry is listed once, and only if the facets allow it.
  claim every later in 0..result.size {
    every earlier in 0..later { result[earlier].position != result[later].position }
  }

  claim every shown in result { matches.has(shown) and filter.allows(shown) }

  // No entry is lost, or is listed lower than it deserves.
  claim every found in matches {
    if filter.allows(found) { is_listed(found, result) }
  }

  ordered = closest_first(matches)
  var ranked = List<Match>()
  for at, found in ordered {
    invariant every shown in ranked {
      every i in at..ordered.size { Int(shown.tier) <= Int(ordered[i].tier) }
    }

    invariant every shown in ranked {
      every i in at..ordered.size { not should_give_way(shown, ordered[i]) }
    }

    invariant every seen in ordered[..at] {
      if filter.allows(seen) { is_listed(seen, ranked) }
    }

    if filter.allows(found) and not ranked.any(shown => shown.position == found.position) {
      ranked.push(found)
    }
  }

  ranked
}

spec fn is_in_tier_order(matches: [Match]) -> Bool {
  every later in 0..matches.size {
    every earlier in 0..later { Int(matches[earlier].tier) <= Int(matches[later].tier) }
  }
}

spec fn should_give_way(found: Match, other: Match) -> Bool {
  found.tier == other.tier
    and found.basis is :whole(own)
    and other.basis is :whole(rival)
    and own.name.gives_way_to(rival.name)
    and rival.peeled_count() <= own.peeled_count()
}

spec fn is_listed(found: Match, ranked: [Match]) -> Bool {
  any shown in ranked {
    shown.position == found.position and Int(shown.tier) <= Int(found.tier)
  }
}

// The second sort keeps the first one's order within each tier.
fn closest_first(matches: [Match]) -> List<Match> {
  claim is_permutation(result, matches) and is_in_tier_order(result)
  claim every later in 0..result.size {
    every earlier in 0..later { not should_give_way(result[earlier], result[later]) }
  }

  matches.sorted_by(distance).sorted_by(found => Int(found.tier))
}

// Within a tier, a match is closer if it needs less peeling, then if it isn't on a verb or an
// adjective, then if it needs less respelling, and then if it's on the term itself.
fn distance(found: Match) -> (Int, Bool, Int, Int) {
  match found.basis {
    :whole(occurrence) => {
      seams = occurrence.readings.sum(it => it.pieces().count(piece => piece.seam != :unchanged))
      respelled = seams + occurrence.respellings().size
      (occurrence.peeled_count(), occurrence.name.gives_way(), respelled, Int(occurrence.name.kind))
    }
    :shared_word(name, _) => (0, name.gives_way(), 0, Int(name.kind))
    :shared_root(_) => (0, false, 0, 0)
  }
}

// A value that a facet can take, and how many entries choosing it would leave.
pub data Choice<T> { value: T, count: Int }

pub fn count_for(matches: [Match], filter: Filter) -> Int {
  Set.of(matches.filter(found => filter.allows(found)).map(found => found.position)).size
}

// A facet keeps its choices, and their order, while the others change. Only its counts move.
pub fn reading_choices(matches: [Match], filter: Filter) -> List<Choice<Size>> {
  var numbers = List<Size>()
  for found in closest_first(matches) { numbers.push_unique(found.reading) }

  numbers.map(value => Choice {
    value,
    count: count_for(matches, Filter { ..filter, reading: value }),
  })
}

pub fn subject_choices(matches: [Match], filter: Filter) -> List<Choice<Text>> {
  var subjects = List<Text>()
  for found in rank(matches, Filter {}) { subjects.push_unique(found.entry.subject) }
  subjects.map(value => Choice {
    value,
    count: count_for(matches, Filter { ..filter, subject: value }),
  })
}

pub fn root_choices(matches: [Match], filter: Filter) -> List<Choice<Text>> {
  var roots = List<Text>()
  for found in rank(matches, Filter {}) {
    for root in found.entry.roots { roots.push_unique(root) }
  }

  roots.map(value => Choice { value, count: count_for(matches, Filter { ..filter, root: value }) })
}

// Makes one entry of several that were saved with the same term and English name.
import ./entry { Entry, is_own_word, look_of }

pub fn combined(twins: [Entry]) -> Entry {
  require not twins.is_empty()
  claim result.term == twins[0].term and result.english == twins[0].english
  claim result.subject == twins[0].subject
  claim every twin in twins { has_words_of(result, twin) }
  claim if twins.size == 1 { result == twins[0] }

  if twins is [only] { return only }
  all = Entry {
    ..twins[0],
    roots: each_once(twins.flat_map(twin => twin.roots)),
    forms: each_once(twins.flat_map(twin => twin.forms)),
    avoid: twins.flat_map(twin => twin.avoid),
    note: joined(twins.map(twin => twin.note)),
    example: joined(twins.map(twin => twin.example)),
    verbs: each_once(twins.flat_map(twin => twin.verbs)),
    adjectives: each_once(twins.flat_map(twin => twin.adjectives)),
  }.without_avoiding_itself()

  prove every twin in twins {
    every root in twin.roots { shows(all.roots, root) }
  }

  prove every twin in twins {
    every form in twin.forms { shows(all.forms, form) }
  }

  prove every twin in twins {
    every verb in twin.verbs { shows(all.verbs, verb) }
  }

  prove every twin in twins {
    every adjective in twin.adjectives { shows(all.adjectives, adjective) }
  }

  prove every twin in twins {
    every word in twin.avoid {
      all.avoid.has(word) or is_own_word(word, all, :same_key_or_look)
    }
  }

  Entry { ..all, avoid: each_once(all.avoid) }
}

// The entry has each of the other's roots, forms, verbs and adjectives, and avoids what the other
// does, unless that's one of its own words.
pub spec fn has_words_of(entry: Entry, other: Entry) -> Bool {
  opaque

  (every root in other.roots { shows(entry.roots, root) })
    and (every form in other.forms { shows(entry.forms, form) })
    and (every verb in other.verbs { shows(entry.verbs, verb) })
    and (every adjective in other.adjectives { shows(entry.adjectives, adjective) })
    and (every word in other.avoid {
      shows(entry.avoid, word) or is_own_word(word, entry, :same_key_or_look)
    })
}

spec fn shows(texts: [Text], text: Str) -> Bool {
  any kept in texts { look_of(kept) == look_of(text) }
}

fn joined(texts: [Text]) -> Text {
  each_once(texts).filter(text => not look_of(text).is_empty()).join(" / ")
}

// Of texts that look the same, the first is kept.
fn each_once(texts: [Text]) -> List<Text> {
  claim every text in texts { shows(result, text) }

  var kept = List<Text>(), seen = Set<Text>()
  for text in texts {
    invariant every look in seen {
      any it in kept { look_of(it) == look }
    }

    if seen.add(look_of(text)) { kept.push(text) }
  }

  kept
}

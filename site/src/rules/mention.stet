// Chooses the terms that a message is said to use.
import ./index { Index }
import ./lead { leads }
import ./name { Name }
import ./occurrence { Occurrence, is_written_as_it_stands, occurrence_around, spells_out }
import ./passage { Passage }

// A stretch of a message that uses a term. It has several `names` if they fit it equally well, and
// those may be of different entries.
pub data Mention { occurrence: Occurrence, names: List<Name> }

pub fn Mention.entries(self) -> List<Size> {
  claim every name in @names { result.has(name.entry) }
  claim every entry in result { @names.any(name => name.entry == entry) }

  var entries = List<Size>()
  for name in @names { entries.push_unique(name.entry) }
  entries
}

// The word to warn of, if the message only reaches this entry by one that it avoids.
pub fn Mention.avoided_for(self, entry: Size) -> Text? {
  own = @names.filter(name => name.entry == entry)
  if own.all(name => name.kind == :avoided) { own.first()?.text } else { none }
}

pub spec fn Mention.covers(self, word: Int) -> Bool {
  @occurrence.first_word <= word < @occurrence.first_word + @occurrence.readings.size
}

// Goes through the passage from its start, and takes the longest and closest name at each word.
pub fn mentions(index: Index, passage: Passage) -> List<Mention> {
  claim every mention in result {
    is_used(mention, index, passage) and is_closest(mention, index, passage)
  }

  claim are_apart_in(result, passage)

  // No word that starts a name as it stands is passed over.
  claim every word in 0..passage.words.size { is_dealt_with(word, result, index, passage) }

  var found = List<Mention>(), at = 0
  while at < passage.words.size {
    invariant at >= 0 and every mention in found { ends_by(mention, at) }

    // Each word so far is in a mention, or starts no name as it stands.
    invariant every word in 0..at { is_dealt_with(word, found, index, passage) }

    mention = mention_from(index, passage, at) else {
      at += 1
      continue
    }

    at += mention.occurrence.size()
    found.push(mention)
  }

  found
}

// They're all in the passage, in order, and no word is in two.
pub spec fn are_apart_in(found: [Mention], passage: Passage) -> Bool {
  (every mention in found { mention.occurrence.is_in(passage) }) and every later in 0..found.size {
    every earlier in 0..later { ends_by(found[earlier], found[later].occurrence.first_word) }
  }
}

spec fn ends_by(mention: Mention, word: Int) -> Bool {
  mention.occurrence.first_word + mention.occurrence.readings.size <= word
}

spec fn is_dealt_with(word: Int, found: [Mention], index: Index, passage: Passage) -> Bool {
  (any mention in found { mention.covers(word) })
    or every name in index.names { not spells_out(passage, word, name) }
}

spec fn is_used(mention: Mention, index: Index, passage: Passage) -> Bool {
  mention.occurrence.is_in(passage)
    and mention.names.has(mention.occurrence.name)
    and every name in mention.names {
      index.names.has(name) and any found: Occurrence {
        found.name == name
          and found.first_word == mention.occurrence.first_word
          and found.is_in(passage)
      }
    }
}

// A name that's written as it stands gives way to a longer one. Otherwise nothing is drawn as
// peeled, and its entry is listed, unless it's a verb or an adjective and another name is exact
// too.
spec fn is_closest(mention: Mention, index: Index, passage: Passage) -> Bool {
  chosen = mention.occurrence
  every name in index.names {
    if spells_out(passage, chosen.first_word, name) {
      chosen.name.is_longer_than(name)
        or (is_written_as_it_stands(chosen)
          and mention.names.has(name) != name.gives_way_to(chosen.name))
    }
  }
}

fn mention_from(index: Index, passage: Passage, at: Int) -> Mention? {
  claim match result {
    some(mention) => mention.occurrence.first_word == at
      and is_used(mention, index, passage)
      and is_closest(mention, index, passage)
    none => every name in index.names { not spells_out(passage, at, name) }
  }

  closest(occurrences_from(index, passage, at))
}

fn occurrences_from(index: Index, passage: Passage, at: Int) -> List<Occurrence> {
  claim every found in result {
    found.first_word == at and found.is_in(passage) and index.names.has(found.name)
  }

  claim every name in index.names {
    if spells_out(passage, at, name) {
      any found in result { found.name == name and is_written_as_it_stands(found) }
    }
  }

  all = leads(index, passage, at)
  var found = List<Occurrence>()
  for number, lead in all {
    invariant every one in found {
      one.first_word == at and one.is_in(passage) and index.names.has(one.name)
    }

    invariant every done in all[..number] {
      if done.reading == 0 and done.word == 0 and spells_out(passage, at, index.names[done.name]) {
        any one in found {
          one.name == index.names[done.name] and is_written_as_it_stands(one)
        }
      }
    }

    if lead.word == 0
        and occurrence_around(passage, at, lead.reading, index.names[lead.name], 0)
          is some(occurrence) {
      found.push(occurrence)
    }
  }

  found
}

fn closest(candidates: [Occurrence]) -> Mention? {
  claim (result is none) == candidates.is_empty()
  claim if result is some(mention) {
    candidates.has(mention.occurrence) and every other in candidates {
      not beats(other, mention.occurrence)
        and (beats(mention.occurrence, other) or mention.names.has(other.name))
    }
  }

  claim if result is some(mention) {
    every name in mention.names {
      any other in candidates { other.name == name and not beats(mention.occurrence, other) }
    }
  }

  best = try candidates.min_by(closeness)
  ties = candidates.filter(candidate => closeness(candidate) == closeness(best))
  Mention { occurrence: best, names: ties.map(tie => tie.name) }
}

// The longer name wins, then the exact one, then the one with less peeled off, and then the one
// that isn't a verb or an adjective.
spec fn beats(one: Occurrence, other: Occurrence) -> Bool {
  if one.name.is_longer_than(other.name) { return true }
  if other.name.is_longer_than(one.name) { return false }
  if is_written_as_it_stands(one) != is_written_as_it_stands(other) {
    return is_written_as_it_stands(one)
  }

  if particle_count(one) != particle_count(other) {
    return particle_count(one) < particle_count(other)
  }

  other.name.gives_way_to(one.name)
}

spec fn particle_count(occurrence: Occurrence) -> Int {
  occurrence.readings.sum(reading => reading.prefixes.size + reading.suffixes.size)
}

fn closeness(occurrence: Occurrence) -> (Int, Int, Bool, Int, Bool) {
  (words, signs) = occurrence.name.length()
  (
    -words,
    -signs,
    not occurrence.is_exact(),
    occurrence.peeled_count(),
    occurrence.name.gives_way(),
  )
}

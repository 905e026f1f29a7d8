// Looks up one word of a passage.
import ./grammar { PartOfSpeech, has_only_pieces_of }
import ./index { Index }
import ./letters { Span }
import ./matches { Match, misses_no_name, pieces_lead_to_their_own_kind, spelled_matches }
import ./passage { Passage }
import ./reading { Reading }
import ./relatives { Kinship, kinships, relatives }

// `span` covers the word, or the whole of the term that it's part of. An entry has one of the
// `matches` for each way in which it was reached.
pub data Search {
  span: Span,
  readings: List<Reading>,
  kinships: List<Kinship>,
  matches: List<Match>,
}

pub fn search(index: Index, passage: Passage, at: Int) -> Search {
  claim every found in result.matches { found.is_reached(index, passage, at) }
  claim misses_no_name(result.matches, index, passage, at)
  claim result.readings == passage.words[at].readings

  // With no verbs or adjectives in the glossary, their readings find nothing, not even a relative.
  claim if index.entries.all(entry => entry.verbs.is_empty() and entry.adjectives.is_empty()) {
    every found in result.matches { has_only_pieces_of(:noun, result.readings[found.reading]) }
  }

  readings = passage.words[at].readings
  spelled = spelled_matches(index, passage, at)
  found = kinships(index, readings, spelled)
  prove PartOfSpeech.noun.takes(readings[0])
  prove every one in spelled {
    if one.entry.verbs.is_empty() and one.entry.adjectives.is_empty() {
      has_only_pieces_of(:noun, readings[one.reading])
    }
  } by {
    pieces_lead_to_their_own_kind(one, index, passage, at)
  }

  Search {
    span: searched_span(passage, at, spelled),
    readings,
    kinships: found,
    matches: spelled + relatives(index, found),
  }
}

pub fn Search.has_own_entry(self) -> Bool { @matches.any(found => found.basis is :whole(_)) }

// What the stem means under one reading, if it's a term by itself.
pub fn Search.meaning_of(self, reading: Size) -> Text? {
  var meanings = List<Text>()
  for found in @matches {
    if found.reading == reading and found.basis is :whole(occurrence) and occurrence.size() == 1 {
      meanings.push_unique(found.entry.english)
    }
  }

  if meanings.is_empty() { none } else { meanings.join(", ") }
}

fn searched_span(passage: Passage, at: Int, spelled: [Match]) -> Span {
  for found in spelled {
    if found.basis is :whole(occurrence) { return occurrence.span_in(passage) }
  }

  passage.words[at].span
}

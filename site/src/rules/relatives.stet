// Finds the entries that share a root with the searched word.
import ./article { after_alef_lam }
import ./grammar { PartOfSpeech, has_only_pieces_of }
import ./index { Index }
import ./letters { key_of_text, letters_of }
import ./matches { Match }
import ./name { words_of }
import ./reading { Reading }
import ./roots { Analysis, analyses, parse_root }

// A root that one of the word's readings has. It's from the glossary, unless it was `guessed_from`
// a pattern.
pub data Kinship { root: Text, reading: Size, guessed_from: Text? = none }

pub fn kinships(index: Index, readings: [Reading], spelled: [Match]) -> List<Kinship> {
  // A reading as a verb or an adjective leads to no root, unless it has found an entry.
  claim every kinship in result {
    kinship.reading == 0
      or is_noun_reading(readings, kinship.reading)
      or any direct in spelled { direct.reading == kinship.reading }
  }

  var found = List<Kinship>()
  for direct in spelled {
    for root in roots_behind(direct, readings[direct.reading]) {
      found.push_unique(Kinship { root, reading: direct.reading })
    }
  }

  // Someone who types a bare root wants its family, whatever else those letters spell.
  if parse_root(readings[0].stem.spelling) is some(root) and index.families.has(root) {
    found.push_unique(Kinship { root, reading: 0 })
  }

  if spelled.is_empty() and found.is_empty() { guesses(index, readings) } else { found }
}

spec fn is_noun_reading(readings: [Reading], number: Int) -> Bool {
  number < readings.size and has_only_pieces_of(:noun, readings[number])
}

// A term of several words has several roots, and only the searched word's own root counts.
fn roots_behind(direct: Match, reading: Reading) -> List<Text> {
  if direct.basis is :whole(_) and words_of(letters_of(direct.entry.term)).size == 1 {
    return direct.entry.roots
  }

  possible = analyses(reading.headword())
  direct.entry.roots.filter(root => possible.any(analysis => analysis.root == root))
}

// These join a sentence together. Any root that they seem to have is a coincidence.
const function_words: List<Text> = [
  "إلى", "على", "هذا", "هذه", "ذلك", "تلك", "الذي", "التي", "غير", "ليس", "لكن", "لأن", "إذا",
  "عند", "بعد", "قبل", "حتى", "دون", "بين", "هناك", "فقط", "حول", "عبر", "لدى",
].map(word => key_of_text(word))

// Gives the glossary's roots that fit the word with the least strain, each by the reading that
// leaves the shortest stem.
fn guesses(index: Index, readings: [Reading]) -> List<Kinship> {
  claim every kinship in result { is_noun_reading(readings, kinship.reading) }

  var candidates = List<(Analysis, Size)>()
  for number, reading in readings {
    invariant every candidate in candidates { is_noun_reading(readings, candidate.1) }

    if not PartOfSpeech.noun.takes(reading) { continue }
    if reading.stem.spelling.size < 3 or function_words.has(reading.key()) { continue }
    for analysis in analyses(reading.stem.spelling) {
      if analysis.strain <= 1 and index.families.has(analysis.root) {
        candidates.push((analysis, number))
      }
    }
  }

  least = candidates.map(((analysis, _)) => analysis.strain).min() else return []
  candidates.sort_by(((_, number)) => readings[number].stem.spelling.size)

  var found = List<Kinship>()
  for (analysis, number) in candidates {
    if analysis.strain == least and not found.any(other => other.root == analysis.root) {
      found.push(Kinship { root: analysis.root, reading: number, guessed_from: analysis.pattern })
    }
  }

  found
}

pub fn relatives(index: Index, kinships: [Kinship]) -> List<Match> {
  claim every found in result {
    index.entries.get(found.position) == found.entry
      and found.basis is :shared_root(root)
      and found.entry.roots.has(root)
      and any kinship in kinships { kinship.reading == found.reading }
  }

  // No entry with one of the roots is missed.
  claim every kinship in kinships {
    every i in 0..index.entries.size {
      if index.entries[i].roots.has(kinship.root) {
        any found in result { found.position == i }
      }
    }
  }

  kinships.flat_map(kinship => {
    family = index.families.get(kinship.root) else panic("each root came from the glossary")
    family.map(position => {
      Match(index.entries[position], position, kinship.reading, :shared_root(kinship.root))
    })
  })
}

// Offers up to two roots for each word of a new term. Those that the glossary already has come
// first.
pub fn suggested_roots(index: Index, term: Str) -> List<Text> {
  var suggested = List<Text>()
  for word in words_of(letters_of(term)) {
    stem = after_alef_lam(word.spelling) else word.spelling
    likeliest = (analyses(stem) + analyses(word.spelling)).sorted_by(
      analysis => (not index.families.has(analysis.root), analysis.strain)
    )
    var roots = List<Text>()
    for analysis in likeliest { roots.push_unique(analysis.root) }
    for root in roots.first_items(2) { suggested.push_unique(root) }
  }

  suggested
}

// Finds the places where a text uses one of the glossary's names, in whole.
import ./index { Index }
import ./letters { Span, is_arabic, text_of }
import ./name { Name, NameWord }
import ./passage { Passage }
import ./reading { Reading }

// The name is written from `first_word` on, and each of its words is read as in `readings`.
pub data Occurrence { name: Name, first_word: Size, readings: List<Reading> }
  where readings.size == name.words.size

pub fn Occurrence.size(self) -> Size { @readings.size }

pub fn Occurrence.peeled_count(self) -> Int { @readings.sum(reading => reading.peeled_count()) }

pub fn Occurrence.span_in(self, passage: Passage) -> Span {
  last_word = @first_word + @size() - 1
  Span {
    start: passage.words[@first_word].span.start - @name.opening.size,
    end: passage.words[last_word].span.end + @name.closing.size,
  }
}

// Nothing was peeled off any word, and each is the glossary's word once its letters are evened out.
pub spec fn is_written_as_it_stands(occurrence: Occurrence) -> Bool {
  every i in 0..occurrence.readings.size {
    reading = occurrence.readings[i]
    reading.prefixes.is_empty()
      and reading.suffixes.is_empty()
      and reading.key() == occurrence.name.words[i].key
  }
}

pub fn Occurrence.is_exact(self) -> Bool {
  claim result == is_written_as_it_stands(self)

  for i, reading in @readings {
    if reading.peeled_count() > 0 or reading.key() != @name.words[i].key { return false }
  }

  true
}

// A letter that was evened out to make a match, as it was typed and as the glossary has it.
pub data Respelling { typed: Char, agreed: Char }

// Latin letters that differ only in their case aren't worth a mention.
pub fn Occurrence.respellings(self) -> List<Respelling> {
  var found = List<Respelling>()
  for i, reading in @readings {
    // The name's word may have an article that the stem lacks, so they're lined up at their ends.
    spelling = @name.words[i].spelling.last_items(reading.stem.spelling.size)
    for at, agreed in spelling {
      typed = reading.stem.spelling[at]
      if typed != agreed and is_arabic(typed) { found.push_unique(Respelling { typed, agreed }) }
    }
  }

  found
}

// The name's words that were matched without their article, which the text doesn't have.
pub fn Occurrence.missing_articles(self) -> List<Text> {
  var found = List<Text>()
  for i, reading in @readings {
    word = @name.words[i]
    if reading.key() != word.key and not reading.has_article() {
      found.push(text_of(word.spelling))
    }
  }

  found
}

// "And" or "with" can come before a term, but not in the middle of it.
fn fits(reading: Reading, word: NameWord, is_first: Bool) -> Bool {
  word.accepts(reading) and (is_first or reading.prefixes.all(piece => piece.role() == :article))
}

// The article is either peeled off, or left on because the glossary has it too.
fn is_written_with_article(reading: Reading, word: NameWord) -> Bool {
  reading.has_article() or (word.short_key is not none and reading.key() == word.key)
}

fn is_definite(reading: Reading, word: NameWord) -> Bool {
  reading.has_pronoun() or is_written_with_article(reading, word)
}

// Whether the name's word number `i` can be read this way, given how the one before it was.
fn agrees(before: Reading, reading: Reading, name: Name, i: Int) -> Bool {
  not is_definite(before, name.words[i - 1])
    or is_written_with_article(reading, name.words[i])
    or not name.must_agree_at(i)
}

// Tries the name with its word number `position` at the passage's word `at`, which is read as
// `given`.
pub fn occurrence_around(
  passage: Passage,
  at: Int,
  given: Reading,
  name: Name,
  position: Int,
) -> Occurrence? {
  first_word = at - position
  if first_word < 0 or first_word + name.words.size > passage.words.size { return none }
  if not passage.has_signs_before(first_word, name.opening) { return none }
  if not passage.has_signs_after(first_word + name.words.size - 1, name.closing) { return none }

  only_given: List<Reading> = [given]
  var readings = List<Reading>()
  for i, word in name.words {
    if i > 0 and not passage.runs_on_after(first_word + i - 1, word.gap_before) { return none }
    candidates = if i == position { only_given } else { passage.words[first_word + i].readings }
    fitting = candidates.filter(reading => {
      fits(reading, word, i == 0) and (i == 0 or agrees(readings[i - 1], reading, name, i))
    })

    // نظامي is "my system" or "two systems of", and only the second lets any word follow.
    readings.push(try fitting.min_by(it => (it.peeled_count(), it.has_pronoun())))
  }

  Occurrence { name, first_word, readings }
}

pub fn occurrences_from(index: Index, passage: Passage, at: Int) -> List<Occurrence> {
  var found = List<Occurrence>()
  for reading in passage.words[at].readings {
    for place in index.places_of(reading.key()) {
      if place.word == 0
          and occurrence_around(passage, at, reading, index.names[place.name], 0)
            is some(occurrence) {
        found.push(occurrence)
      }
    }
  }

  found
}

// A stretch of a message that uses a term. It has several `entries` if the term has several
// meanings.
pub data Mention { occurrence: Occurrence, entries: List<Size> }

// Goes through the passage from its start, and takes the longest and closest name at each word.
pub fn mentions(index: Index, passage: Passage) -> List<Mention> {
  var found = List<Mention>(), at = 0
  while at < passage.words.size {
    candidates = occurrences_from(index, passage, at)
    best = candidates.min_by(closeness) else {
      at += 1
      continue
    }

    var entries = List<Size>()
    for candidate in candidates {
      if closeness(candidate) == closeness(best) { entries.push_unique(candidate.name.entry) }
    }

    found.push(Mention { occurrence: best, entries })
    at += best.size()
  }

  found
}

fn closeness(occurrence: Occurrence) -> (Int, Int, Bool, Int) {
  (words, signs) = occurrence.name.length()
  (-words, -signs, not occurrence.is_exact(), occurrence.peeled_count())
}

// Finds the places where a text uses one of the glossary's names, in whole.
import ./grammar { has_only_pieces_of }
import ./letters { Span, bare, even, is_arabic, text_of }
import ./name { Name, NameWord }
import ./passage { Passage }
import ./reading { Reading }

// The name is written from `first_word` on, and each of its words is read as in `readings`.
pub data Occurrence { name: Name, first_word: Size, readings: List<Reading> }
  where readings.size == name.words.size

pub fn Occurrence.size(self) -> Size { @readings.size }

pub fn Occurrence.peeled_count(self) -> Int {
  claim result == @readings.sum(reading => reading.prefixes.size + reading.suffixes.size)

  @readings.sum(reading => reading.peeled_count())
}

pub fn Occurrence.span_in(self, passage: Passage) -> Span {
  last_word = @first_word + @size() - 1
  Span {
    start: passage.words[@first_word].span.start - @name.opening.size,
    end: passage.words[last_word].span.end + @name.closing.size,
  }
}

// Nothing was peeled off any word, and each is the glossary's word once its letters are evened out.
pub spec fn is_written_as_it_stands(occurrence: Occurrence) -> Bool {
  every i in 0..occurrence.readings.size {
    occurrence.name.words[i].is_all_of(occurrence.readings[i])
  }
}

pub fn Occurrence.is_exact(self) -> Bool {
  claim result == is_written_as_it_stands(self)

  for i, reading in @readings {
    if reading.peeled_count() > 0 or not @name.words[i].equals_stem_of(reading) { return false }
  }

  true
}

// A letter that was evened out to make a match, as it was typed and as the glossary has it.
pub data Respelling { typed: Char, agreed: Char }

// Latin letters that differ only in their case aren't worth a mention.
pub fn Occurrence.respellings(self) -> List<Respelling> {
  var found = List<Respelling>()
  for i, reading in @readings {
    // The name's word may have an article that the stem lacks, so they're lined up at their ends.
    spelling = @name.words[i].spelling.last_items(reading.stem.spelling.size)
    for at, agreed in spelling {
      typed = reading.stem.spelling[at]
      if typed != agreed and is_arabic(typed) { found.push_unique(Respelling { typed, agreed }) }
    }
  }

  found
}

// The name's words that were matched without their article, which the text doesn't have.
pub fn Occurrence.missing_articles(self) -> List<Text> {
  // A match that isn't exact always has something to show for it.
  claim is_written_as_it_stands(self)
    or (any reading in @readings { reading.peeled_count() > 0 })
    or not result.is_empty()

  var found = List<Text>()
  for i, reading in @readings {
    word = @name.words[i]
    if not word.equals_stem_of(reading) and not reading.has(:article) {
      found.push(text_of(word.spelling))
    }
  }

  found
}

// "And" or "with" can come before a term, but not in the middle of it, unless the term has it too.
fn fits(reading: Reading, word: NameWord, is_first: Bool) -> Bool {
  left_off = word.left_off_by(reading) else return false
  is_first or left_off == :joiner or reading.prefixes.all(piece => piece.role() == :article)
}

// The article is either peeled off, or left on because the glossary has it too.
fn is_written_with_article(reading: Reading, word: NameWord) -> Bool {
  reading.has(:article) or (word.front == :article and word.equals_stem_of(reading))
}

fn is_definite(reading: Reading, word: NameWord) -> Bool {
  reading.has(:pronoun) or is_written_with_article(reading, word)
}

// Whether the name's word number `i` can be read this way, given how the one before it was.
fn agrees(before: Reading, reading: Reading, name: Name, i: Int) -> Bool {
  proved require 0 < i < name.words.size
  claim if name.words[i - 1].is_all_of(before) and name.words[i].is_all_of(reading) { result }

  not is_definite(before, name.words[i - 1])
    or is_written_with_article(reading, name.words[i])
    or not name.must_agree_at(i)
}

// The passage has the name's signs, and each of its words by a reading that the grammar gave.
pub spec fn Occurrence.is_in(self, passage: Passage) -> Bool {
  has_room_for(passage, @first_word, @name)
    and every i in 0..@readings.size { is_read_from(passage, @first_word, @name, @readings, i) }
}

spec fn has_room_for(passage: Passage, first_word: Int, name: Name) -> Bool {
  0 <= first_word < first_word + name.words.size <= passage.words.size
    and passage.has_signs_before(first_word, name.opening)
    and passage.has_signs_after(first_word + name.words.size - 1, name.closing)
    and every i in 1..name.words.size {
      passage.runs_on_after(first_word + i - 1, name.words[i].gap_before)
    }
}

spec fn is_read_from(
  passage: Passage,
  first_word: Int,
  name: Name,
  readings: [Reading],
  i: Int,
) -> Bool {
  passage.words[first_word + i].readings.has(readings[i])
    and name.words[i].is_stem_of(readings[i])
    and fits(readings[i], name.words[i], i == 0)
    and (i == 0 or agrees(readings[i - 1], readings[i], name, i))
}

// The passage has the name letter for letter, once both are evened out. This asks for no reading.
pub spec fn spells_out(passage: Passage, first_word: Int, name: Name) -> Bool {
  has_room_for(passage, first_word, name) and every i in 0..name.words.size {
    passage.evened_word(first_word + i) == name.words[i].spelling.map(even)
  }
}

// Tries the name with its word number `position` at the passage's word `at`, which is read by its
// reading number `given`. Only the first of a word's readings leaves it whole.
pub fn occurrence_around(
  passage: Passage,
  at: Int,
  given: Size,
  name: Name,
  position: Int,
) -> Occurrence? {
  proved require 0 <= at < passage.words.size and 0 <= position < name.words.size
  proved require given < passage.words[at].readings.size
  claim if result is some(found) {
    found.is_in(passage)
      and found.name == name
      and found.first_word == at - position
      and found.readings[position] == passage.words[at].readings[given]
  }

  // A present verb is left whole only in an exact match.
  claim if result is some(found)
      and name.is_present_verb()
      and found.readings[0].peeled_count() == 0 {
    is_written_as_it_stands(found)
  }

  // A name that's written as it stands is never missed.
  claim if spells_out(passage, at - position, name)
      and passage.words[at].readings[given].peeled_count() == 0 {
    result is some(found) and is_written_as_it_stands(found)
  }

  first_word = at - position
  if not has_room(passage, first_word, name) { return none }
  if given == 0 and exact_occurrence(passage, first_word, name) is some(exact) { return exact }

  var readings = List<Reading>()
  for i in 0..name.words.size {
    // Each word so far has a reading that fits it, and agrees with the one before.
    invariant every done in 0..i { is_read_from(passage, first_word, name, readings, done) }
    invariant i <= position or readings[position] == passage.words[at].readings[given]
    invariant i == 0 or name.allows_cut(0, readings[0], is_exact: false)

    all = passage.words[first_word + i].readings
    candidates = if i == position { all[given..given + 1] } else { all[..] }
    readings.push(try next_reading(candidates, name, readings))
  }

  Occurrence { name, first_word, readings }
}

// The passage has enough words for the name, with its signs around them and nothing between them
// that would end it.
fn has_room(passage: Passage, first_word: Int, name: Name) -> Bool {
  proved require not name.words.is_empty()
  claim result == has_room_for(passage, first_word, name)

  if first_word < 0 or first_word + name.words.size > passage.words.size { return false }
  for i in 1..name.words.size {
    if not passage.runs_on_after(first_word + i - 1, name.words[i].gap_before) { return false }
  }

  passage.has_signs_before(first_word, name.opening)
    and passage.has_signs_after(first_word + name.words.size - 1, name.closing)
}

// Leaves every word whole, if each is then the name's.
fn exact_occurrence(passage: Passage, first_word: Int, name: Name) -> Occurrence? {
  proved require has_room_for(passage, first_word, name)
  claim (result is not none) == spells_out(passage, first_word, name)
  claim if result is some(found) { found.is_in(passage) and is_written_as_it_stands(found) }

  words = passage.words[first_word..first_word + name.words.size]
  for i, word in words {
    if not name.words[i].equals_stem_of(word.readings[0]) { return none }
  }

  Occurrence { name, first_word, readings: words.map(word => word.readings[0]) }
}

// Chooses how to read the name's next word, after the `earlier` ones, in a match that isn't exact.
fn next_reading(candidates: [Reading], name: Name, earlier: [Reading]) -> Reading? {
  proved require earlier.size < name.words.size
  spec next = earlier.size
  claim if result is some(reading) {
    candidates.has(reading)
      and name.words[next].is_stem_of(reading)
      and fits(reading, name.words[next], next == 0)
      and name.allows_cut(next, reading, is_exact: false)
      and (next == 0 or agrees(earlier[next - 1], reading, name, next))
  }

  i = earlier.size
  fitting = candidates.filter(reading => {
    fits(reading, name.words[i], i == 0)
      and name.allows_cut(i, reading, is_exact: false)
      and (i == 0 or agrees(earlier[i - 1], reading, name, i))
  })

  // نظامي is "my system" or "two systems of", and only the second lets any word follow.
  fitting.min_by(reading => (reading.peeled_count(), reading.has(:pronoun)))
}

// What's called exact is the name letter for letter, with all of its signs.
pub proof fn exact_is_what_was_typed(found: Occurrence, passage: Passage) {
  require found.is_in(passage) and is_written_as_it_stands(found)
  claim every i in 0..found.name.words.size {
    span = passage.words[found.first_word + i].span
    bare(passage.letters[span.start..span.end]).map(even) == found.name.words[i].spelling.map(even)
  }

  claim bare(passage.gap(found.first_word)).ends_with(found.name.opening)
  claim bare(passage.gap(found.first_word + found.size())).starts_with(found.name.closing)
}

// Only the first word of a verb or an adjective is one, and every other word is read as a noun.
pub proof fn each_word_has_its_own_pieces(found: Occurrence, passage: Passage, i: Size) {
  require found.is_in(passage) and i < found.size()
  claim if i == 0 and found.name.kind == :verb {
    has_only_pieces_of(:verb, found.readings[i])
  } else if i == 0 and found.name.kind == :adjective {
    has_only_pieces_of(:adjective, found.readings[i])
  } else {
    has_only_pieces_of(:noun, found.readings[i])
  }
}

pub proof fn no_term_spans_two_lines(found: Occurrence, passage: Passage, word: Size) {
  require found.is_in(passage) and found.first_word < word < found.first_word + found.size()
  claim not bare(passage.gap(word)).has('\n')
}

// As in الاسم والمستخدم. Apart from the article, all that's before a later word's stem is the
// name's own letter, which makes the name's word together with that stem.
pub proof fn no_term_runs_over_a_particle(found: Occurrence, passage: Passage, i: Size) {
  require found.is_in(passage) and 0 < i < found.size()
  claim every piece in found.readings[i].prefixes {
    word = found.name.words[i].spelling
    piece.role() == :article
      or (word is ['و' | 'ب', ..]
        and piece.spelling == word[..1]
        and found.readings[i].headword().map(even) == word[1..].map(even))
  }
}

// As in الاسم مستخدم, where a noun that could have the article lacks it.
pub proof fn no_term_is_a_sentence(found: Occurrence, passage: Passage, i: Size) {
  require found.is_in(passage) and 0 < i < found.size()
  claim if found.name.must_agree_at(i)
      and found.readings[i - 1].prefixes.any(it => it.particle == some(:al)) {
    found.readings[i].prefixes.any(it => it.particle == some(:al))
      or found.readings[i].stem.spelling.map(even).starts_with([even('ا'), even('ل')])
  }

  (reading, word) = (found.readings[i], found.name.words[i])
  prove agrees(found.readings[i - 1], reading, found.name, i)
  if not reading.has(:article) and is_written_with_article(reading, word) {
    prove reading.prefixes.is_empty()
    prove reading.stem.spelling.map(even) == word.spelling.map(even)
  }
}

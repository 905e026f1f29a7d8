// Cuts a text into runs to be colored. The runs stay in the order that the text is stored in, and
// it's left to the browser to lay them out from the right or the left.
import ./article { after_alef_lam }
import ./entry { Entry }
import ./index { Index }
import ./letters { Letter, Span, bare, even, letters_of, typed, typed_text }
import ./matches { Match }
import ./mention { Mention, are_apart_in, mentions }
import ./name { NameWord, words_of }
import ./occurrence { Occurrence }
import ./passage { Passage }
import ./reading { Reading, joined }
import ./roots { analysis_for }

pub type Tone = stem | particle | root

pub data Mark { span: Span, tone: Tone }

pub data Run { span: Span, text: Text, tone: Tone? }

pub fn runs(letters: [Letter], within: Span, marks: [Mark]) -> List<Run> {
  require within.end <= letters.size

  // Every letter is shown once, in its place.
  claim covers(result, within.start, within.end)
  claim every run in result {
    run.text.char_list() == typed(letters[run.span.start..run.span.end])
  }

  claim every run in result {
    every at in run.span.start..run.span.end { run.tone == drawn_tone(marks, at) }
  }

  var found = List<Run>(), start = within.start
  while start < within.end {
    invariant within.start <= start <= within.end and covers(found, within.start, start)

    tone = tone_at(marks, start)
    var end = start + 1
    while end < within.end and tone_at(marks, end) == tone { end += 1 }
    found.push(Run { span: Span { start, end }, text: typed_text(letters[start..end]), tone })
    start = end
  }

  found
}

spec fn covers(runs: [Run], start: Int, end: Int) -> Bool {
  (runs.first()?.span.start else start) == start
    and (runs.last()?.span.end else start) == end
    and (every i in 1..runs.size { runs[i].span.start == runs[i - 1].span.end })
    and (every run in runs { run.span.end <= end })
}

// A letter has the tone of the first mark that it's in, and has none if it's in none.
spec fn drawn_tone(marks: [Mark], at: Int) -> Tone? {
  marks.first_where(mark => mark.span.start <= at < mark.span.end)?.tone
}

fn tone_at(marks: [Mark], at: Int) -> Tone? { marks.first_where(mark => mark.span.has(at))?.tone }

pub fn runs_of(text: Str, marks: [Mark]) -> List<Run> {
  letters = letters_of(text)
  runs(letters, Span { start: 0, end: letters.size }, marks)
}

// Whether a font would draw the end of one run and the start of the next as the single shape لا.
pub fn would_fuse(run: Run, next: Run) -> Bool {
  letters_of(run.text).last()?.base == some('ل')
    and letters_of(next.text).first()?.base is some('ا' | 'أ' | 'إ' | 'آ' | '\u{671}')
}

// Marks the stem of each word, and then the rest of it as particles.
pub fn occurrence_marks(passage: Passage, occurrence: Occurrence) -> List<Mark> {
  claim if occurrence.is_in(passage) { colors(result, passage, occurrence) }
  claim if occurrence.is_in(passage) {
    every mark in result { is_within(mark, passage, occurrence) }
  }

  var marks = List<Mark>()
  for i, reading in occurrence.readings {
    invariant if occurrence.is_in(passage) {
      every done in 0..i {
        colors_word(
          marks,
          passage.words[occurrence.first_word + done].span,
          occurrence.readings[done],
        )
      }
    }

    invariant if occurrence.is_in(passage) {
      every mark in marks {
        any word in occurrence.first_word..occurrence.first_word + i {
          is_inside(mark, passage.words[word].span)
        }
      }
    }

    added = word_marks(passage.words[occurrence.first_word + i].span, reading)
    proof tones_of_both(marks, added)
    marks.append(added)
  }

  marks
}

fn word_marks(word: Span, reading: Reading) -> List<Mark> {
  claim if reading.word.size == word.end - word.start {
    colors_word(result, word, reading) and every mark in result { is_inside(mark, word) }
  }

  start = word.start + reading.stem_start()
  stem = Span { start, end: start + reading.stem.letters.size }
  [Mark { span: stem, tone: :stem }, Mark { span: word, tone: :particle }]
}

pub fn mention_marks(passage: Passage, found: [Mention]) -> List<Mark> {
  claim if are_apart_in(found, passage) {
    every mention in found { colors(result, passage, mention.occurrence) }
  }

  claim if are_apart_in(found, passage) {
    every mark in result {
      any mention in found { is_within(mark, passage, mention.occurrence) }
    }
  }

  var marks = List<Mark>()
  for i, mention in found {
    invariant if are_apart_in(found, passage) {
      every done in 0..i { colors(marks, passage, found[done].occurrence) }
    }

    invariant if are_apart_in(found, passage) {
      every mark in marks {
        any done in 0..i { is_within(mark, passage, found[done].occurrence) }
      }
    }

    added = occurrence_marks(passage, mention.occurrence)
    proof tones_of_both(marks, added)
    marks.append(added)
  }

  marks
}

// The letters of the prefixes and the suffixes are particles, and those between them are the stem.
spec fn colors_word(marks: [Mark], word: Span, reading: Reading) -> Bool {
  every at in word.start..word.end {
    is_stem =
      word.start + joined(reading.prefixes).size <= at < word.end - joined(reading.suffixes).size
    drawn_tone(marks, at) == some(if is_stem { Tone.stem } else { Tone.particle })
  }
}

spec fn colors(marks: [Mark], passage: Passage, occurrence: Occurrence) -> Bool {
  every i in 0..occurrence.readings.size {
    colors_word(marks, passage.words[occurrence.first_word + i].span, occurrence.readings[i])
  }
}

spec fn is_inside(mark: Mark, word: Span) -> Bool {
  word.start <= mark.span.start and mark.span.end <= word.end
}

spec fn is_within(mark: Mark, passage: Passage, occurrence: Occurrence) -> Bool {
  any word in occurrence.first_word..occurrence.first_word + occurrence.readings.size {
    is_inside(mark, passage.words[word].span)
  }
}

proof fn tones_of_both(first: [Mark], second: [Mark]) {
  claim every at: Int {
    drawn_tone(first + second, at) == (drawn_tone(first, at) else drawn_tone(second, at))
  }
}

// Marks wherever an entry's example uses the entry.
pub fn example_marks(entry: Entry) -> List<Mark> {
  passage = Passage.of(entry.example)
  mention_marks(passage, mentions(Index.of([entry]), passage))
}

// Marks the part of an entry's term that led to it. That's nothing if another of its names did.
pub fn term_marks(found: Match) -> List<Mark> {
  claim match found.basis {
    :whole(occurrence) if occurrence.name.kind == :term => result.size == occurrence.name.words.size
      and every i in 0..result.size { is_on(result[i], occurrence.name.words[i]) }
    :shared_word(name, word) if name.kind == :term =>
      result is [mark] and is_on(mark, name.words[word])
    :shared_root(root) => result == root_marks(found.entry.term, root)
    else => result.is_empty()
  }

  match found.basis {
    :whole(occurrence) if occurrence.name.kind == :term =>
      occurrence.name.words.map(word => Mark { span: word.span, tone: :stem })
    :shared_word(name, word) if name.kind == :term => [
      Mark { span: name.words[word].span, tone: :stem },
    ]
    :shared_root(root) => root_marks(found.entry.term, root)
    else => []
  }
}

spec fn is_on(mark: Mark, word: NameWord) -> Bool { mark.span == word.span and mark.tone == :stem }

// The letters that a term marks as shared spell the searched stem, after any article, or after a و
// or ب that the searched word has too.
pub proof fn shared_mark_spells_the_stem(found: Match, index: Index, passage: Passage, at: Size) {
  require at < passage.words.size and found.is_reached(index, passage, at)
  require found.basis is :shared_word(name, _) and name.kind == :term
  claim every mark in term_marks(found) {
    marked = bare(letters_of(found.entry.term)[mark.span.start..mark.span.end])
    reading = passage.words[at].readings[found.reading]
    stem = reading.stem.spelling.map(even)
    marked.map(even) == stem
      or (marked.starts_with(['ا', 'ل']) and marked[2..].map(even) == stem)
      or (marked is ['و' | 'ب', ..]
        and reading.prefixes.any(piece => piece.spelling == marked[..1])
        and marked[1..].map(even) == stem)
  }
}

// Marks a root's own letters in a term. If no pattern explains where they are, none is marked.
pub fn root_marks(term: Str, root: Str) -> List<Mark> {
  words_of(letters_of(term)).flat_map(word => root_positions(word.spelling, root).map(position => {
    start = word.span.start + position
    Mark { span: Span { start, end: start + 1 }, tone: :root }
  }))
}

fn root_positions(word: [Char], root: Str) -> List<Size> {
  if analysis_for(word, root) is some(analysis) { return analysis.positions }
  rest = after_alef_lam(word) else return []
  analysis_for(rest, root)?.positions.map(position => Size(position + 2)) else []
}

// Cuts a text into runs to be colored. The runs stay in the order that the text is stored in, and
// it's left to the browser to lay them out from the right or the left.
import ./entry { Entry }
import ./index { Index }
import ./letters { Letter, Span, letters_of, typed, typed_text }
import ./matches { Match }
import ./mention { Mention, mentions }
import ./name { words_of }
import ./occurrence { Occurrence }
import ./passage { Passage }
import ./roots { analysis_for }

pub type Tone = stem | particle | root

pub data Mark { span: Span, tone: Tone }

pub data Run { span: Span, text: Text, tone: Tone? }

pub fn runs(letters: [Letter], within: Span, marks: [Mark]) -> List<Run> {
  require within.end <= letters.size

  // Every letter is shown once, in its place.
  claim covers(result, within.start, within.end)
  claim every run in result {
    run.text.char_list() == typed(letters[run.span.start..run.span.end])
  }

  // A letter has the tone of the first mark that it's in, and has none if it's in none.
  claim every run in result {
    every at in run.span.start..run.span.end {
      run.tone == marks.first_where(mark => mark.span.start <= at < mark.span.end)?.tone
    }
  }

  var found = List<Run>(), start = within.start
  while start < within.end {
    invariant within.start <= start <= within.end and covers(found, within.start, start)

    tone = tone_at(marks, start)
    var end = start + 1
    while end < within.end and tone_at(marks, end) == tone { end += 1 }
    found.push(Run { span: Span { start, end }, text: typed_text(letters[start..end]), tone })
    start = end
  }

  found
}

spec fn covers(runs: [Run], start: Int, end: Int) -> Bool {
  (runs.first()?.span.start else start) == start
    and (runs.last()?.span.end else start) == end
    and (every i in 1..runs.size { runs[i].span.start == runs[i - 1].span.end })
    and (every run in runs { run.span.end <= end })
}

fn tone_at(marks: [Mark], at: Int) -> Tone? { marks.first_where(mark => mark.span.has(at))?.tone }

pub fn runs_of(text: Str, marks: [Mark]) -> List<Run> {
  letters = letters_of(text)
  runs(letters, Span { start: 0, end: letters.size }, marks)
}

// Whether a font would draw the end of one run and the start of the next as the single shape لا.
pub fn would_fuse(run: Run, next: Run) -> Bool {
  letters_of(run.text).last()?.base == some('ل')
    and letters_of(next.text).first()?.base is some('ا' | 'أ' | 'إ' | 'آ' | '\u{671}')
}

// Marks the stem of each word, and then the rest of it as particles.
pub fn occurrence_marks(passage: Passage, occurrence: Occurrence) -> List<Mark> {
  var marks = List<Mark>()
  for i, reading in occurrence.readings {
    word = passage.words[occurrence.first_word + i].span
    start = word.start + reading.stem_start()
    marks.push(Mark { span: Span { start, end: start + reading.stem.letters.size }, tone: :stem })
    marks.push(Mark { span: word, tone: :particle })
  }

  marks
}

pub fn mention_marks(passage: Passage, found: [Mention]) -> List<Mark> {
  found.flat_map(mention => occurrence_marks(passage, mention.occurrence))
}

// Marks wherever an entry's example uses the entry.
pub fn example_marks(entry: Entry) -> List<Mark> {
  passage = Passage.of(entry.example)
  mention_marks(passage, mentions(Index.of([entry]), passage))
}

// Marks the part of an entry's term that led to it. That's nothing if another of its names did.
pub fn term_marks(found: Match) -> List<Mark> {
  match found.basis {
    :whole(occurrence) if occurrence.name.kind == :term =>
      occurrence.name.words.map(word => Mark { span: word.span, tone: :stem })
    :shared_word(name, word) if name.kind == :term => [
      Mark { span: name.words[word].span, tone: :stem },
    ]
    :shared_root(root) => root_marks(found.entry.term, root)
    else => []
  }
}

// Marks a root's own letters in a term. If no pattern explains where they are, none is marked.
pub fn root_marks(term: Str, root: Str) -> List<Mark> {
  words_of(term).flat_map(word => root_positions(word.spelling, root).map(position => {
    start = word.span.start + position
    Mark { span: Span { start, end: start + 1 }, tone: :root }
  }))
}

fn root_positions(word: [Char], root: Str) -> List<Size> {
  if analysis_for(word, root) is some(analysis) { return analysis.positions }
  rest = word.strip_prefix(['ا', 'ل']) else return []
  analysis_for(rest, root)?.positions.map(position => Size(position + 2)) else []
}

// Finds the words in a text that may mix Arabic with Latin letters.
import unicode
import ./grammar { PartOfSpeech, arabic_readings, readings }
import ./letters { Letter, Span, bare, even, is_arabic, is_mark, letters_of, typed, typed_text }
import ./reading { Reading }
import ./signs { gap_fits }

pub data Word { span: Span, readings: List<Reading> }

pub type Passage { pub readonly letters: List<Letter>, pub readonly words: List<Word> }
  claim every word in @words { word.span.start < word.span.end <= @letters.size }
  claim every later in 0..@words.size {
    every earlier in 0..later { @words[earlier].span.end <= @words[later].span.start }
  }
  // A word has just the readings that the grammar gives its letters.
  claim every word in @words {
    word.readings == readings(@letters[word.span.start..word.span.end])
  }
  // Each of those is a way to cut its letters, and only the first leaves them whole.
  claim every word in @words {
    word.readings.size > 0 and word.readings[0].peeled_count() == 0
  }
  claim every word in @words {
    every i in 1..word.readings.size { word.readings[i].peeled_count() > 0 }
  }
  claim every word in @words {
    every reading in word.readings {
      reading.word == @letters[word.span.start..word.span.end]
        and (reading.peeled_count() > 0 or reading.stem.spelling == bare(reading.word))
    }
  }

pub fn Passage.of(text: Str) -> Passage {
  claim typed(result.letters) == text.char_list()

  letters = letters_of(text)
  words = word_spans(letters)
    .map(span => Word { span, readings: readings(letters[span.start..span.end]) })

  Passage { letters, words }
}

// A text that's over `size` bytes is cut at a space, so that half a word isn't taken for a whole
// one.
pub fn first_part(text: Str, size: Size) -> Str {
  claim result.size <= size and (text.size > size or result == text)

  if text.size <= size { return text }
  unicode.split_suffix_where(text.first_bytes(size), c => not c.is_space()).0
}

// The text up to the end of its word number `count`, or all of it if it has no more words.
pub fn first_words(text: Str, count: Int) -> Text {
  require count > 0

  letters = letters_of(text)
  spans = word_spans(letters)
  if spans.size <= count { text } else { typed_text(letters[..spans[count - 1].end]) }
}

// The whole of a word, once its letters are evened out.
pub spec fn Passage.evened_word(self, word: Int) -> [Char] {
  @words[word].readings[0].stem.spelling.map(even)
}

pub fn Passage.text_at(self, span: Span) -> Text { typed_text(@letters[span.start..span.end]) }

// The spaces and punctuation before a word. After the last word's comes whatever ends the text.
pub fn Passage.gap(self, word: Int) -> [Letter] {
  claim if 0 < word < @words.size {
    result == @letters[@words[word - 1].span.end..@words[word].span.start]
  }

  start = @words.get(word - 1)?.span.end else 0
  @letters[start..(@words.get(word)?.span.start else @letters.size)]
}

pub fn Passage.gap_before(self, word: Int) -> Text { typed_text(@gap(word)) }

// Whether a term can go on to the next word, if it has `agreed` between the two.
pub fn Passage.runs_on_after(self, word: Int, agreed: [Char]) -> Bool {
  gap_fits(bare(@gap(word + 1)), agreed)
}

// Signs that lead on to another foreign word aren't this one's, so example.net has no .NET.
pub fn Passage.has_signs_before(self, word: Int, signs: [Char]) -> Bool {
  signs.is_empty()
    or (bare(@gap(word)).ends_with(signs)
      and not @is_foreign_at(@words[word].span.start - signs.size - 1))
}

pub fn Passage.has_signs_after(self, word: Int, signs: [Char]) -> Bool {
  signs.is_empty()
    or (bare(@gap(word + 1)).starts_with(signs)
      and not @is_foreign_at(@words[word].span.end + signs.size))
}

fn Passage.is_foreign_at(self, position: Int) -> Bool {
  @letters.get(position) is some(letter) and script_of(letter) == some(:other)
}

type Script = arabic | other

// Spaces and punctuation have none, and nor does a mark with no letter to carry it.
fn script_of(letter: Letter) -> Script? {
  if is_mark(letter.base) or is_word_sign(letter.base) { return none }
  if is_arabic(letter.base) { return :arabic }
  if unicode.is_letter(letter.base) or unicode.is_digit(letter.base) { :other } else { none }
}

// Each has some of the first `size` letters, and comes after the one before.
spec fn are_in_order(spans: [Span], size: Int) -> Bool {
  (every span in spans { span.start < span.end <= size }) and every later in 0..spans.size {
    every earlier in 0..later { spans[earlier].end <= spans[later].start }
  }
}

fn script_runs(letters: [Letter]) -> List<Span> {
  claim are_in_order(result, letters.size)
  claim every run in result { script_of(letters[run.start]) is not none }

  var runs = List<Span>(), start = 0
  while start < letters.size {
    script = script_of(letters[start])
    var end = start + 1
    while end < letters.size and script_of(letters[end]) == script { end += 1 }
    if script is not none { runs.push(Span { start, end }) }
    start = end
  }

  runs
}

pub fn word_spans(letters: [Letter]) -> List<Span> {
  claim are_in_order(result, letters.size)

  // No word leaves behind a ++, or a + or # that ends the text, unless it ends in a digit.
  claim every span in result { keeps_its_signs(letters, span.end) }

  letter_spans(letters).map(span => Span { start: span.start, end: end_with_signs(letters, span) })
}

spec fn keeps_its_signs(letters: [Letter], end: Int) -> Bool {
  unicode.is_digit(letters[end - 1].base)
    or letters.get(end)?.base is not some('+' | '#')
    or (end + 1 < letters.size and letters[end + 1].base is not '+' | '#')
}

fn is_word_sign(c: Char) -> Bool { c is '+' | '#' }

// C++ and C# aren't C, so those signs are part of the word that they end. But a lone one before
// another word only joins the two, as in Ctrl+C or error#42.
fn end_with_signs(letters: [Letter], word: Span) -> Size {
  claim word.end <= result <= letters.size
  claim every at in word.end..result { is_word_sign(letters[at].base) }

  if unicode.is_digit(letters[word.end - 1].base) { return word.end }

  var end = word.end
  while end < letters.size and is_word_sign(letters[end].base) { end += 1 }
  if end != word.end + 1 or end == letters.size { return end }

  is_sharp_note = letters[word.end].base == '#' and is_one_letter(letters[word.start..word.end])
  if is_sharp_note or script_of(letters[end]) is none { end } else { word.end }
}

// Arabic particles on a foreign letter don't count.
fn is_one_letter(word: [Letter]) -> Bool {
  word.size == 1
    or (word is [.., before, last] and is_arabic(before.base) and not is_arabic(last.base))
}

// A change of script ends a word, except where Arabic particles hang on a foreign one, as in
// بالـAPI.
fn letter_spans(letters: [Letter]) -> List<Span> {
  claim are_in_order(result, letters.size)
  claim every span in result { script_of(letters[span.start]) is not none }

  var spans = List<Span>()
  for run in script_runs(letters) {
    if edit spans.last() is some(last)
        and last.end == run.start
        and is_borrowed_word(letters[last.start..end_with_signs(letters, run)]) {
      last.end = run.end
    } else {
      spans.push(run)
    }
  }

  spans
}

fn is_borrowed_word(letters: [Letter]) -> Bool {
  arabic_readings(letters)
    .any(reading => PartOfSpeech.noun.takes(reading) and not reading.stem.spelling.any(is_arabic))
}

// A browser goes by the first letter alone, which turns an Arabic message round if it starts with a
// file's name. So a text also reads from the right if a third of its words are Arabic.
// Numbers belong to both languages, and aren't counted.
pub fn direction_of(text: Str) -> Literal {
  letters = letters_of(text)
  is_arabic_run = script_runs(letters)
    .filter(run => not letters[run.start..run.end].all(letter => unicode.is_digit(letter.base)))
    .map(run => is_arabic(letters[run.start].base))
  starts_in_arabic = is_arabic_run.first() else return "ltr"
  is_mostly_arabic = is_arabic_run.count(it => it) * 3 >= is_arabic_run.size
  if starts_in_arabic or is_mostly_arabic { "rtl" } else { "ltr" }
}

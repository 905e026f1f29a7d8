// Splits text into letters, and evens out the ways in which one letter can be written.
import unicode

// A character, with the marks that follow it. Every position in the rules counts these, so nothing
// can come between a letter and its vowel.
pub data Letter { base: Char, marks: List<Char> = [] }

// The letters from `start` up to, but not including, `end`.
pub data Span { start: Size, end: Size } where start <= end

pub fn Span.has(self, position: Int) -> Bool { @start <= position < @end }

pub const tatweel = '\u{640}'

// These are the short vowels, the doubling sign and the other small signs above or below a letter.
pub fn is_vowel_mark(c: Char) -> Bool {
  c is '\u{64b}'..='\u{65f}' | '\u{670}' | '\u{610}'..='\u{61a}' | '\u{300}'..='\u{36f}'
}

// Translated messages are full of these, which steer the direction and the joining of text. They're
// just the invisible characters that a word can carry: a space with no width, for one, ends it.
pub fn is_layout_mark(c: Char) -> Bool {
  c is '\u{200c}'..='\u{200f}' | '\u{202a}'..='\u{202e}' | '\u{2066}'..='\u{2069}' | '\u{61c}'
    or c is '\u{ad}' | '\u{feff}'
}

pub fn is_mark(c: Char) -> Bool { is_vowel_mark(c) or c == tatweel or is_layout_mark(c) }

pub fn is_arabic(c: Char) -> Bool {
  c is '\u{621}'..='\u{63f}' | '\u{641}'..='\u{64a}' | '\u{671}'..='\u{6d3}'
}

pub fn split(chars: [Char]) -> List<Letter> {
  claim typed(result) == chars

  // A mark stands alone only at the very start, where there's no letter to carry it.
  claim every i in 1..result.size { not is_mark(result[i].base) }
  claim every letter in result { letter.marks.all(is_mark) }

  var letters = List<Letter>(), start = 0
  while start < chars.size {
    // The letters so far are exactly the characters that have been read.
    invariant 0 <= start <= chars.size and typed(letters) == chars[..start]
    invariant letters.is_empty() or start == chars.size or not is_mark(chars[start])

    var end = start + 1
    while end < chars.size and is_mark(chars[end]) { end += 1 }
    letters.push(Letter { base: chars[start], marks: chars[start + 1..end] })
    start = end
  }

  letters
}

pub fn letters_of(text: Str) -> List<Letter> { split(text.char_list()) }

// The characters exactly as they were written.
pub spec fn typed(letters: [Letter]) -> [Char] {
  letters.flat_map(letter => [letter.base] + letter.marks)
}

pub fn typed_text(letters: [Letter]) -> Text {
  claim result.char_list() == typed(letters)

  var chars = List<Char>()
  for at, letter in letters {
    invariant chars == typed(letters[..at])

    chars.push(letter.base)
    chars.extend(letter.marks)
  }

  text_of(chars)
}

pub fn text_of(chars: [Char]) -> Text {
  claim result.char_list() == chars

  var text = ""
  for at, c in chars {
    invariant text.char_list() == chars[..at]

    text.push_char(c)
  }

  text
}

pub proof fn same_letters_same_text(one: Str, other: Str) {
  claim (one.char_list() == other.char_list()) == (one == other)

  utf8_back(one, other)
}

// Persian keyboards, PDFs and Quranic fonts have their own codes for letters that Arabic has.
pub table standard(c: Char) -> Char {
  '\u{6a9}' => 'ك'
  '\u{6be}' => 'ه'
  '\u{6cc}' => 'ي'
  '\u{671}' => 'ا'
  else      => c
}

// The letters without their marks. Particles are recognized in this spelling, which still tells the
// أل of ألوان from the article ال.
pub fn bare(letters: [Letter]) -> List<Char> { letters.map(letter => standard(letter.base)) }

// Gives one letter for each group that writers mix up. In Egypt, مسؤول is often مسئول, and a final
// ي often has no dots.
pub table even(c: Char) -> Char {
  'أ' or 'إ' or 'آ' => 'ا'
  'ؤ' or 'ئ'        => 'ء'
  'ى'               => 'ي'
  'ة'               => 'ه'
  else              => unicode.lower_char(c)
}

// Two spellings count as the same word if they have the same key.
pub fn key_of(spelling: [Char]) -> Text { text_of(spelling.map(even)) }

pub fn key_of_text(text: Str) -> Text { key_of(bare(letters_of(text))) }

// Text that's copied from a PDF often has a separate code for each shape of a letter, or has a
// hamza apart from its seat. This returns the text in ordinary letters and marks.
pub fn unshaped(text: Str) -> Text {
  var plain = List<Char>()
  for c in text.chars {
    if is_rare_mark(c) { continue }
    if c is '\u{fb50}'..='\u{fdff}' | '\u{fe70}'..='\u{fefc}' {
      plain.append(unicode.nfkc("{c}").trim_start().char_list())
    } else if c is '\u{653}'..='\u{655}'
        and plain.find_last_where(it => not is_vowel_mark(it)) is some(seat)
        and with_hamza(plain[seat], c) is some(letter) {
      plain[seat] = letter
    } else {
      plain.push(c)
    }
  }

  text_of(plain)
}

// These are the Quran's signs, and invisible controls such as the word joiner.
fn is_rare_mark(c: Char) -> Bool {
  if c is '\u{2060}'..='\u{206f}' { return not is_layout_mark(c) }
  c is '\u{6d6}'..='\u{6ed}' | '\u{870}'..='\u{8ff}' and unicode.mark_category(c) is not none
}

// Normalizing the whole text would do this too, but it would also reorder ordinary vowel marks.
fn with_hamza(seat: Char, mark: Char) -> Char? {
  unicode.compose_chars(if even(standard(seat)) == 'ي' { 'ي' } else { seat }, mark)
}

// A name that an entry goes by, and the readings that can stand for each of its words.
import ./article { starts_with_article, takes_article }
import ./letters { Span, bare, key_of, letters_of }
import ./passage { word_spans }
import ./reading { Reading }
import ./signs { closing_signs, opening_signs }

// If the word starts with the article, `short_key` is the key of the rest, so that كلمة مرورك finds
// a term that was entered as كلمة المرور.
pub data NameWord {
  span: Span,
  gap_before: List<Char>,
  spelling: List<Char>,
  key: Text,
  short_key: Text?,
}

pub fn NameWord.accepts(self, reading: Reading) -> Bool {
  key = reading.key()

  // Only a word's last letter can be a ة that's typed as ه, so وجهك isn't from وجهة.
  is_true_ha = not reading.suffixes.is_empty() and reading.stem.spelling.last() == some('ه')
  (key == @key or key == @short_key) and not (is_true_ha and @spelling.last() == some('ة'))
}

pub fn words_of(text: Str, roots: [Text] = []) -> List<NameWord> {
  letters = letters_of(text)
  var words = List<NameWord>()
  for span in word_spans(letters) {
    gap_before = bare(letters[(words.last()?.span.end else 0)..span.start])
    spelling = bare(letters[span.start..span.end])
    has_article = starts_with_article(spelling, roots, words.is_empty())
    short_key = if has_article { some(key_of(spelling[2..])) } else { none }
    words.push(NameWord { span, gap_before, spelling, key: key_of(spelling), short_key })
  }

  words
}

pub type NameKind = term | form | english | avoided

pub data Name {
  entry: Size,  // The entry's place in the glossary.
  kind: NameKind,
  text: Text,
  roots: List<Text>,    // The entry's roots.
  opening: List<Char>,  // The dot of .NET.
  words: List<NameWord>,
  closing: List<Char>,  // The star of A*.
}

pub fn Name.new(entry: Size, kind: NameKind, text: Str, roots: [Text]) -> Name {
  words = words_of(text, roots: roots)
  opening = opening_signs(words.first()?.gap_before else [])
  closing = closing_signs(bare(letters_of(text)[(words.last()?.span.end else 0)..]))
  Name { entry, kind, text, roots, opening, words, closing }
}

// How much of a text the name accounts for: its words, and then the signs around them.
pub fn Name.length(self) -> (Int, Int) { (@words.size, @opening.size + @closing.size) }

// Whether the word needs the article when the one before it is definite. Without it the two are a
// sentence, so اسم المستخدم is "the username", but الاسم مستخدم is "the name is in use".
pub fn Name.must_agree_at(self, position: Int) -> Bool {
  (before, word) = (@words[position - 1], @words[position])
  if before.key == "غير" { return false }  // الغير صالح is a common way to write غير الصالح.
  if word.short_key is not none { return true }
  before.short_key is none and takes_article(word.spelling, @roots)
}

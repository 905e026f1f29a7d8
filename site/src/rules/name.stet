// A name that an entry goes by, and the readings that can stand for each of its words.
import ./article { starts_with_article, takes_article }
import ./grammar { PartOfSpeech, has_only_pieces_of, is_present }
import ./letters { Letter, Span, bare, even, key_of, letters_of, same_letters_same_text }
import ./passage { word_spans }
import ./reading { Reading }
import ./signs { closing_signs, opening_signs }

// If the word starts with the article, `short_key` is the key of the rest, so that كلمة مرورك finds
// a term that was entered as كلمة المرور. If it's a later word that starts with و or ب, `inner_key`
// is the key of the rest, so that السحب والإفلات finds سحب وإفلات.
pub type NameWord {
  pub readonly span: Span,
  pub readonly gap_before: List<Char>,
  pub readonly spelling: List<Char>,
  pub readonly part: PartOfSpeech,
  pub readonly key: Text,
  pub readonly short_key: Text?,
  pub readonly inner_key: Text?,
}
  claim @key.char_list() == @spelling.map(even)
  claim if @short_key is some(key) {
    @spelling.starts_with(['ا', 'ل']) and key.char_list() == @spelling[2..].map(even)
  }
  claim if @inner_key is some(key) {
    @spelling is ['و' | 'ب', ..] and key.char_list() == @spelling[1..].map(even)
  }

// The word is spelled as the text has it at its span. It has a short key only for an article, and
// an inner key only after a name's first word.
pub spec fn NameWord.is_from(self, letters: [Letter], roots: [Text], is_first: Bool) -> Bool {
  @span.end <= letters.size
    and @spelling == bare(letters[@span.start..@span.end])
    and (@short_key is not none)
      == (@part != :verb and starts_with_article(@spelling, roots, is_first))
    and (@inner_key is not none) == (not is_first and @spelling is ['و' | 'ب', ..])
}

pub fn NameWord.has_key(self, key: Str) -> Bool {
  @key == key or @short_key == key or @inner_key == key
}

// The reading's stem is this word once both are evened out, with or without the word's article. Or
// it's what follows the word's own و or ب.
pub spec fn NameWord.is_stem_of(self, reading: Reading) -> Bool {
  stem = reading.headword().map(even)
  stem == @spelling.map(even)
    or (@short_key is not none and stem == @spelling[2..].map(even))
    or @is_split_by_article_in(reading)
}

// The reading is this word's own و or ب, then the article, and then the rest of this word.
pub spec fn NameWord.is_split_by_article_in(self, reading: Reading) -> Bool {
  @inner_key is not none
    and reading.prefixes is [letter, article]
    and article.role() == :article
    and letter.spelling == @spelling[..1]
    and reading.headword().map(even) == @spelling[1..].map(even)
}

pub fn NameWord.has_article_inside(self, reading: Reading) -> Bool {
  claim result == @is_split_by_article_in(reading)

  inner_key = @inner_key else return false
  [letter, article] = reading.prefixes else return false
  key = reading.key()
  proof same_letters_same_text(key, inner_key)
  letter.spelling == @spelling[..1] and article.role() == :article and key == inner_key
}

pub spec fn NameWord.is_all_of(self, reading: Reading) -> Bool {
  reading.peeled_count() == 0 and reading.stem.spelling.map(even) == @spelling.map(even)
}

// The stem is the whole of this word, with any article that it has.
pub fn NameWord.equals_stem_of(self, reading: Reading) -> Bool {
  claim result == (reading.headword().map(even) == @spelling.map(even))

  key = reading.key()
  proof same_letters_same_text(key, @key)
  key == @key
}

pub fn NameWord.accepts(self, reading: Reading) -> Bool {
  claim if result { @is_stem_of(reading) }
  claim if @is_all_of(reading) { result }
  claim if result { has_only_pieces_of(@part, reading) }

  key = reading.key()
  proof same_letters_same_text(key, @key)

  // Only a word's last letter can be a ة that's typed as ه, so وجهها isn't from وجهة.
  is_true_ha = not reading.suffixes.is_empty() and reading.stem.spelling.last() == some('ه')
  if is_true_ha and @spelling.last() == some('ة') { return false }

  // A dropped letter is put back as the glossary has it, so ألغت isn't read with both ى and ي.
  is_put_back = reading.stem.seam is :dropped_alef | :dropped_ya and reading.peeled_count() > 0
  if is_put_back and reading.stem.spelling.last() != @spelling.last() { return false }

  (@key == key or @short_key == key or @has_article_inside(reading)) and @part.takes(reading)
}

// Any words after the first are nouns.
pub fn words_of(text: Str, roots: [Text] = [], first: PartOfSpeech = :noun) -> List<NameWord> {
  claim every i in 0..result.size { result[i].is_from(letters_of(text), roots, i == 0) }
  claim every i in 0..result.size {
    result[i].part == if i == 0 { first } else { :noun }
  }

  claim result.map(word => word.span) == word_spans(letters_of(text))

  letters = letters_of(text)
  var words = List<NameWord>()
  for span in word_spans(letters) {
    gap_before = bare(letters[(words.last()?.span.end else 0)..span.start])
    spelling = bare(letters[span.start..span.end])
    part = if words.is_empty() { first } else { PartOfSpeech.noun }
    has_article = part != :verb and starts_with_article(spelling, roots, words.is_empty())
    short_key = if has_article { some(key_of(spelling[2..])) } else { none }
    is_joined = not words.is_empty() and spelling is ['و' | 'ب', ..]
    inner_key = if is_joined { some(key_of(spelling[1..])) } else { none }
    key = key_of(spelling)
    words.push(NameWord { span, gap_before, spelling, part, key, short_key, inner_key })
  }

  words
}

// The `part` is that of a name's first word.
pub table NameKind | part: PartOfSpeech {
  term             | :noun
  form             | :noun
  english          | :noun
  avoided          | :noun
  verb             | :verb
  adjective        | :adjective
}

pub type Name {
  pub readonly entry: Size,  // The entry's place in the glossary.
  pub readonly kind: NameKind,
  pub readonly text: Text,
  roots: List<Text>,                 // The entry's roots.
  pub readonly opening: List<Char>,  // The dot of .NET.
  pub readonly words: List<NameWord>,
  pub readonly closing: List<Char>,  // The star of A*.
}
  claim every i in 0..@words.size { @words[i].is_from(letters_of(@text), @roots, i == 0) }
  claim every i in 0..@words.size {
    @words[i].part == if i == 0 { @kind.part } else { :noun }
  }

pub fn Name.new(entry: Size, kind: NameKind, text: Str, roots: [Text]) -> Name {
  words = words_of(text, roots: roots, first: kind.part)
  opening = opening_signs(words.first()?.gap_before else [])
  closing = closing_signs(bare(letters_of(text)[(words.last()?.span.end else 0)..]))
  Name { entry, kind, text, roots, opening, words, closing }
}

// A verb or an adjective gives way to any other kind of name that fits as well.
pub fn Name.gives_way(self) -> Bool { @kind.part != :noun }

pub spec fn Name.gives_way_to(self, other: Name) -> Bool {
  @kind is :verb | :adjective and other.kind is :term | :form | :english | :avoided
}

pub fn Name.is_present_verb(self) -> Bool {
  @kind == :verb and @words.first() is some(verb) and is_present(verb.spelling)
}

// A present verb's first letter is a piece of its own, except in an exact match. So though يحذف is
// read both whole and as ي + حذف, any one match allows just one of those.
pub fn Name.allows_cut(self, position: Int, reading: Reading, is_exact: Bool) -> Bool {
  position > 0 or not @is_present_verb() or (reading.peeled_count() == 0) == is_exact
}

// How much of a text the name accounts for: its words, and then the signs around them.
pub fn Name.length(self) -> (Int, Int) { (@words.size, @opening.size + @closing.size) }

pub spec fn Name.is_longer_than(self, other: Name) -> Bool {
  if @words.size != other.words.size { return @words.size > other.words.size }
  @opening.size + @closing.size > other.opening.size + other.closing.size
}

// Whether the word needs the article when the one before it is definite. Without it the two are a
// sentence, so اسم المستخدم is "the username", but الاسم مستخدم is "the name is in use".
pub fn Name.must_agree_at(self, position: Int) -> Bool {
  (before, word) = (@words[position - 1], @words[position])
  if before.key == "غير" { return false }  // الغير صالح is a common way to write غير الصالح.
  if word.short_key is not none { return true }
  before.short_key is none and takes_article(word.spelling, @roots)
}

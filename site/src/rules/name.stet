// A name that an entry goes by, and the readings that can stand for each of its words.
import ./article { starts_with_article, takes_article }
import ./conjugation { is_present }
import ./grammar { PartOfSpeech, has_only_pieces_of }
import ./letters { Letter, Span, bare, even, key_of, letters_of, same_letters_same_text }
import ./passage { word_spans }
import ./reading { Reading }
import ./signs { closing_signs, opening_signs }

// The letters at the start of a name's word that a text's stem may lack.
pub table Front | size: Size {
  nothing       | 0
  article       | 2  // كلمة مرورك finds a term that was entered as كلمة المرور.
  joiner        | 1  // A later word's و or ب, so that السحب والإفلات finds سحب وإفلات.
}

pub type NameWord {
  pub readonly span: Span,
  pub readonly gap_before: List<Char>,
  pub readonly spelling: List<Char>,
  pub readonly part: PartOfSpeech,
  pub readonly front: Front,
  pub readonly key: Text,
  key_past_front: Text,
}
  claim match @front {
    :nothing => true
    :article => @spelling.starts_with(['ا', 'ل'])
    :joiner => @spelling is ['و' | 'ب', ..]
  }
  claim @key.char_list() == @spelling.map(even)
  claim @key_past_front.char_list() == @spelling[@front.size..].map(even)

// The word is spelled as the text has it at its span. Its ال is a front only if it's the article,
// and its و or ب only after a name's first word.
pub spec fn NameWord.is_from(self, letters: [Letter], roots: [Text], is_first: Bool) -> Bool {
  @span.end <= letters.size
    and @spelling == bare(letters[@span.start..@span.end])
    and (@front == :article) == (@part != :verb and starts_with_article(@spelling, roots, is_first))
    and (@front == :joiner) == (not is_first and @spelling is ['و' | 'ب', ..])
}

// What the word is looked up by.
pub fn NameWord.keys(self) -> List<Text> {
  claim result.has(@key) and (@front == :nothing or result.has(@key_past_front))
  claim every key in result { key == @key or key == @key_past_front }

  if @front == :nothing { [@key] } else { [@key, @key_past_front] }
}

// The reading's stem is this word once both are evened out, with or without the word's article. Or
// it's what follows the word's own و or ب.
pub spec fn NameWord.is_stem_of(self, reading: Reading) -> Bool {
  stem = reading.headword().map(even)
  stem == @spelling.map(even)
    or (@front == :article and stem == @spelling[2..].map(even))
    or @is_split_by_article_in(reading)
}

// The reading is this word's own و or ب, then the article, and then the rest of this word.
pub spec fn NameWord.is_split_by_article_in(self, reading: Reading) -> Bool {
  @front == :joiner
    and reading.prefixes is [letter, article]
    and article.role() == :article
    and letter.spelling == @spelling[..1]
    and reading.headword().map(even) == @spelling[1..].map(even)
}

pub spec fn NameWord.is_all_of(self, reading: Reading) -> Bool {
  reading.peeled_count() == 0 and reading.stem.spelling.map(even) == @spelling.map(even)
}

// The stem is the whole of this word, with any article that it has.
pub fn NameWord.equals_stem_of(self, reading: Reading) -> Bool {
  claim result == (reading.headword().map(even) == @spelling.map(even))

  key = reading.key()
  proof same_letters_same_text(key, @key)
  key == @key
}

pub fn NameWord.accepts(self, reading: Reading) -> Bool {
  claim if result { @is_stem_of(reading) }
  claim if @is_all_of(reading) { result }
  claim if result { has_only_pieces_of(@part, reading) }

  @left_off_by(reading) is not none
}

// What the reading's stem lacks of this word, or none if the reading can't stand for it.
pub fn NameWord.left_off_by(self, reading: Reading) -> Front? {
  claim if result == some(:joiner) { @is_split_by_article_in(reading) }

  // Only a word's last letter can be a ة that's typed as ه, so وجهها isn't from وجهة.
  is_true_ha = not reading.suffixes.is_empty() and reading.stem.spelling.last() == some('ه')
  if is_true_ha and @spelling.last() == some('ة') { return none }

  // A dropped letter is put back as the glossary has it, so ألغت isn't read with both ى and ي.
  is_put_back = reading.stem.seam is :dropped_alef | :dropped_ya and reading.peeled_count() > 0
  if is_put_back and reading.stem.spelling.last() != @spelling.last() { return none }

  key = reading.key()
  proof same_letters_same_text(key, @key)
  if key != @key and not (key == @key_past_front and @may_lose_front_in(reading)) { return none }
  if not @part.takes(reading) { return none }
  if key == @key { :nothing } else { @front }
}

// The article may just be missing, but a joiner has to be there, with the article after it.
fn NameWord.may_lose_front_in(self, reading: Reading) -> Bool {
  claim @is_split_by_article_in(reading)
    == (@front == :joiner and result and reading.key() == @key_past_front)

  proof same_letters_same_text(reading.key(), @key_past_front)
  @front != :joiner
    or (reading.prefixes is [letter, article]
      and letter.spelling == @spelling[..1]
      and article.role() == :article)
}

// Any words after the first are nouns.
pub fn words_of(
  letters: [Letter],
  roots: [Text] = [],
  first: PartOfSpeech = :noun,
) -> List<NameWord> {
  claim every i in 0..result.size { result[i].is_from(letters, roots, i == 0) }
  claim every i in 0..result.size {
    result[i].part == if i == 0 { first } else { :noun }
  }

  claim result.map(word => word.span) == word_spans(letters)

  var words = List<NameWord>()
  for span in word_spans(letters) {
    gap_before = bare(letters[(words.last()?.span.end else 0)..span.start])
    spelling = bare(letters[span.start..span.end])
    part = if words.is_empty() { first } else { PartOfSpeech.noun }
    front = front_of(spelling, part, roots, words.is_empty())
    key = key_of(spelling)
    key_past_front = if front == :nothing { key } else { key_of(spelling[front.size..]) }
    words.push(NameWord { span, gap_before, spelling, part, front, key, key_past_front })
  }

  words
}

fn front_of(spelling: [Char], part: PartOfSpeech, roots: [Text], is_first: Bool) -> Front {
  if part != :verb and starts_with_article(spelling, roots, is_first) { return :article }
  if not is_first and spelling is ['و' | 'ب', ..] { :joiner } else { :nothing }
}

// The `part` is that of a name's first word.
pub table NameKind | part: PartOfSpeech {
  term             | :noun
  form             | :noun
  english          | :noun
  avoided          | :noun
  verb             | :verb
  adjective        | :adjective
}

pub type Name {
  pub readonly entry: Size,  // The entry's place in the glossary.
  pub readonly kind: NameKind,
  pub readonly text: Text,
  roots: List<Text>,                 // The entry's roots.
  pub readonly opening: List<Char>,  // The dot of .NET.
  pub readonly words: List<NameWord>,
  pub readonly closing: List<Char>,  // The star of A*.
}
  claim every i in 0..@words.size { @words[i].is_from(letters_of(@text), @roots, i == 0) }
  claim every i in 0..@words.size {
    @words[i].part == if i == 0 { @kind.part } else { :noun }
  }

pub fn Name.new(entry: Size, kind: NameKind, text: Str, roots: [Text]) -> Name {
  letters = letters_of(text)
  words = words_of(letters, roots: roots, first: kind.part)
  opening = opening_signs(words.first()?.gap_before else [])
  closing = closing_signs(bare(letters[(words.last()?.span.end else 0)..]))
  Name { entry, kind, text, roots, opening, words, closing }
}

// A verb or an adjective gives way to any other kind of name that fits as well.
pub fn Name.gives_way(self) -> Bool { @kind.part != :noun }

pub spec fn Name.gives_way_to(self, other: Name) -> Bool {
  @kind is :verb | :adjective and other.kind is :term | :form | :english | :avoided
}

pub fn Name.is_present_verb(self) -> Bool {
  @kind == :verb and @words.first() is some(verb) and is_present(verb.spelling)
}

// A present verb's first letter is a piece of its own, except in an exact match. So though يحذف is
// read both whole and as ي + حذف, any one match allows just one of those.
pub fn Name.allows_cut(self, position: Int, reading: Reading, is_exact: Bool) -> Bool {
  position > 0 or not @is_present_verb() or (reading.peeled_count() == 0) == is_exact
}

// How much of a text the name accounts for: its words, and then the signs around them.
pub fn Name.length(self) -> (Int, Int) { (@words.size, @opening.size + @closing.size) }

pub spec fn Name.is_longer_than(self, other: Name) -> Bool {
  if @words.size != other.words.size { return @words.size > other.words.size }
  @opening.size + @closing.size > other.opening.size + other.closing.size
}

// Whether the word needs the article when the one before it is definite. Without it the two are a
// sentence, so اسم المستخدم is "the username", but الاسم مستخدم is "the name is in use".
pub fn Name.must_agree_at(self, position: Int) -> Bool {
  (before, word) = (@words[position - 1], @words[position])
  if before.key == "غير" { return false }  // الغير صالح is a common way to write غير الصالح.
  if word.front == :article { return true }
  before.front != :article and takes_article(word.spelling, @roots)
}

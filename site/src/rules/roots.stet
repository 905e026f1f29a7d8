// Works out the root of a word. Arabic makes words by setting a root's consonants in a pattern, so
// ك ت ب in the pattern مفعول is مكتوب. A word can fit several, so these are only candidates.
import ./letters { bare, even, is_arabic, is_mark, letters_of, text_of, typed_text }
import ./signs { is_hyphen, is_word_space }

// As in any grammar book, ف and ع and ل stand for the root's letters. The usual patterns come
// first.
const patterns: List<Text> = [
  "فعل", "فاعل", "فعال", "فعول", "فعيل", "مفعل", "تفعل", "يفعل", "أفعل", "نفعل",
  "تفعيل", "مفعول", "إفعال", "تفاعل", "مفاعل", "افتعل", "انفعل", "مفتعل", "منفعل", "متفعل",
  "يفتعل", "تفتعل", "يتفعل", "تتفعل", "يفاعل", "ينفعل", "فواعل", "فعائل", "مفعال", "فاعول",
  "فعلان", "تفعال", "افتعال", "انفعال", "استفعل", "مستفعل", "يستفعل", "تستفعل", "متفاعل",
  "يتفاعل", "مفاعيل", "تفاعيل", "استفعال",
  "فعلل", "مفعلل", "تفعلل", "يفعلل", "فعلال", "فعالل", "فعلول", "متفعلل",
]

// These can follow any pattern, for a feminine, an adjective, a plural or the past tense.
const tails: List<Text> = ["", "ة", "ي", "ية", "ات", "يات", "ت", "وا"]

// `positions` says where the root's letters are in the word. `strain` counts those that had to
// change or vanish for it to fit.
pub data Analysis { root: Text, pattern: Text, positions: List<Size>, strain: Int }

// The likeliest come first.
pub fn analyses(word: [Char]) -> List<Analysis> {
  if not word.all(is_arabic) { return [] }

  var found = List<Analysis>()
  for tail in tails {
    size = word.size - tail.char_count()
    if size < 2 or word[size..].map(even) != tail.char_list().map(even) { continue }
    for pattern in patterns { found.append(fit(word[..size], pattern)) }
  }

  found.sorted_by(analysis => (analysis.strain, analysis.root.size))
}

// Where the root's letters are in the word, if it can be made from that root.
pub fn analysis_for(word: [Char], root: Str) -> Analysis? {
  analyses(word).first_where(analysis => analysis.root == root)
}

fn is_slot(c: Char) -> Bool { c is 'ف' | 'ع' | 'ل' }

// A weak or doubled letter may vanish, so a word can be one letter shorter than its pattern.
fn fit(word: [Char], pattern: Str) -> List<Analysis> {
  shape = pattern.char_list()
  if shape.size == word.size { return fit_without(word, shape, none) }
  if shape.size != word.size + 1 or shape.count(is_slot) != 3 { return [] }

  var found = List<Analysis>()
  for at, c in shape {
    if is_slot(c) { found.append(fit_without(word, shape, at)) }
  }

  found
}

// Lays the word over the shape, whose slot at `vanished` takes no letter.
fn fit_without(word: [Char], shape: [Char], vanished: Int?) -> List<Analysis> {
  var roots: List<(List<Char>, Int)> = [([], 0)]
  var positions = List<Size>(), next = 0
  for at, c in shape {
    if at == vanished {
      roots = roots.flat_map(((root, strain)) => {
        vanished_letters(root).map(letter => (root + [letter], strain + 1))
      })

      continue
    }

    if is_slot(c) {
      // A root's first ت merges with a pattern's ت after it, so the two are never written apart.
      if word[next] == 'ت' and shape[at..].starts_with(['ف', 'ت']) { return [] }

      roots = roots.flat_map(((root, strain)) => {
        root_letters(word[next]).map(((letter, cost)) => (root + [letter], strain + cost))
      })

      positions.push(next)
    } else if even(c) != even(word[next]) {
      return []
    }

    next += 1
  }

  roots.map(((root, strain)) => Analysis {
    root: text_of(root),
    pattern: text_of(shape),
    positions,
    strain,
  })
}

// What could have vanished after the letters so far. A root may begin with و, end in a doubled
// letter, or have a weak one anywhere after its start.
fn vanished_letters(root: [Char]) -> List<Char> {
  match root {
    [] => ['و']
    [_, second] => [second, 'ي', 'و']
    else => ['و', 'ي']
  }
}

// The root letters that a written letter may stand for, each with its strain.
table root_letters(written: Char) -> List<(Char, Int)> {
  'ا'               => [('و', 1), ('ي', 1), ('ء', 1)]
  'و'               => [('و', 0), ('ي', 1)]
  'ي' or 'ى'        => [('ي', 0), ('و', 1)]
  'ء' or 'ئ'        => [('ء', 0), ('و', 1), ('ي', 1)]
  'ؤ'               => [('ء', 0), ('و', 1)]
  'أ' or 'إ' or 'آ' => [('ء', 0)]
  'ة'               => []
  else              => [(written, 0)]
}

// Reads a root as someone would type it, with or without spaces or hyphens between its letters.
pub fn parse_root(letters: [Char]) -> Text? {
  consonants =
    letters.filter(c => not (c.is_space() or is_word_space(c) or is_hyphen(c) or is_mark(c)))
  if not (3 <= consonants.size <= 4) or not consonants.all(is_arabic) or consonants.has('ة') {
    return none
  }

  text_of(consonants.map(as_root_letter))
}

table as_root_letter(c: Char) -> Char {
  'ا' or 'أ' or 'إ' or 'آ' or 'ؤ' or 'ئ' => 'ء'
  'ى'                                    => 'ي'
  else                                   => c
}

// A root is shown with its letters apart, since it isn't a word.
pub fn spaced(root: Str) -> Text { root.char_list().map(c => "{c}").join(" ") }

// Closes up a text that's only a root with its letters apart. Any other text is left as it is.
pub fn unspaced(text: Str) -> Text {
  letters = letters_of(text)
  if parse_root(bare(letters)) is none { return text }
  for i in 1..letters.size {
    if is_arabic(letters[i - 1].base) and is_arabic(letters[i].base) { return text }
  }

  typed_text(letters.filter(letter => is_arabic(letter.base)))
}

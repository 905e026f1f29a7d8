// Tells the article ال from a word's own letters. Spelling alone can't always do that, so an
// entry's roots are asked first.
import ./letters { key_of, key_of_text }
import ./roots { Analysis, analyses, analysis_for }

// What follows a word's ال, whether or not that's the article. Code that looks for a root tries a
// word both ways. It can't ask `starts_with_article`, whose answer depends on the root.
pub fn after_alef_lam(word: [Char]) -> [Char]? { word.strip_prefix(['ا', 'ل']) }

// Whether a word of a name starts with the article, as المرور does and التزام doesn't.
pub fn starts_with_article(word: [Char], roots: [Text], is_first: Bool) -> Bool {
  claim if result { word.starts_with(['ا', 'ل']) and word.size >= 4 }

  // A word like التزام loses those letters only if its entry has a root that says so.
  claim if word is ['ا', 'ل', 'ت', _, 'ا', _] and result {
    roots.any(root => analysis_for(word[2..], root) is not none)
  }

  rest = after_alef_lam(word) else return false
  if rest.size < 2 { return false }

  could_be_own = has_own_shape(rest, is_first)
    or (rest.strip_suffix(['ا', 'ت']) is some(singular) and has_own_shape(singular, is_first))
    or roots.any(root => root.contains("ل") and analysis_for(word, root) is not none)
  not could_be_own or roots.any(root => analysis_for(rest, root) is not none)
}

// Whether what follows ال has the shape of a word that needs those letters.
fn has_own_shape(rest: [Char], is_first: Bool) -> Bool {
  match rest {
    ['ت', _, 'ا', _] => true  // التزام and التقاط
    // الغاء and الوان are typed without their hamza. Later in a name, it's likelier one like العام.
    [_, 'ا', _] => is_first
    else => rest.starts_with("كترون".char_list())
  }
}

// These link the words of a term, and never take the article there.
const links: List<Text> = [
  "من", "عن", "مع", "إلى", "على", "عند", "بعد", "قبل", "عبر", "تحت", "ضد", "ضمن", "حسب", "خلال",
  "داخل", "خارج", "أثناء", "غير", "فقط",
].map(word => key_of_text(word))

// Whether a word is surely an Arabic noun or adjective. A borrowed phrase takes one article at its
// start, as in الباك أب, and the words after that take none.
pub fn takes_article(word: [Char], roots: [Text]) -> Bool {
  if links.has(key_of(word)) { return false }

  could_have_particle = word.first() is some('ب' | 'ل' | 'و')
  analyses(word).any(it => roots.has(it.root) or (not could_have_particle and looks_native(it)))
}

// A borrowed word spells out its vowels, and any three or four letters fit a bare pattern.
fn looks_native(analysis: Analysis) -> Bool {
  root = analysis.root.char_list()
  is_weak = root.any(c => c is 'و' | 'ي' | 'ء')
  root.size == 3 and (not is_weak or (analysis.strain == 0 and analysis.pattern != "فعل"))
}

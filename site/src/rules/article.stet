// Tells the article ال from a word's own letters. Spelling alone can't always do that, so an
// entry's roots are asked first.
import ./roots { analysis_for }

// Whether a word of a name starts with the article, as المرور does and التزام doesn't.
pub fn starts_with_article(word: [Char], roots: [Text], is_first: Bool) -> Bool {
  rest = word.strip_prefix(['ا', 'ل']) else return false
  if rest.size < 2 { return false }

  could_be_own = has_own_shape(rest, is_first)
    or roots.any(root => root.starts_with("ل") and analysis_for(word, root) is not none)
  not could_be_own or roots.any(root => analysis_for(rest, root) is not none)
}

// Whether what follows ال has the shape of a word that needs those letters.
fn has_own_shape(rest: [Char], is_first: Bool) -> Bool {
  match rest.strip_suffix(['ا', 'ت']) else rest {
    ['ت', _, 'ا', _] => true  // التزام and التقاط
    // الغاء and الوان are typed without their hamza. Later in a name, it's likelier one like العام.
    [_, 'ا', _] => is_first
    else => rest.starts_with("كترون".char_list())
  }
}

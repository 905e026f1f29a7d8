// The signs around and between a name's words, as in .NET, A* and I/O. A text has to have them too.
import unicode

// A line break or a tab isn't one, since it ends a term. A space with no width is.
pub fn is_word_space(c: Char) -> Bool { unicode.category(c) == :space_separator or c == '\u{200b}' }

pub fn is_hyphen(c: Char) -> Bool { c is '-' | '\u{2010}' | '\u{2011}' | '_' }

fn is_break(c: Char) -> Bool { c is '\t'..='\r' | '\u{85}' | '\u{2028}' | '\u{2029}' }

// Spaces, quotes and brackets only set a name apart.
fn is_sign(c: Char) -> Bool {
  unicode.is_punctuation_or_symbol(c)
    and c is not '"' | '\'' | '`' | '«' | '»' | '“' | '”' | '‘' | '’' | '(' | ')' | '[' | ']'
}

fn ends_clause(c: Char) -> Bool {
  c is '.' | ',' | ':' | ';' | '!' | '?' | '…' | '،' | '؛' | '؟'
}

// The signs that touch a name's first word, out of all that comes `before` it.
pub fn opening_signs(before: [Char]) -> List<Char> {
  before[(before.find_last_where(c => not is_sign(c)) else -1) + 1..]
}

// The signs that touch its last word. Those that end a label, as in "Save as…", aren't needed.
pub fn closing_signs(after: [Char]) -> List<Char> {
  after[..(after.find_where(c => not is_sign(c) or ends_clause(c)) else after.size)]
}

// Whether what's `typed` between two words of a text can stand for what a name has between them.
pub fn gap_fits(typed: [Char], agreed: [Char]) -> Bool {
  claim if result {
    not typed.has('\n') and not typed.has('\r') and not typed.has('\t')
  }

  claim if typed == [' '] and agreed == [' '] { result }

  if typed.any(is_break) { return false }
  if runs_on(typed) { return agreed.all(c => is_hyphen(c) or not is_sign(c)) }

  typed.filter(c => not is_word_space(c)) == agreed.filter(c => not is_word_space(c))
}

// A term can run over spaces or a hyphen. A dash between spaces ends it, as punctuation does.
fn runs_on(gap: [Char]) -> Bool {
  gap.all(is_word_space) or (gap is [only] and is_hyphen(only))
}

// An entry of the glossary, and the draft of one that someone types or imports.
import json { Json }
import unicode
import ./letters { bare, even, key_of_text, letters_of, text_of, unshaped }
import ./passage { word_spans }
import ./roots { parse_root, spaced }

pub data Entry {
  term: Text,  // The agreed term.
  english: Text,
  subject: Text,
  // A borrowed word has none, and a term of several words may have several.
  roots: List<Text> = [],
  forms: List<Text> = [],  // Forms that peeling can't reach, such as a broken plural.
  avoid: List<Text> = [],  // Words that people use, but that the team has decided against.
  note: Text = "",
  example: Text = "",
  verbs: List<Text> = [],       // Each is written as for "he".
  adjectives: List<Text> = [],  // Each is one word, in the masculine.
}

pub Entry is Json

// What an entry is known by. One term can have two meanings, and one meaning two terms, so only a
// repeat of both is a duplicate.
pub data Identity { term: Text, english: Text }

pub fn Entry.identity(self) -> Identity {
  Identity { term: key_of_text(visible(@term)), english: visible(@english).lower_ascii() }
}

pub fn Entry.is_twin_of(self, other: Entry) -> Bool {
  claim if look_alike(@term, other.term) and look_alike(@english, other.english) { result }
  claim if result {
    visible(@english).lower_ascii() == visible(other.english).lower_ascii()
      and evened(visible(@term)) == evened(visible(other.term))
  }

  @identity() == other.identity()
}

// The two differ only by characters that can't be seen.
spec fn look_alike(one: Str, other: Str) -> Bool {
  one.char_list().filter(c => not unicode.is_default_ignorable(c))
    == other.char_list().filter(c => not unicode.is_default_ignorable(c))
}

spec fn evened(text: Str) -> [Char] { bare(letters_of(text)).map(even) }

// Whether the word is the entry's term, or one of its forms, verbs or adjectives.
pub spec fn is_own_word(word: Str, entry: Entry) -> Bool {
  opaque

  any key in word_keys(word) {
    word_keys(entry.term).has(key)
      or (any form in entry.forms { word_keys(form).has(key) })
      or (any verb in entry.verbs { word_keys(verb).has(key) })
      or (any adjective in entry.adjectives { word_keys(adjective).has(key) })
  }
}

pub fn Entry.without_avoiding_itself(self) -> Entry {
  claim result == Entry { ..self, avoid: result.avoid }
  claim every word in @avoid { result.avoid.has(word) or is_own_word(word, self) }
  claim every word in result.avoid { @avoid.has(word) and not is_own_word(word, self) }

  others = @forms + @verbs + @adjectives
  agreed = word_keys(@term) + others.flat_map(other => word_keys(other))
  prove every other in others {
    every key in word_keys(other) { agreed.has(key) }
  }

  Entry { ..self, avoid: @avoid.filter(word => not word_keys(word).any(key => agreed.has(key))) }
}

// A word's key by how it looks, and the key by which a draft is refused for avoiding itself.
fn word_keys(word: Str) -> List<Text> { [key_of_text(visible(word)), key_of_text(tidy(word))] }

pub data Draft {
  term: Text = "",
  english: Text = "",
  subject: Text = "",
  roots: Text = "",
  forms: Text = "",
  avoid: Text = "",
  note: Text = "",
  example: Text = "",
  verbs: Text = "",
  adjectives: Text = "",
}

// Takes in what someone else changed from `before` to `after`, in each field that this draft still
// has as it was before.
pub fn Draft.with_changes(self, before: Draft, after: Draft) -> Draft {
  claim if self == before { result == after }
  claim if after == before { result == self }

  Draft {
    term: latest(@term, before.term, after.term),
    english: latest(@english, before.english, after.english),
    subject: latest(@subject, before.subject, after.subject),
    roots: latest(@roots, before.roots, after.roots),
    forms: latest(@forms, before.forms, after.forms),
    avoid: latest(@avoid, before.avoid, after.avoid),
    note: latest(@note, before.note, after.note),
    example: latest(@example, before.example, after.example),
    verbs: latest(@verbs, before.verbs, after.verbs),
    adjectives: latest(@adjectives, before.adjectives, after.adjectives),
  }
}

fn latest(own: Str, before: Str, after: Str) -> Text {
  if own == before { after } else { own }
}

pub type Problem =
  | no_term
  | no_english
  | bad_root(Text)
  | avoids_itself(Text)
  | long_adjective(Text)
  | duplicate
  | outdated(newer: Entry)
  | gone

pub fn Problem.sentence(self) -> Text {
  match self {
    :no_term => "The term needs at least one word."
    :no_english => "Give the term's English name."
    :bad_root(root) =>
      "“{root}” isn't a root. A root is three or four Arabic letters, and commas go between roots."
    :avoids_itself(word) =>
      "“{word}” is this entry's own term, form, verb or adjective, so it can't be avoided."
    :long_adjective(words) =>
      "“{words}” is more than one word. An adjective is one word, and commas go between adjectives."
    :duplicate => "The glossary already has this term with this English name."
    :outdated(_) => "Another tab has changed this entry. Its changes are now in this form, except "
      + "in any field that you changed too. Check them, and save again."
    :gone => "This entry was renamed or deleted elsewhere. Saving now adds a new one."
  }
}

pub fn Entry.draft(self) -> Draft {
  Draft {
    term: @term,
    english: @english,
    subject: @subject,
    roots: @roots.map(root => spaced(root)).join("، "),
    forms: @forms.join("، "),
    avoid: @avoid.join("، "),
    note: @note,
    example: @example,
    verbs: @verbs.join("، "),
    adjectives: @adjectives.join("، "),
  }
}

pub fn Draft.entry(self) -> Entry fails Problem {
  (term, english, subject) = (tidy(@term), tidy(@english), tidy(@subject))
  if not has_a_word(term) { fail Problem.no_term }
  if not has_a_word(english) { fail Problem.no_english }

  (forms, avoid) = (items_of(@forms), items_of(@avoid))
  (verbs, adjectives) = (items_of(@verbs), items_of(@adjectives))
  agreed = (forms + verbs + adjectives + [term]).map(form => key_of_text(form))
  if avoid.first_where(word => agreed.has(key_of_text(word))) is some(word) {
    fail Problem.avoids_itself(word)
  }

  if adjectives.first_where(it => word_spans(letters_of(it)).size > 1) is some(words) {
    fail Problem.long_adjective(words)
  }

  Entry {
    term,
    english,
    subject: if subject.is_empty() { "General" } else { subject },
    roots: roots_of(@roots),
    forms,
    avoid,
    note: tidy(@note),
    example: tidy(@example),
    verbs,
    adjectives,
  }
}

fn roots_of(text: Str) -> List<Text> {
  var roots = List<Text>()
  for item in items_of(text) {
    roots.push_unique(parse_root(bare(letters_of(item))) else fail Problem.bad_root(item))
  }

  roots
}

// Splits a list at the commas or semicolons of either script.
pub fn items_of(text: Str) -> List<Text> {
  var items = List<Text>()
  for part in unicode.split_where(text, c => c is ',' | '،' | ';' | '؛') {
    if has_a_word(tidy(part)) { items.push_unique(tidy(part)) }
  }

  items
}

fn tidy(text: Str) -> Text {
  // A search ignores U+FEFF, but `words` would take it for a space.
  unicode.words(unshaped(text.replace("\u{feff}", ""))).map(word => "{word}").join(" ")
}

// A text as it's compared with others. It's tidied afterward, since an invisible character may
// have stood between two spaces, or between a hamza and its seat.
pub fn visible(text: Str) -> Text {
  tidy(text_of(text.char_list().filter(c => not unicode.is_default_ignorable(c))))
}

fn has_a_word(text: Str) -> Bool { not word_spans(letters_of(text)).is_empty() }

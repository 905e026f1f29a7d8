// An entry of the glossary, and the draft of one that someone types or imports.
import json { Json }
import unicode
import ./letters { bare, even, key_of_text, letters_of, text_of, unshaped }
import ./passage { word_spans }
import ./roots { parse_root, spaced }

pub data Entry {
  term: Text,  // The agreed term.
  english: Text,
  subject: Text,
  // A borrowed word has none, and a term of several words may have several.
  roots: List<Text> = [],
  forms: List<Text> = [],  // Forms that peeling can't reach, such as a broken plural.
  avoid: List<Text> = [],  // Words that people use, but that the team has decided against.
  note: Text = "",
  example: Text = "",
  verbs: List<Text> = [],       // Each is written as for "he".
  adjectives: List<Text> = [],  // Each is one word, in the masculine.
}

pub Entry is Json

// What an entry is known by. One term can have two meanings, and one meaning two terms, so only a
// repeat of both is a duplicate.
pub data Identity { term: Text, english: Text }

pub fn Entry.identity(self) -> Identity {
  Identity { term: key_of_text(look_of(@term)), english: look_of(@english).lower_ascii() }
}

pub fn Entry.is_twin_of(self, other: Entry) -> Bool {
  claim if look_alike(@term, other.term) and look_alike(@english, other.english) { result }
  claim if result {
    look_of(@english).lower_ascii() == look_of(other.english).lower_ascii()
      and evened(look_of(@term)) == evened(look_of(other.term))
  }

  @identity() == other.identity()
}

// The two differ only by characters that can't be seen.
spec fn look_alike(one: Str, other: Str) -> Bool {
  one.char_list().filter(c => not unicode.is_default_ignorable(c))
    == other.char_list().filter(c => not unicode.is_default_ignorable(c))
}

spec fn evened(text: Str) -> [Char] { bare(letters_of(text)).map(even) }

// An entry can't avoid its own word, and this says how alike the two have to be.
pub type Likeness =
  | same_key          // For a draft, whose words have been tidied.
  | same_key_or_look  // For what was saved, which may be untidy or have invisible characters.

// A key keeps a direction mark that comes before a word's first letter, and its look doesn't.
fn Likeness.keys_of(self, word: Str) -> List<Text> {
  match self {
    :same_key => [key_of_text(word)]
    :same_key_or_look => [key_of_text(look_of(word)), key_of_text(tidy(word))]
  }
}

// Whether the word is the entry's term, or one of its forms, verbs or adjectives.
pub spec fn is_own_word(word: Str, entry: Entry, likeness: Likeness) -> Bool {
  opaque

  any key in likeness.keys_of(word) {
    likeness.keys_of(entry.term).has(key)
      or (any form in entry.forms { likeness.keys_of(form).has(key) })
      or (any verb in entry.verbs { likeness.keys_of(verb).has(key) })
      or (any adjective in entry.adjectives { likeness.keys_of(adjective).has(key) })
  }
}

pub fn Entry.own_words_avoided(self, likeness: Likeness) -> List<Text> {
  claim every word in @avoid { result.has(word) == is_own_word(word, self, likeness) }

  if @avoid.is_empty() { return [] }
  others = @forms + @verbs + @adjectives
  agreed = likeness.keys_of(@term) + others.flat_map(other => likeness.keys_of(other))
  prove every other in others {
    every key in likeness.keys_of(other) { agreed.has(key) }
  }

  prove every key in agreed {
    likeness.keys_of(@term).has(key) or any other in others { likeness.keys_of(other).has(key) }
  }

  @avoid.filter(word => likeness.keys_of(word).any(key => agreed.has(key)))
}

pub fn Entry.without_avoiding_itself(self) -> Entry {
  claim result == Entry { ..self, avoid: result.avoid }
  claim every word in @avoid {
    result.avoid.has(word) or is_own_word(word, self, :same_key_or_look)
  }

  claim every word in result.avoid {
    @avoid.has(word) and not is_own_word(word, self, :same_key_or_look)
  }

  own = @own_words_avoided(:same_key_or_look)
  Entry { ..self, avoid: @avoid.filter(word => not own.has(word)) }
}

pub data Draft {
  term: Text = "",
  english: Text = "",
  subject: Text = "",
  roots: Text = "",
  forms: Text = "",
  avoid: Text = "",
  note: Text = "",
  example: Text = "",
  verbs: Text = "",
  adjectives: Text = "",
}

// Takes in what someone else changed from `before` to `after`, in each field that this draft still
// has as it was before.
pub fn Draft.with_changes(self, before: Draft, after: Draft) -> Draft {
  claim if self == before { result == after }
  claim if after == before { result == self }

  Draft {
    term: latest(@term, before.term, after.term),
    english: latest(@english, before.english, after.english),
    subject: latest(@subject, before.subject, after.subject),
    roots: latest(@roots, before.roots, after.roots),
    forms: latest(@forms, before.forms, after.forms),
    avoid: latest(@avoid, before.avoid, after.avoid),
    note: latest(@note, before.note, after.note),
    example: latest(@example, before.example, after.example),
    verbs: latest(@verbs, before.verbs, after.verbs),
    adjectives: latest(@adjectives, before.adjectives, after.adjectives),
  }
}

fn latest(own: Str, before: Str, after: Str) -> Text {
  if own == before { after } else { own }
}

pub type Problem =
  | no_term
  | no_english
  | bad_root(Text)
  | avoids_itself(Text)
  | long_adjective(Text)
  | duplicate
  | outdated(newer: Entry)
  | gone

pub fn Problem.sentence(self) -> Text {
  match self {
    :no_term => "The term needs at least one word."
    :no_english => "Give the term's English name."
    :bad_root(root) =>
      "“{root}” isn't a root. A root is three or four Arabic letters, and commas go between roots."
    :avoids_itself(word) =>
      "“{word}” is this entry's own term, form, verb or adjective, so it can't be avoided."
    :long_adjective(words) =>
      "“{words}” is more than one word. An adjective is one word, and commas go between adjectives."
    :duplicate => "The glossary already has this term with this English name."
    :outdated(_) => "Another tab has changed this entry. Its changes are now in this form, except "
      + "in any field that you changed too. Check them, and save again."
    :gone => "This entry was renamed or deleted elsewhere. Saving now adds a new one."
  }
}

pub fn Entry.draft(self) -> Draft {
  Draft {
    term: @term,
    english: @english,
    subject: @subject,
    roots: @roots.map(root => spaced(root)).join("، "),
    forms: @forms.join("، "),
    avoid: @avoid.join("، "),
    note: @note,
    example: @example,
    verbs: @verbs.join("، "),
    adjectives: @adjectives.join("، "),
  }
}

pub fn Draft.entry(self) -> Entry fails Problem {
  entry = @tidied()
  if not has_a_word(entry.term) { fail Problem.no_term }
  if not has_a_word(entry.english) { fail Problem.no_english }
  if entry.own_words_avoided(:same_key).first() is some(word) { fail Problem.avoids_itself(word) }
  if entry.adjectives.first_where(it => word_spans(letters_of(it)).size > 1) is some(words) {
    fail Problem.long_adjective(words)
  }

  Entry { ..entry, roots: roots_of(@roots) }
}

// The entry before it's checked. It has no roots yet, since reading those can fail.
pub fn Draft.tidied(self) -> Entry {
  subject = tidy(@subject)
  Entry {
    term: tidy(@term),
    english: tidy(@english),
    subject: if subject.is_empty() { "General" } else { subject },
    forms: items_of(@forms),
    avoid: items_of(@avoid),
    note: tidy(@note),
    example: tidy(@example),
    verbs: items_of(@verbs),
    adjectives: items_of(@adjectives),
  }
}

fn roots_of(text: Str) -> List<Text> {
  var roots = List<Text>()
  for item in items_of(text) {
    roots.push_unique(parse_root(bare(letters_of(item))) else fail Problem.bad_root(item))
  }

  roots
}

// Splits a list at the commas or semicolons of either script.
pub fn items_of(text: Str) -> List<Text> {
  var items = List<Text>()
  for part in unicode.split_where(text, c => c is ',' | '،' | ';' | '؛') {
    if has_a_word(tidy(part)) { items.push_unique(tidy(part)) }
  }

  items
}

fn tidy(text: Str) -> Text {
  // A search ignores U+FEFF, but `words` would take it for a space.
  unicode.words(unshaped(text.replace("\u{feff}", ""))).map(word => "{word}").join(" ")
}

// A text without any of the characters that Unicode says can't be seen. It's tidied afterward,
// since one may have stood between two spaces, or between a hamza and its seat.
pub fn look_of(text: Str) -> Text {
  tidy(text_of(text.char_list().filter(c => not unicode.is_default_ignorable(c))))
}

pub fn has_a_word(text: Str) -> Bool { not word_spans(letters_of(text)).is_empty() }

// Mends what earlier versions of the page saved, as it's opened.
import ./entry { Entry, has_a_word }
import ./letters { standard, text_of }
import ./twins { has_words_of }

pub fn repaired(entry: Entry) -> Entry { importable(with_standard_roots(entry)) }

// Roots are compared just as they're stored, and an earlier version of the page could save one with
// a look-alike letter. Any other entry is left as it is.
fn with_standard_roots(entry: Entry) -> Entry {
  claim result == Entry { ..entry, roots: result.roots }
  claim every root in entry.roots { result.roots.has(standard_root(root)) }
  claim every kept in result.roots {
    any root in entry.roots { kept == standard_root(root) }
  }

  if entry.roots.all(root => standard_root(root) == root) { return entry }
  var roots = List<Text>()
  for root in entry.roots { roots.push_unique(standard_root(root)) }
  Entry { ..entry, roots }
}

fn standard_root(root: Str) -> Text { text_of(root.char_list().map(standard)) }

// An earlier version of the page tidied less, and could save an entry that an import would now
// refuse for avoiding itself. One with no term or English name was written by hand, and is left.
fn importable(entry: Entry) -> Entry {
  claim result == Entry { ..entry, avoid: result.avoid } and has_words_of(result, entry)

  imported = entry.draft().tidied()
  is_refused = not imported.own_words_avoided(:same_key).is_empty()
  if is_refused and has_a_word(imported.term) and has_a_word(imported.english) {
    entry.without_avoiding_itself()
  } else {
    entry
  }
}

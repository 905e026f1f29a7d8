// Finds every way in which one word of a passage leads to an entry.
import ./entry { Entry }
import ./grammar { has_only_pieces_of }
import ./index { Index, is_name_of }
import ./lead { Lead, leads }
import ./name { Name }
import ./occurrence { Occurrence, is_written_as_it_stands, occurrence_around, spells_out }
import ./passage { Passage, Word }

// The closest come first.
pub type Tier = exact | peeled | partial | relative

pub type Basis =
  | whole(Occurrence)                    // One of the entry's names is what was searched for.
  | shared_word(name: Name, word: Size)  // A name has the searched word, but is longer or shorter.
  | shared_root(root: Text)

// `position` is the entry's place in the glossary, and `reading` is a place among the word's
// readings.
pub type Match {
  pub readonly entry: Entry,
  pub readonly position: Size,
  pub readonly reading: Size,
  pub readonly basis: Basis,
  pub readonly tier: Tier,
}
  // A match can't claim to be closer, or further, than it is.
  claim (@tier == :exact) == (@basis is :whole(occurrence) and is_written_as_it_stands(occurrence))
  claim (@tier is :exact | :peeled) == (@basis is :whole(_))
  claim (@tier == :relative) == (@basis is :shared_root(_))

pub fn Match.new(entry: Entry, position: Size, reading: Size, basis: Basis) -> Match {
  tier: Tier = match basis {
    :whole(occurrence) => if occurrence.is_exact() { :exact } else { :peeled }
    :shared_word(_, _) => :partial
    :shared_root(_) => :relative
  }

  Match { entry, position, reading, basis, tier }
}

// The match is an entry of the glossary, and its basis is true of the passage's word `at`.
pub spec fn Match.is_reached(self, index: Index, passage: Passage, at: Int) -> Bool {
  readings = passage.words[at].readings
  @position < index.entries.size and @entry == index.entries[@position] and match @basis {
    :whole(occurrence) => is_name_of(occurrence.name, @entry)
      and occurrence.is_in(passage)
      and occurrence.first_word <= at < occurrence.first_word + occurrence.readings.size
      and @reading < readings.size
      and occurrence.readings[at - occurrence.first_word] == readings[@reading]
    :shared_word(name, word) => is_name_of(name, @entry)
      and word < name.words.size
      and @reading < readings.size
      and name.words[word].is_stem_of(readings[@reading])
      and name.words[word].accepts(readings[@reading])
    :shared_root(root) => @entry.roots.has(root)
  }
}

// Whatever the tier, a verb's own pieces lead only to a verb that the entry lists, and the feminine
// ending only to an adjective. Those are a name's first word, and any other is read as a noun.
pub proof fn pieces_lead_to_their_own_kind(found: Match, index: Index, passage: Passage, at: Size) {
  require at < passage.words.size and found.is_reached(index, passage, at)
  claim match found.basis {
    :whole(occurrence) =>
      is_read_as_listed(found, passage.words[at], occurrence.name, at - occurrence.first_word)
    :shared_word(name, word) => is_read_as_listed(found, passage.words[at], name, word)
    :shared_root(_) => true
  }
}

spec fn is_read_as_listed(found: Match, word: Word, name: Name, position: Int) -> Bool {
  reading = word.readings[found.reading]
  match name.kind {
    :verb if position == 0 =>
      found.entry.verbs.has(name.text) and has_only_pieces_of(:verb, reading)
    :adjective if position == 0 =>
      found.entry.adjectives.has(name.text) and has_only_pieces_of(:adjective, reading)
    else => has_only_pieces_of(:noun, reading)
  }
}

// A name that starts at the word, as it stands, is an exact match unless a longer name is matched.
pub spec fn misses_no_name(matches: [Match], index: Index, passage: Passage, at: Int) -> Bool {
  every name in index.names {
    if spells_out(passage, at, name) {
      any found in matches {
        is_exact_for(found, name)
          or (found.basis is :whole(other) and other.name.is_longer_than(name))
      }
    }
  }
}

spec fn is_exact_for(found: Match, name: Name) -> Bool {
  found.tier == :exact
    and found.position == name.entry
    and found.basis is :whole(occurrence)
    and occurrence.name == name
}

// Finds the entries that have the word in one of their names. If the word is part of a term of
// several words, then it's that term that is being searched for.
pub fn spelled_matches(index: Index, passage: Passage, at: Int) -> List<Match> {
  claim every found in result { found.is_reached(index, passage, at) }
  claim misses_no_name(result, index, passage, at)
  claim every found in result { found.tier != :relative }

  attempts = attempts_at(index, passage, at)
  longest = attempts.map(it => it.length()).max() else return []
  prove any tried in attempts { tried.length() == longest }
  allowed_matches(attempts, longest, index, passage, at)
}

// Makes a match of each attempt whose name allows its reading.
fn allowed_matches(
  attempts: [Attempt],
  longest: (Int, Int),
  index: Index,
  passage: Passage,
  at: Int,
) -> List<Match> {
  proved require every tried in attempts { tried.is_true_of(index, passage, at) }
  claim every found in result {
    found.is_reached(index, passage, at) and found.tier != :relative
  }

  // Each of the longest names is matched, and exactly if it can be.
  claim every tried in attempts {
    if tried.occurrence is some(occurrence) and occurrence.name.length() == longest {
      any found in result {
        found.basis is :whole(kept)
          and kept.name == occurrence.name
          and (is_exact_for(found, kept.name) or not is_written_as_it_stands(occurrence))
      }
    }
  }

  exact_names = Set.of(attempts.filter_map(it => it.exact_name()))
  prove every tried in attempts {
    if tried.occurrence is some(occurrence) and is_written_as_it_stands(occurrence) {
      exact_names.has(tried.lead.name)
    }
  }

  prove every name in exact_names { has_exact(attempts, index.names[name]) }
  var found = List<Match>()
  for number, tried in attempts {
    invariant every one in found { one.is_reached(index, passage, at) and one.tier != :relative }
    invariant every done in attempts[..number] {
      if done.occurrence is some(occurrence)
          and occurrence.name.length() == longest
          and (is_written_as_it_stands(occurrence) or not exact_names.has(done.lead.name)) {
        any one in found {
          one.basis == :whole(occurrence) and one.position == occurrence.name.entry
        }
      }
    }

    one = tried.as_match(index, longest)
    (lead, reading) = (tried.lead, passage.words[at].readings[one.reading])

    // It's the name that's exact, so this is true of ي + حذف too, where the text has يحذف.
    is_exact = one.basis is :whole(_) and exact_names.has(lead.name)
    if index.names[lead.name].allows_cut(lead.word, reading, is_exact) { found.push(one) }
  }

  found
}

// A lead whose word takes its reading. It has an `occurrence` if the rest of the name is there too.
data Attempt { lead: Lead, occurrence: Occurrence? }

spec fn Attempt.is_true_of(self, index: Index, passage: Passage, at: Int) -> Bool {
  if not @lead.is_within(index, passage, at) { return false }
  (name, reading) = (index.names[@lead.name], passage.words[at].readings[@lead.reading])
  name.words[@lead.word].accepts(reading)
    and if @occurrence is some(found) {
      found.is_in(passage)
        and found.name == name
        and found.first_word == at - @lead.word
        and found.readings[@lead.word] == reading
        and (name.allows_cut(0, found.readings[0], is_exact: false)
          or is_written_as_it_stands(found))
    }
}

spec fn has_exact(attempts: [Attempt], name: Name) -> Bool {
  any tried in attempts {
    tried.occurrence is some(found) and found.name == name and is_written_as_it_stands(found)
  }
}

fn attempts_at(index: Index, passage: Passage, at: Int) -> List<Attempt> {
  claim every tried in result { tried.is_true_of(index, passage, at) }
  claim every name in index.names {
    if spells_out(passage, at, name) { has_exact(result, name) }
  }

  all = leads(index, passage, at)
  var attempts = List<Attempt>()
  for number, lead in all {
    invariant every tried in attempts { tried.is_true_of(index, passage, at) }
    invariant every done in all[..number] {
      if done.reading == 0 and done.word == 0 and spells_out(passage, at, index.names[done.name]) {
        has_exact(attempts, index.names[done.name])
      }
    }

    name = index.names[lead.name]
    if name.words[lead.word].accepts(passage.words[at].readings[lead.reading]) {
      occurrence = occurrence_around(passage, at, lead.reading, name, lead.word)
      attempts.push(Attempt { lead, occurrence })
    }
  }

  attempts
}

fn Attempt.length(self) -> (Int, Int) { @occurrence?.name.length() else (0, 0) }

fn Attempt.exact_name(self) -> Size? {
  if @occurrence is some(found) and found.is_exact() { @lead.name } else { none }
}

// A name that's shorter than the longest one there only shares a word.
fn Attempt.as_match(self, index: Index, longest: (Int, Int)) -> Match {
  claim result.tier != :relative
  claim every passage: Passage {
    every at: Int {
      if @is_true_of(index, passage, at) { result.is_reached(index, passage, at) }
    }
  }

  name = index.names[@lead.name]
  basis: Basis = match @occurrence {
    some(found) if name.length() == longest => :whole(found)
    else => :shared_word(name, @lead.word)
  }

  Match(index.entries[name.entry], name.entry, @lead.reading, basis)
}

// The entries, and the changes that can be made to them.
import json { Json }
import ./entry { Entry, Identity, Problem }
import ./repairs { repaired }
import ./twins { combined, has_words_of }

// No entry is in it twice, so an entry needs no id. It's known by its term and its English name.
pub type Glossary { pub readonly entries: List<Entry> = [] }
  claim every later in 0..@entries.size {
    every earlier in 0..later { not @entries[earlier].is_twin_of(@entries[later]) }
  }

pub Glossary is Json

// It's saved as a plain list. Reading that makes one entry of any twins.
pub Glossary is StandIn {
  fn stand_in(self) -> List<Entry> { copy @entries }

  fn from_stand_in(take entries: List<Entry>) -> Glossary? {
    Glossary.of(entries.map(entry => repaired(entry)))
  }
}

pub fn Glossary.of(entries: [Entry]) -> Glossary {
  claim every entry in entries {
    any kept in result.entries { kept.identity() == entry.identity() }
  }

  claim every kept in result.entries {
    any entry in entries { kept.identity() == entry.identity() }
  }

  claim every kept in result.entries {
    every entry in entries {
      if kept.identity() == entry.identity() { has_words_of(kept, entry) }
    }
  }

  // An entry that has no twin is kept just as it is.
  claim every entry in entries {
    if entries.count(other => other.identity() == entry.identity()) == 1 {
      result.entries.has(entry)
    }
  }

  groups = entries.group_by(entry => entry.identity())
  opened = groups.map((_, twins) => combined(twins))
  prove every identity, twins in groups { combined(twins).identity() == identity }
  prove every entry in entries {
    groups.get(entry.identity()) is some(twins)
      and twins.size == entries.count(other => other.identity() == entry.identity())
  }

  Glossary { entries: opened }
}

// Adds each entry, in place of its twin if it has one.
pub fn Glossary.merge(edit self, incoming: Glossary) {
  claim every entry in incoming.entries { @entries.has(entry) }
  claim every entry in @entries { incoming.entries.has(entry) or (old @entries).has(entry) }

  // An entry that the newcomers don't mention is kept.
  claim every kept in old @entries {
    @entries.has(kept) or any entry in incoming.entries { kept.is_twin_of(entry) }
  }

  newcomers = incoming.by_identity()
  prove every kept in @entries {
    if newcomers.has(kept.identity()) {
      any entry in incoming.entries { kept.is_twin_of(entry) }
    }
  }

  @entries = @entries.filter(entry => not newcomers.has(entry.identity())) + incoming.entries
}

// What a merge would do, not counting the entries that are already there just as they are.
pub data Changes { added: Int, replaced: Int }

pub fn Glossary.changes_from(self, incoming: Glossary) -> Changes {
  known = @by_identity()
  Changes {
    added: incoming.entries.count(entry => not known.has(entry.identity())),
    replaced: incoming.entries.count(it => known.get(it.identity()) is some(twin) and twin != it),
  }
}

// For finding the twins of many entries, without comparing every pair.
pub fn Glossary.by_identity(self) -> Map<Identity, Entry> {
  claim every entry in @entries { result.has(entry.identity()) }
  claim every identity, _ in result {
    any entry in @entries { entry.identity() == identity }
  }

  Map.of(@entries, entry => (entry.identity(), entry))
}

fn Glossary.twin_of(self, entry: Entry) -> read Entry? {
  @entries.first_where(other => other.is_twin_of(entry))
}

fn Glossary.remove(edit self, entry: Entry) {
  claim @entries == (old @entries).filter(other => not other.is_twin_of(entry))

  @entries.retain(other => not other.is_twin_of(entry))
}

// Removes an entry that may have changed since it was shown, and returns it as it last was.
pub fn Glossary.delete(edit self, entry: Entry) -> Entry fails Problem {
  claim succeeds == (old @entries).any(other => other.is_twin_of(entry))
  claim @entries == (old @entries).filter(other => not other.is_twin_of(entry))
  claim if succeeds { (old @entries).has(result) and result.is_twin_of(entry) }

  removed = copy (@twin_of(entry) else fail Problem.gone)
  @remove(entry)
  removed
}

// Adds an entry, in place of its twin if it has one.
fn Glossary.put(edit self, entry: Entry) {
  claim @entries == (old @entries).filter(other => not other.is_twin_of(entry)) + [entry]

  @remove(entry)
  @entries.push(entry)
}

// Saves a new entry, or an edit of `original`. That may have changed or gone since the form was
// opened.
pub fn Glossary.save(edit self, entry: Entry, original: Entry?) fails Problem {
  spec is_gone = original is some(edited) and not (old @entries).any(it => it.is_twin_of(edited))
  claim fails
    == (is_gone or (old @entries).any(other => {
      original != other and (other.is_twin_of(entry) or is_edited(other, original))
    }))

  claim if fails { identical(self, old self) } else { @entries.has(entry) }

  // An edit leaves no copy of its original behind, and adds nothing else.
  claim if succeeds {
    every other in @entries {
      other == entry or ((old @entries).has(other) and original != other)
    }
  }

  // Only a new entry makes the glossary longer.
  claim if original is not none { @entries.size <= (old @entries).size }

  // A save only ever costs the very entry that the person was looking at.
  claim every other in old @entries { original == other or @entries.has(other) }

  if original is some(edited) and @twin_of(edited) is none { fail Problem.gone }

  if @entries.any(other => other.is_twin_of(entry) and not is_edited(other, original)) {
    fail Problem.duplicate
  }

  if @entries.first_where(other => is_edited(other, original) and original != other)
      is some(newer) {
    fail Problem.outdated(newer)
  }

  if original is some(replaced) { @remove(replaced) }
  @put(entry)
}

fn is_edited(entry: Entry, original: Entry?) -> Bool {
  original is some(edited) and entry.is_twin_of(edited)
}

pub fn Glossary.subjects(self) -> List<Text> {
  var subjects = @entries.map(entry => entry.subject).sorted()
  subjects.dedup()
  subjects
}

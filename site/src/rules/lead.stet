// Looks up each reading of a text's word. Both a search and a message's list start from this.
import ./index { Index }
import ./letters { same_letters_same_text }
import ./occurrence { spells_out }
import ./passage { Passage }

// The stem of a reading is filed under one word of a name, so the text may be using that name.
// These are places among the word's readings, the index's names and the name's words.
pub data Lead { reading: Size, name: Size, word: Size }

pub spec fn Lead.is_within(self, index: Index, passage: Passage, at: Int) -> Bool {
  0 <= at < passage.words.size
    and @reading < passage.words[at].readings.size
    and @name < index.names.size
    and @word < index.names[@name].words.size
}

// They're in the order of the readings, and then of the names.
pub fn leads(index: Index, passage: Passage, at: Int) -> List<Lead> {
  claim every lead in result { lead.is_within(index, passage, at) }
  claim has_all_spelled_out(result, index, passage, at)

  var found = List<Lead>()
  for number, reading in passage.words[at].readings {
    invariant number == 0 or has_all_spelled_out(found, index, passage, at)

    key = reading.key()
    prove every name in index.names {
      if number == 0 and spells_out(passage, at, name) { name.words[0].keys().has(key) }
    } by {
      same_letters_same_text(key, name.words[0].key)
    }

    found.append(index.places_of(key)
      .map(place => Lead { reading: number, name: place.name, word: place.word }))
  }

  found
}

// The whole word leads to each name that starts there as it stands.
spec fn has_all_spelled_out(found: [Lead], index: Index, passage: Passage, at: Int) -> Bool {
  every name in 0..index.names.size {
    if spells_out(passage, at, index.names[name]) {
      any lead in found { lead.reading == 0 and lead.name == name and lead.word == 0 }
    }
  }
}

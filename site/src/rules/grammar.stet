// Finds every way of peeling a word that Arabic allows, and adds those with an English plural.
import ./attachment { is_valid_attachment, opens_ta }
import ./conjugation { has_verb_piece, is_valid_conjugation, suits_a_verb }
import ./letters { Letter, bare }
import ./particles { Particle, Role, Seam, stem_seams, verb_seams }
import ./plural { english_plurals, has_no_english_ending, keeps_english_ending_in_place }
import ./reading { Reading, joined }

// Every word of a term, a form, an English name or an avoided word counts as a noun.
pub type PartOfSpeech = noun | adjective | verb

// Whether a word of this kind can have the reading's particles.
pub fn PartOfSpeech.takes(self, reading: Reading) -> Bool {
  claim if result { has_only_pieces_of(self, reading) }
  claim if reading.peeled_count() == 0 { result }

  match self {
    :noun => not has_verb_piece(reading) and not reading.has(:feminine)
    :adjective => not has_verb_piece(reading) and not reading.has(:english_ending)
    :verb => reading.peeled_count() == 0 or suits_a_verb(reading)
  }
}

// A verb's own pieces go only on a verb, the feminine ending only on an adjective, and the English
// plural only on a noun. A verb never has the article, ب, ك, ات or "my".
pub spec fn has_only_pieces_of(part: PartOfSpeech, reading: Reading) -> Bool {
  opaque

  (every piece in reading.prefixes {
    match piece.particle {
      some(:so_that | :he | :she | :we | :i | :command) => part == :verb
      some(:al | :bi | :ka) => part != :verb
      else => true
    }
  })
    and every piece in reading.suffixes {
      match piece.particle {
        some(:past_t | :past_taa | :past_aa | :past_naa | :past_tum | :verb_uu) => part == :verb
        some(:present_uun | :present_aan | :present_iin) => part == :verb
        some(:feminine) => part == :adjective
        some(:s | :es | :ies) => part == :noun
        some(:aat | :my) => part != :verb
        else => true
      }
    }
}

// The whole word comes first, and then the readings that peel something off.
pub fn readings(word: [Letter]) -> List<Reading> {
  claim result.size > 0 and result[0].peeled_count() == 0
  claim every i in 1..result.size { result[i].peeled_count() > 0 }
  claim every reading in result {
    joined(reading.prefixes) + reading.stem.letters + joined(reading.suffixes) == word
  }

  // A word is only respelled where something was peeled off it.
  claim every reading in result {
    reading.peeled_count() > 0 or reading.stem.spelling == bare(word)
  }

  // Peeling never whittles a word down to a letter, which would match far too much.
  claim every reading in result {
    reading.peeled_count() == 0 or reading.stem.letters.size >= 2
  }

  // A noun can be "the file" or "their file", and never both.
  claim every reading in result { lacks_article_or_pronoun(reading) }

  // An English ending comes off only a word in Latin letters, and only once.
  claim every reading in result { keeps_english_ending_in_place(reading) }

  // English takes no reading away, and adds none to a word with no Latin letters.
  claim result.starts_with(arabic_readings(word))
  claim if not word.any(letter => letter.base is 'a'..='z') { result == arabic_readings(word) }

  found = arabic_readings(word)
  prove every reading in found { lacks_article_or_pronoun(reading) } by {
    article_or_pronoun(reading)
  }

  if not word.any(letter => letter.base == 's') { return found }
  plurals = found.filter(has_room_for_ending).flat_map(english_plurals)
  prove every cut in plurals { not (cut.has(:article) and cut.has(:pronoun)) }
  prove every cut in plurals { lacks_article_or_pronoun(cut) } by { article_or_pronoun(cut) }
  prove every cut in plurals { keeps_english_ending_in_place(cut) }
  found + plurals
}

spec fn lacks_article_or_pronoun(reading: Reading) -> Bool {
  not (reading.prefixes.any(piece => piece.particle == some(:al))
    and reading.suffixes.any(piece => piece.particle?.role == some(:pronoun)))
}

proof fn article_or_pronoun(reading: Reading) {
  claim lacks_article_or_pronoun(reading) or (reading.has(:article) and reading.has(:pronoun))
}

fn has_room_for_ending(reading: Reading) -> Bool {
  PartOfSpeech.noun.takes(reading) and not reading.has(:ending)
}

// The readings with no English ending, which alone decide where a word begins and ends.
pub fn arabic_readings(word: [Letter]) -> List<Reading> {
  claim result.size > 0 and result[0].peeled_count() == 0
  claim every i in 1..result.size { result[i].peeled_count() > 0 }
  claim every reading in result { reading.word == word }
  claim every reading in result {
    if reading.peeled_count() == 0 {
      reading.stem.spelling == bare(word)
    } else {
      reading.stem.letters.size >= 2
    }
  }

  claim every reading in result { not (reading.has(:article) and reading.has(:pronoun)) }
  claim every reading in result { has_no_english_ending(reading) }

  unconjugated =
    cuts(word, [:conjunction, :preposition, :future, :article, :pronoun, :ending, :feminine])

  // A past with no ending has none of a verb's own pieces, so it's among those above.
  conjugated = cuts(word, [:conjunction, :future, :purpose, :person, :pronoun, :verb_ending])
    .filter(has_verb_piece)

  prove every cut in conjugated { cut.peeled_count() > 0 }
  [Reading.whole(word)]
    + with_mended(unconjugated, stem_seams)
      .filter(cut => is_valid_attachment(cut) and stem_fits(cut))
    + with_mended(conjugated, verb_seams)
      .filter(cut => is_valid_conjugation(cut) and stem_fits(cut))
}

// Takes off at most one particle for each role, from the outside of the word inward.
fn cuts(word: [Letter], roles: [Role]) -> List<Reading> {
  claim every cut in result { cut.word == word }
  claim every cut in result {
    every piece in cut.suffixes { roles.has(piece.role()) }
  }

  var found = [Reading.whole(word)].list()
  for role in roles {
    invariant every cut in found { cut.word == word }
    invariant every cut in found {
      every piece in cut.suffixes { roles.has(piece.role()) }
    }

    found.append(found.flat_map(cut => peel(cut, role)))
  }

  found
}

fn peel(cut: Reading, role: Role) -> List<Reading> {
  claim every reading in result { reading.word == cut.word }
  claim every reading in result {
    every piece in reading.suffixes { piece.role() == role or cut.suffixes.has(piece) }
  }

  var peeled = List<Reading>()
  for particle in Particle.all {
    if particle.role != role { continue }
    for seam in particle.seams() {
      next = if role.is_suffix() {
        cut.peel_end(particle, seam)
      } else {
        cut.peel_start(particle, seam)
      }

      if next is some(reading) { peeled.push(reading) }
    }
  }

  peeled
}

fn with_mended(take found: List<Reading>, seams: [Seam]) -> List<Reading> {
  claim every reading in result {
    any cut in found {
      reading.word == cut.word
        and reading.prefixes == cut.prefixes
        and reading.suffixes == cut.suffixes
    }
  }

  var mended = List<Reading>()
  for cut in found {
    // Only a suffix changes the end of a stem.
    if not cut.suffixes.is_empty() { mended.append(seams.filter_map(seam => cut.mend_stem(seam))) }
  }

  found + mended
}

// Each change to the end of a stem is caused by the suffix that follows it.
fn stem_fits(reading: Reading) -> Bool {
  next = reading.suffixes.first() else return reading.stem.seam == :unchanged
  is_pronoun = next.role() == :pronoun
  spelling = reading.stem.spelling

  // An آ stands for both the stem's hamza and the ending's alef, and never for one alone.
  has_madda = reading.stem.seam is :madda_for_alef | :madda_for_hamza | :madda_for_ta
  if has_madda != (next.seam is :short_dual | :short_plural) { return false }

  match reading.stem.seam {
    :opened_ta => opens_ta(next)
    :dropped_ta => next.particle == some(:aat)
    :tall_alef | :hamza_on_waw | :hamza_on_ya => is_pronoun
    :alef_before_ta => next.role() == :feminine
    :alef_to_waw | :alef_to_ya => not spelling.ends_with(['ا', 'أ'])
    :hamza_on_alef => is_pronoun or next.particle is some(:iin | :present_iin)
    :dropped_alef | :dropped_ya => next.role() == :verb_ending
    :madda_for_alef => true
    :madda_for_hamza => next.particle is some(:aan | :present_aan)
    :madda_for_ta => next.particle == some(:aat)
    else => {
      is_reseated = spelling.ends_with(['ا', 'ؤ']) or spelling.ends_with(['ا', 'ئ'])
      not spelling.ends_with(['ة']) and not (is_pronoun and is_reseated)
    }
  }
}

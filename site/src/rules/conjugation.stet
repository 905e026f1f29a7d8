// Says how a verb that an entry lists among its verbs can be conjugated.
import ./letters { even }
import ./reading { Reading, shortest_stem }

pub fn is_valid_conjugation(reading: Reading) -> Bool {
  reading.stem.letters.size >= shortest_stem and suits_a_verb(reading) and verb_ending_fits(reading)
}

pub fn has_verb_piece(reading: Reading) -> Bool {
  reading.prefixes.any(piece => piece.role().marks_a_verb())
    or reading.suffixes.any(piece => piece.role().marks_a_verb())
}

// A verb that's listed with ي is a present, which has its first letter peeled off. Any other verb
// is a past.
pub fn suits_a_verb(reading: Reading) -> Bool {
  if has_noun_piece(reading) { return false }
  if reading.has(:person) { return not (reading.has(:future) and reading.has(:purpose)) }

  not reading.has(:future) and not reading.has(:purpose) and not is_present(reading.stem.spelling)
}

pub fn is_present(verb: [Char]) -> Bool { verb.first() is some(letter) and even(letter) == 'ي' }

fn has_noun_piece(reading: Reading) -> Bool {
  reading.stem.seam is :opened_ta | :dropped_ta | :madda_for_ta or reading.pieces().any(piece => {
    piece.role() is :preposition | :article | :feminine | :ending | :english_ending
      or piece.particle == some(:my)
  })
}

fn verb_ending_fits(reading: Reading) -> Bool {
  ending = reading.piece_for(:verb_ending) else return true
  is_respelled = reading.has(:pronoun) and ending.particle is some(:verb_uu | :past_tum)
  if is_respelled != (ending.seam is :bare_waw | :added_waw) { return false }

  person = reading.particle_for(:person)
  match ending.particle {
    some(:verb_uu) => person is none | some(:he | :she)
    some(:present_uun | :present_aan) => person is some(:he | :she)
    some(:present_iin) => person == some(:she)
    else => person is none
  }
}

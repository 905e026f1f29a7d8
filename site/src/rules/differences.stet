// Says how each piece of a reading differs from what was typed, so that nothing changes silently.
import ./letters { bare, is_layout_mark, standard, tatweel, typed }
import ./particles { Seam }
import ./reading { Piece, Reading }

pub type Reason = vowel_marks | stretched | invisible_marks | look_alike | seam(Seam)

pub fn Reason.sentence(self) -> Str {
  match self {
    :vowel_marks => "Vowel marks are ignored."
    :stretched => "The stretching line is ignored."
    :invisible_marks => "Invisible direction and joining marks are ignored."
    :look_alike => "A look-alike letter is read as the usual Arabic one."
    :seam(seam) => seam.reason
  }
}

pub fn reasons(piece: Piece) -> List<Reason> {
  // A piece that's given no reason is spelled exactly as it was typed.
  claim if result.is_empty() { typed(piece.letters) == piece.spelling }

  var found = List<Reason>()
  for at, letter in piece.letters {
    invariant if found.is_empty() { typed(piece.letters[..at]) == bare(piece.letters[..at]) }

    for mark in letter.marks { found.push_unique(reason_for_mark(mark)) }
    if standard(letter.base) != letter.base { found.push_unique(:look_alike) }
  }

  if piece.seam != :unchanged { found.push(:seam(piece.seam)) }
  found
}

fn reason_for_mark(mark: Char) -> Reason {
  if mark == tatweel { return :stretched }
  if is_layout_mark(mark) { :invisible_marks } else { :vowel_marks }
}

// The pieces whose differences the page has to show.
pub fn respelled(reading: Reading) -> List<Piece> {
  claim every piece in reading.pieces() {
    result.has(piece) or typed(piece.letters) == piece.spelling
  }

  reading.pieces().filter(piece => not reasons(piece).is_empty())
}

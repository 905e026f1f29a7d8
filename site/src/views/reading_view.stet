// Draws a reading as a row of tiles, with every difference from the typed word underneath.
import ../rules/differences { reasons, respelled }
import ../rules/letters { typed_text }
import ../rules/reading { Piece, Reading }
import ./text { Phrase }

// `meaning` goes under the stem.
pub view ReadingView(reading: Reading, meaning: Str) {
  <span class="reading">
    <span class="tiles" dir="rtl">
      <Particles pieces={reading.prefixes}/>
      // An English ending is on the right of its stem, even with Arabic pieces around the two.
      <span class="tiles" dir="ltr">
        <Tile piece={reading.stem} meaning={meaning}/>
        <Particles pieces={reading.suffixes.filter(piece => piece.role() == :english_ending)}/>
      </span>
      <Particles pieces={reading.suffixes.filter(piece => piece.role() != :english_ending)}/>
    </span>
    for i, piece in respelled(reading) key i { <Difference piece={piece}/> }
  </span>
}

view Particles(pieces: [Piece]) {
  for i, piece in pieces key i {
    if piece.particle is some(particle) { <Tile piece={piece} meaning={particle.meaning}/> }
  }
}

view Tile(piece: Piece, meaning: Str) {
  <span class="tile" class.stem={piece.particle is none}>
    <span class="piece"><Phrase text={piece.text()}/></span>
    <span class="meaning" dir="ltr">{meaning}</span>
  </span>
}

view Difference(piece: Piece) {
  <span class="difference">
    <span class="change">
      if piece.letters.is_empty() {
        <i>"unwritten"</i>
      } else {
        <span class="typed"><Phrase text={typed_text(piece.letters)}/></span>
      }
      " → "
      <span class="read"><Phrase text={piece.text()}/></span>
    </span>
    " "
    {reasons(piece).map(reason => "{reason.sentence()}").join(" ")}
  </span>
}

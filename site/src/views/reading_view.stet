// Draws a reading as a row of tiles, with every difference from the typed word underneath.
import ../rules/differences { reasons, respelled }
import ../rules/letters { typed_text }
import ../rules/reading { Piece, Reading }
import ./text { Phrase }

// `meaning` goes under the stem.
pub view ReadingView(reading: Reading, meaning: Str) {
  <span class="reading">
    <span class="tiles" dir="rtl">
      for i, piece in reading.pieces() key i {
        <span class="tile" class.stem={piece.particle is none}>
          <span class="piece"><Phrase text={piece.text()}/></span>
          <span class="meaning" dir="ltr">{piece.particle?.meaning else meaning}</span>
        </span>
      }
    </span>
    for i, piece in respelled(reading) key i { <Difference piece={piece}/> }
  </span>
}

view Difference(piece: Piece) {
  <span class="difference">
    <span class="change">
      if piece.letters.is_empty() {
        <i>"unwritten"</i>
      } else {
        <span class="typed"><Phrase text={typed_text(piece.letters)}/></span>
      }
      " → "
      <span class="read"><Phrase text={piece.text()}/></span>
    </span>
    " "
    {reasons(piece).map(reason => "{reason.sentence()}").join(" ")}
  </span>
}

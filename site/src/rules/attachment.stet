// Says which particles can be attached to a word that isn't conjugated. That's a noun or an
// adjective, or a verb whose stem is just as it's listed, such as the form يتعذر in سيتعذر.
import ./letters { tatweel }
import ./reading { Piece, Reading, shortest_stem }

pub fn is_valid_attachment(reading: Reading) -> Bool {
  reading.peeled_count() > 0
    and reading.stem.letters.size >= shortest_stem
    and not (reading.has(:article) and reading.has(:pronoun))
    and article_fits(reading)
    and will_and_me_fit(reading)
    and ending_fits(reading)
    and feminine_fits(reading)
}

// The article is shortened after ل, and nowhere else.
fn article_fits(reading: Reading) -> Bool {
  article = reading.piece_for(:article) else return true
  if reading.particle_for(:preposition) != some(:li) { return article.seam == :unchanged }

  match article.seam {
    :short_article => true
    :silent_article => reading.stem.spelling.starts_with(['ل'])
    // A template such as "لـ%s" puts a whole word after the ل.
    else => reading.prefixes.any(piece => piece.letters.any(letter => letter.marks.has(tatweel)))
  }
}

// "Will" and "me" come off any kind of name, but only where the word could be a verb, so nothing
// that belongs to a noun goes with them.
fn will_and_me_fit(reading: Reading) -> Bool {
  is_future = reading.has(:future)
  if not is_future and reading.particle_for(:pronoun) != some(:me) { return true }

  (not is_future or stem_looks_present(reading))
    and not reading.has(:preposition)
    and not reading.has(:article)
    and not reading.has(:feminine)
    and reading.particle_for(:ending) is not some(:aat | :an)
    and reading.particle_for(:pronoun) != some(:my)
    and reading.stem.seam != :opened_ta
}

// The stem itself starts with a letter that could say who does it, since none is peeled off here.
fn stem_looks_present(reading: Reading) -> Bool {
  stem = reading.stem.spelling
  stem.size >= 3 and stem[0] is 'ي' | 'ت' | 'ن' | 'أ' | 'ا' and not reading.has(:feminine)
}

fn ending_fits(reading: Reading) -> Bool {
  ending = reading.piece_for(:ending) else return true

  // After a preposition, a noun takes ين in place of these.
  if reading.has(:preposition) and ending.particle is some(:uun | :aan | :an) { return false }

  match ending.particle {
    some(:aat) => true
    some(:an) => not reading.has(:article) and not reading.has(:pronoun)
    _ if ending.seam == :dropped_nun => not reading.has(:article)
    // Only a word's last letter goes without its dots.
    _ if ending.seam == :dotless_iin => not reading.has(:article) and not reading.has(:pronoun)
    // A noun drops its ن before a pronoun, but a verb keeps it.
    else => not reading.has(:pronoun) or stem_looks_present(reading)
  }
}

// The ة is a ت before a dual ending or a pronoun, and nothing else can follow it.
fn feminine_fits(reading: Reading) -> Bool {
  feminine = reading.piece_for(:feminine) else return true
  next = reading.suffixes.get(1) else return feminine.seam != :opened_ta
  feminine.seam == :opened_ta and opens_ta(next) and next.seam != :short_dual
}

pub fn opens_ta(next: Piece) -> Bool {
  next.role() == :pronoun or next.particle is some(:aan | :iin)
}

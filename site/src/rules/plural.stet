// Takes the English plural off a word in Latin letters.
import unicode
import ./letters { bare, even, is_arabic }
import ./reading { Reading, shortest_stem }

// The ways to peel s, es or ies off a reading's stem. Only small letters are taken for one.
pub fn english_plurals(reading: Reading) -> List<Reading> {
  var found = List<Reading>()
  if reading.peel_end(:s, :unchanged) is some(cut) { found.push(cut) }
  if reading.peel_end(:es, :unchanged) is some(cut) and takes_es(cut.stem.spelling) {
    found.push(cut)
  }

  if reading.peel_end(:ies, :unchanged)?.mend_stem(:dropped_y) is some(cut) { found.push(cut) }
  found.filter(cut => is_latin_word(bare(cut.stem.letters)))
}

fn takes_es(singular: [Char]) -> Bool {
  singular.map(even) is [.., 's' | 'x' | 'z'] | [.., 'c' | 's', 'h']
}

// A name's word may have particles of its own, as in اتصال بالـserver, so only what follows them
// counts. It may have digits, as MP3 does.
fn is_latin_word(stem: [Char]) -> Bool {
  word = stem[(stem.find_last_where(is_arabic) else -1) + 1..]
  word.size >= shortest_stem
    and word.any(is_latin)
    and word.all(c => is_latin(c) or unicode.is_digit(c))
}

fn is_latin(c: Char) -> Bool { unicode.script(c) == :latin }

// Takes the English plural off a word in Latin letters.
import unicode
import ./letters { bare, even, is_arabic }
import ./particles { Particle }
import ./reading { Reading, shortest_stem }

// The piece after the stem was typed as a plural ending, in small letters, that suits the stem.
spec fn is_regular_plural(reading: Reading) -> Bool {
  opaque

  (written, singular) = (bare(reading.stem.letters), reading.stem.spelling)
  small = singular.map(even)
  reading.suffixes.first() is some(ending) and match bare(ending.letters) {
    ['s'] => singular == written
    ['e', 's'] => singular == written
      and (small.last() is some('s' | 'x' | 'z')
        or small.ends_with(['c', 'h'])
        or small.ends_with(['s', 'h']))
    ['i', 'e', 's'] => singular == written + ['y']
    else => false
  }
}

// After any Arabic, there are only Latin letters and digits. There are two or more of those, and
// they aren't just a number.
spec fn ends_in_latin_word(stem: [Char]) -> Bool {
  opaque

  any start in 0..stem.size - 1 {
    (start == 0 or is_arabic(stem[start - 1]))
      and (every c in stem[start..] { unicode.script(c) == :latin or unicode.is_digit(c) })
      and (any c in stem[start..] { unicode.script(c) == :latin })
  }
}

pub spec fn has_no_english_ending(reading: Reading) -> Bool {
  every piece in reading.suffixes { piece.role() != :english_ending }
}

// An English ending comes off only a word in Latin letters. It's next to the stem, so there's never
// a second.
pub spec fn keeps_english_ending_in_place(reading: Reading) -> Bool {
  every i in 0..reading.suffixes.size {
    if reading.suffixes[i].role() == :english_ending {
      i == 0 and is_regular_plural(reading) and ends_in_latin_word(bare(reading.stem.letters))
    }
  }
}

// The cut is the reading with a plural taken off its stem, and nothing else changed.
spec fn is_plural_cut_of(cut: Reading, reading: Reading) -> Bool {
  cut.word == reading.word
    and cut.peeled_count() > 0
    and cut.stem.letters.size >= 2
    and cut.has(:article) == reading.has(:article)
    and cut.has(:pronoun) == reading.has(:pronoun)
    and if has_no_english_ending(reading) { keeps_english_ending_in_place(cut) }
}

// The ways to peel s, es or ies off a reading's stem. Only small letters are taken for one.
pub fn english_plurals(reading: Reading) -> List<Reading> {
  claim every cut in result { is_plural_cut_of(cut, reading) }

  [Particle.s, :es, :ies].filter_map(ending => peel_plural(reading, ending))
}

fn peel_plural(reading: Reading, ending: Particle) -> Reading? {
  claim if result is some(cut) { is_plural_cut_of(cut, reading) }

  cut = try peel_regular(reading, ending)
  if is_latin_word(bare(cut.stem.letters)) { cut } else { none }
}

fn peel_regular(reading: Reading, ending: Particle) -> Reading? {
  claim if result is some(cut) { is_regular_plural(cut) }
  claim if result is some(cut) {
    cut.word == reading.word
      and cut.prefixes == reading.prefixes
      and cut.suffixes.size > 0
      and cut.suffixes[0].role() == :english_ending
      and cut.suffixes == [cut.suffixes[0]] + reading.suffixes
  }

  cut = try reading.peel_end(ending, :unchanged)
  prove if ending is :s | :es | :ies { ending.role == :english_ending }
  match ending {
    :s => cut
    :es if takes_es(cut.stem.spelling) => cut
    :ies => cut.mend_stem(:dropped_y)
    else => none
  }
}

fn takes_es(singular: [Char]) -> Bool {
  singular.map(even) is [.., 's' | 'x' | 'z'] | [.., 'c' | 's', 'h']
}

// A name's word may have particles of its own, as in اتصال بالـserver, so only what follows them
// counts. It may have digits, as MP3 does.
fn is_latin_word(stem: [Char]) -> Bool {
  claim if result { stem.size >= 2 and ends_in_latin_word(stem) }

  word = stem[(stem.find_last_where(is_arabic) else -1) + 1..]
  word.size >= shortest_stem
    and word.any(is_latin)
    and word.all(c => is_latin(c) or unicode.is_digit(c))
}

fn is_latin(c: Char) -> Bool { unicode.script(c) == :latin }

import ./grammar { PartOfSpeech, readings }
import ./letters { letters_of, typed_text }

// Describes the differences in the noun's reading that peels the most off.
fn differences_in(word: Str) -> List<(Text, Text, List<Reason>)> {
  all = readings(letters_of(word)).filter(reading => PartOfSpeech.noun.takes(reading))
  reading = all.max_by(reading => reading.peeled_count()) else panic("there's always a reading")
  respelled(reading).map(piece => (typed_text(piece.letters), piece.text(), reasons(piece)))
}

test "a word that's written plainly has no differences" {
  expect differences_in("والملف").is_empty()
}

test "each changed piece is listed once, with each of its reasons" {
  expect differences_in("للملف") == [("ل", "ال", [:seam(:short_article)])]
  expect differences_in("المِلَفّ") == [("مِلَفّ", "ملف", [:vowel_marks])]
  expect differences_in("الـAPI\u{200f}")
    == [("الـ", "ال", [:stretched]), ("API\u{200f}", "API", [:invisible_marks])]

  expect differences_in("ذا\u{6a9}رة") == [("ذا\u{6a9}رة", "ذاكرة", [:look_alike])]
}

import ./letters { letters_of, typed_text }

fn whole(word: Str) -> Reading { Reading.whole(letters_of(word)) }

fn texts(reading: Reading?) -> List<Text> { reading?.pieces().map(piece => piece.text()) else [] }

test "a particle comes off only if it's there" {
  expect texts(whole("وملف").peel_start(:wa, :unchanged)) == ["و", "ملف"]
  expect texts(whole("ملفهم").peel_end(:their, :unchanged)) == ["ملف", "هم"]
  expect whole("ملف").peel_start(:wa, :unchanged) is none
  expect whole("ه").peel_end(:their, :unchanged) is none
}

test "a piece is spelled as it stands alone, and remembers how it was typed" {
  reading = whole("نُسخَتِ").mend_stem(:opened_ta) else panic("it ends in ت")
  expect reading.stem.text() == "نسخة"
  expect typed_text(reading.stem.letters) == "نُسخَتِ"
  expect whole("ملف").mend_stem(:opened_ta) is none
  expect texts(whole("لملف").peel_start(:al, :short_article)) == ["ال", "ملف"]
}

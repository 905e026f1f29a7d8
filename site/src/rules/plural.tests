import ./passage { Passage }

// The readings of a text's words that have an English ending.
fn plurals_of(text: Str) -> List<Text> {
  Passage.of(text).words
    .flat_map(word => word.readings)
    .filter(reading => reading.suffixes.any(piece => piece.role() == :english_ending))
    .map(reading => reading.pieces().map(piece => piece.text()).join("+"))
}

test "s comes off any word, es off some, and ies leaves a y" {
  (word, cuts) = each(
    ("servers", "server+s"),
    ("keyes", "keye+s"),
    ("paths", "path+s"),
    ("bathes", "bathe+s"),
    ("buses", "buse+s bus+es"),
    ("indexes", "indexe+s index+es"),
    ("waltzes", "waltze+s waltz+es"),
    ("caches", "cache+s cach+es"),
    ("hashes", "hashe+s hash+es"),
    ("queries", "querie+s query+ies"),
    ("serverss", "servers+s"),
  )

  expect plurals_of(word).join(" ") == cuts
}

test "the ending has to be in small letters, and the rest of the word needn't be" {
  (word, cuts) = each(
    ("APIs", "API+s"),
    ("PATCHes", "PATCHe+s PATCH+es"),
    ("QUERies", "QUERie+s QUERy+ies"),
    ("BOXEs", "BOXE+s"),
    ("QUERIes", "QUERIe+s"),
    ("HTTPS", ""),
    ("boxeS", ""),
  )

  expect plurals_of(word).join(" ") == cuts
}

test "only a word in Latin letters takes the ending" {
  expect plurals_of("cafés") == ["café+s"] and plurals_of("cafe\u{301}s") == ["cafe+s"]
  expect plurals_of("MP3s") == ["MP3+s"]
  expect plurals_of("80ies") == ["80ie+s"]

  // Each of these is two words.
  expect plurals_of("ملفies") == ["ie+s"] and plurals_of("serversة") == ["server+s"]
  expect plurals_of(each("ملفs", "الملفs", "файлs", "файлxys", "文件s", "30s")) == []
}

test "the ending never leaves a single letter" {
  expect plurals_of(each("s", "is", "Cs", "الـCs")) == []
  expect plurals_of("ties") == ["tie+s"] and plurals_of("xes") == ["xe+s"]
}

test "a plural can have particles, but no second ending" {
  expect plurals_of("بالـservers") == ["بالserver+s", "ب+الserver+s", "ب+ال+server+s"]
  expect plurals_of("serversهم") == ["server+s+هم"]
  expect plurals_of(each("serversات", "serverاتs", "serverهمs")) == []
}

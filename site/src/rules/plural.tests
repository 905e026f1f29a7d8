import ./entry { Entry }
import ./helpers { is_found, look_up, products, reached, starter_index }
import ./index { Index }
import ./passage { Passage }
import ./ranking { Filter, rank }
import ./search { search }
import ./sheet { starter }

// The readings of a text's words that have an English ending.
fn plurals_of(text: Str) -> List<Text> {
  Passage.of(text).words
    .flat_map(word => word.readings)
    .filter(reading => reading.suffixes.any(piece => piece.role() == :english_ending))
    .map(reading => reading.pieces().map(piece => piece.text()).join("+"))
}

test "s comes off any word, es off some, and ies leaves a y" {
  (word, cuts) = each(
    ("servers", "server+s"),
    ("keyes", "keye+s"),
    ("paths", "path+s"),
    ("bathes", "bathe+s"),
    ("buses", "buse+s bus+es"),
    ("indexes", "indexe+s index+es"),
    ("waltzes", "waltze+s waltz+es"),
    ("caches", "cache+s cach+es"),
    ("hashes", "hashe+s hash+es"),
    ("queries", "querie+s query+ies"),
    ("serverss", "servers+s"),
  )

  expect plurals_of(word).join(" ") == cuts
}

test "the ending has to be in small letters, and the rest of the word needn't be" {
  (word, cuts) = each(
    ("APIs", "API+s"),
    ("PATCHes", "PATCHe+s PATCH+es"),
    ("QUERies", "QUERie+s QUERy+ies"),
    ("BOXEs", "BOXE+s"),
    ("QUERIes", "QUERIe+s"),
    ("HTTPS", ""),
    ("boxeS", ""),
  )

  expect plurals_of(word).join(" ") == cuts
}

test "only a word in Latin letters takes the ending" {
  expect plurals_of("cafés") == ["café+s"] and plurals_of("cafe\u{301}s") == ["cafe+s"]
  expect plurals_of("MP3s") == ["MP3+s"]
  expect plurals_of("80ies") == ["80ie+s"]

  // Each of these is two words.
  expect plurals_of("ملفies") == ["ie+s"] and plurals_of("serversة") == ["server+s"]
  expect plurals_of(each("ملفs", "الملفs", "файлs", "файлxys", "文件s", "30s")) == []
}

test "the ending never leaves a single letter" {
  expect plurals_of(each("s", "is", "Cs", "الـCs")) == []
  expect plurals_of("ties") == ["tie+s"] and plurals_of("xes") == ["xe+s"]
}

test "a plural can have particles, but no second ending" {
  expect plurals_of("بالـservers") == ["بالserver+s", "ب+الserver+s", "ب+ال+server+s"]
  expect plurals_of("serversهم") == ["server+s+هم"]
  expect plurals_of(each("serversات", "serverاتs", "serverهمs")) == []
}

test "an English plural is peeled, and never exact" {
  (word, english) = each(
    ("servers", "server"),
    ("Servers", "server"),
    ("keys", "key"),
    ("caches", "cache"),
    ("APIs", "API"),
    ("indexes", "index"),
    ("branches", "branch"),
    ("addresses", "address"),
    ("processes", "process, operation"),
    ("directories", "folder, directory"),
    ("بالـservers", "server"),
  )

  expect reached(look_up(word), :exact) == [] and reached(look_up(word), :peeled) == [english]
}

test "a name that ends in s is still exact" {
  word = each("address", "access")
  expect reached(look_up(word), :exact) == [word] and reached(look_up(word), :peeled) == []
}

test "a wrong, doubled, capital or irregular plural finds nothing" {
  expect look_up(each("keyes", "portes", "serveries", "serverss", "SERVERS", "indices")).matches
    .is_empty()
}

test "an irregular plural is exact once it's listed" {
  entries = starter.map(entry => {
    if entry.english == "index" {
      Entry { ..entry, forms: entry.forms + ["indices"] }
    } else {
      entry
    }
  })

  expect reached(search(Index.of(entries), Passage.of("indices"), 0), :exact) == ["index"]
}

test "an English plural leads to any kind of name but a verb or an adjective" {
  plain = Entry { term: "مستودع", english: "it", subject: "Code" }
  (entry, is_expected) = each(
    (Entry { ..plain, term: "repo" }, true),
    (Entry { ..plain, forms: ["repo"] }, true),
    (Entry { ..plain, english: "it, repo" }, true),
    (Entry { ..plain, avoid: ["repo"] }, true),
    (Entry { ..plain, verbs: ["repo"] }, false),
    (Entry { ..plain, adjectives: ["repo"] }, false),
  )

  expect is_found(Index.of([entry]), "repo")
  expect is_found(Index.of([entry]), "repos") == is_expected
}

// This writes out a word's plurals, by the rules in README.md. It shares no code with the peeling.
fn plurals(word: Str) -> List<Text> {
  small = word.lower_ascii()
  var written: List<Text> = ["{word}s"]
  if "s x z ch sh".words().any(end => small.ends_with(end)) { written.push("{word}es") }
  if small.ends_with("y") { written.push("{word.first_bytes(word.size - 1)}ies") }
  written
}

test "every English name in the starter is found with a plural on any of its words" {
  before = each("", "وبالـ")
  for name in starter_index.names {
    if name.kind != :english { continue }
    words = name.text.replace("-", " ").split_text(" ").map(word => "{word}")
    for at, word in words {
      for plural in plurals(word) {
        text = "{before}{(words[..at].list() + [plural] + words[at + 1..]).join(" ")}"
        tier =
          rank(look_up(text).matches, Filter {}).first_where(it => it.position == name.entry)?.tier
        expect (text, tier) == (text, some(:peeled))
      }
    }
  }
}

test "a name is found from its plurals, and from no other ending" {
  name = each("port", "cache", "path", "bus", "index", "quiz", "branch", "hash", "key", "query")
  index = Index.of([Entry { term: "اسم", english: name, subject: "Words" }])
  start = each(name, name.upper_ascii())
  endings: List<Text> = ["", "s", "es", "ies", "S", "ES", "Es", "IES", "Ies", "e", "i"]
  stems: List<Text> = [start, start.first_bytes(start.size - 1)]
  for word in products([stems, endings, ["", "s", "es"]]) {
    // Only the ending's case counts, so the word is compared with a plural of its own letters.
    singular = word.first_bytes(name.size)
    is_plural = plurals(start).has(word)
      or (singular.equals_no_case_ascii(name) and plurals(singular).has(word))
    expect (word, is_found(index, word)) == (word, is_plural or word.equals_no_case_ascii(name))
  }
}

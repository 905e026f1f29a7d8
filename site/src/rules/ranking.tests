import ./entry { Entry }
import ./helpers { look_up }
import ./index { Index }
import ./passage { Passage }
import ./search { search }
import ./sheet { starter }

// These are in the worst order, so that keeping it would be noticed.
const entries: List<Entry> = [
  Entry { term: "مكتبة", english: "library", subject: "Code", roots: ["كتب"] },
  Entry { term: "سرعة كتابة", english: "write speed", subject: "Files", roots: ["سرع", "كتب"] },
  Entry { term: "كتاب", english: "book", subject: "Help", roots: ["كتب"] },
  Entry { term: "كتابة", english: "writing", subject: "Files", roots: ["كتب"] },
  Entry { term: "خادم", english: "server", subject: "Network", roots: ["خدم"] },
]

fn matches_for(word: Str, among: [Entry] = entries) -> List<Match> {
  search(Index.of(among), Passage.of(word), 0).matches
}

fn names(ranked: [Match]) -> List<Text> {
  ranked.map(found => "{found.entry.english} {found.tier.name}")
}

test "exact is above peeled, and peeled is above the relatives" {
  expect names(rank(matches_for("كتابه"), Filter {}))
    == ["writing exact", "book peeled", "write speed partial", "library relative"]
}

test "among exact matches, the one that's spelled as typed comes first" {
  among = [
    Entry { term: "آمن", english: "secure", subject: "Security" },
    Entry { term: "أمن", english: "security", subject: "Security" },
  ]

  expect names(rank(matches_for("أمن", among: among), Filter {}))
    == ["security exact", "secure exact"]
  expect names(rank(matches_for("آمن", among: among), Filter {}))
    == ["secure exact", "security exact"]
}

test "a verb is below a term that fits as well, even if it's spelled more as typed" {
  among = [
    Entry { term: "تأمين", english: "securing", subject: "Security", verbs: ["أمّن"] },
    Entry { term: "آمن", english: "secure", subject: "Security" },
  ]

  (word, tier) = each(("أمن", "exact"), ("وأمنها", "peeled"))
  expect names(rank(matches_for(word, among: among), Filter {}))
    == ["secure {tier}", "securing {tier}"]
}

test "under one reading, an entry is ranked by that reading alone" {
  matches = matches_for("كتابه")
  [whole, peeled] = reading_choices(matches, Filter {}) else panic("two readings find something")
  expect names(rank(matches, Filter { reading: whole.value }))
    == ["writing exact", "write speed partial", "library relative", "book relative"]
  expect names(rank(matches, Filter { reading: peeled.value }))
    == ["book peeled", "library relative", "write speed relative", "writing relative"]
}

test "facets narrow together, and each counts what the others let through" {
  matches = matches_for("كتابه")
  filter = Filter { subject: "Files", root: "سرع" }
  expect names(rank(matches, filter)) == ["write speed partial"]
  expect subject_choices(matches, filter).map(it => (it.value, it.count))
    == [("Files", 1), ("Help", 0), ("Code", 0)]
  expect root_choices(matches, filter).map(it => (it.value, it.count)) == [("كتب", 2), ("سرع", 1)]
}

test "a facet's count is the number of results that choosing it leaves" (term: u8, subject: u8) {
  matches = look_up("و{starter[Int(term) % starter.size].term}ه").matches
  chosen = Filter { subject: subject_choices(matches, Filter {}).get(subject % 4)?.value }
  for choice in reading_choices(matches, chosen) {
    expect choice.count == rank(matches, Filter { ..chosen, reading: choice.value }).size
  }

  for choice in root_choices(matches, chosen) {
    expect choice.count == rank(matches, Filter { ..chosen, root: choice.value }).size
  }

  for choice in subject_choices(matches, chosen) {
    expect choice.count == rank(matches, Filter { subject: choice.value }).size
  }
}

import ./matches { Tier }
import ./sheet { starter }

const starter_index = Index.of(starter)

fn look_up(text: Str, at: Int = 0) -> Search { search(starter_index, Passage.of(text), at) }

// The English names of the entries that are reached in this tier, and in none that's closer.
fn Search.reached(self, tier: Tier) -> List<Text> {
  var names = List<Text>()
  for found in @matches {
    is_closest = not @matches.any(it => it.entry == found.entry and Int(it.tier) < Int(tier))
    if found.tier == tier and is_closest { names.push_unique(found.entry.english) }
  }

  names.sorted()
}

test "a word as it stands is exact, whatever its marks and letter variants" {
  (word, english) = each(
    ("خادم", "server"),
    ("خَادِم", "server"),
    ("خوادم", "server"),
    ("سيرفر", "server"),
    ("Server", "server"),
    ("directory", "folder, directory"),
    ("اعداد", "setting"),
    ("مسئول", "administrator"),
    ("شبكه", "network"),
  )

  expect look_up(word).reached(:exact) == [english]
}

test "a word with particles is peeled, and never exact" {
  found = look_up(each("وللمستخدمين", "مستخدموها", "باليوزر", "الـuser"))
  expect found.reached(:exact).is_empty()
  expect found.reached(:peeled) == ["user"]
  expect found.reached(:relative).has("server")
}

test "one word can reach every tier" {
  found = look_up("نسخه")
  expect found.reached(:exact) == ["copy"]
  expect found.reached(:peeled) == ["copying"]
  expect found.reached(:partial) == ["backup"]
  expect look_up("خادم").reached(:relative) == ["service", "usage", "user", "username"]
}

test "any word of a longer term searches for all of it" {
  passage = Passage.of("حدّث نظام التشغيل الآن")
  found = search(starter_index, passage, each(1, 2))
  expect passage.text_at(found.span) == "نظام التشغيل"
  expect found.reached(:exact).is_empty()
  expect found.reached(:peeled) == ["operating system"]
  expect found.reached(:partial).size == 1
  expect look_up("نظام تشغيل").reached(:exact) == ["operating system"]
}

test "a longer term lends only the root of the searched word" {
  expect look_up("اسم المستخدم", at: 0).kinships.map(it => it.root) == ["سمو"]
  expect look_up("file").kinships.map(it => it.root) == ["لفف"]
}

test "a word that isn't in the glossary finds its relatives by its pattern" {
  (word, root, pattern) =
    each(("والمحذوفات", "حذف", "مفعول"), ("سيحفظها", "حفظ", "يفعل"), ("متصل", "وصل", "مفتعل"))

  found = look_up(word)
  expect found.kinships.map(it => (it.root, it.guessed_from)) == [(root, some(pattern))]
  expect found.matches.all(it => it.tier == :relative)
}

test "a small or unknown word finds nothing" {
  expect look_up(each("في", "على", "هذه", "لم", "برتقال", "banana", "404")).matches.is_empty()
}

test "each root finds its whole family" {
  for root, family in starter_index.families {
    found = look_up(root).matches.map(it => it.position)
    expect (root, family.filter(position => not found.has(position))) == (root, [])
  }
}

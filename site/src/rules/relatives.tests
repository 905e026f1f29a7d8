import ./entry { Draft, Entry }
import ./helpers { look_up, reached, starter_index }
import ./passage { Passage }
import ./roots { unspaced }
import ./search { search }
import ./sheet { starter }

const nouns_index = Index.of(starter.map(entry => Entry { ..entry, verbs: [], adjectives: [] }))

test "a longer term lends only the root of the searched word" {
  expect look_up("اسم المستخدم", at: 0).kinships.map(it => it.root) == ["سمو"]
  expect look_up("file").kinships.map(it => it.root) == ["لفف"]
}

test "a word that isn't in the glossary finds its relatives by its pattern" {
  (word, root, pattern) =
    each(("والمحذوفات", "حذف", "مفعول"), ("سيحفظها", "حفظ", "يفعل"), ("متصل", "وصل", "مفتعل"))

  found = search(nouns_index, Passage.of(word), 0)
  expect found.kinships.map(it => (it.root, it.guessed_from)) == [(root, some(pattern))]
  expect found.matches.all(it => it.tier == :relative)
}

test "a root that fits as it is rules out one that only fits with a changed letter" {
  entries = [
    Entry { term: "قول", english: "saying", subject: "Words", roots: ["قول"] },
    Entry { term: "قيلولة", english: "nap", subject: "Words", roots: ["قيل"] },
  ]

  expect search(Index.of(entries), Passage.of("مقيل"), 0).kinships.map(it => it.root) == ["قيل"]
  expect search(Index.of(entries), Passage.of("مقال"), 0).kinships.size == 2
}

test "each root finds its whole family" {
  for root, family in starter_index.families {
    found = look_up(root).matches.map(it => it.position)
    expect (root, family.filter(position => not found.has(position))) == (root, [])
  }
}

test "the editor and the search take the same spellings for a root" {
  (before, after) = (each("", " ", "\u{200f}"), each("", "\n", "\u{200f}", "ـ"))
  gap = each(" ", "-", " - ", "\u{a0}", "\u{64e} ", "ـ ")
  typed = "{before}و{gap}ج{gap}ه{after}"
  expect Draft { term: "وجهة", english: "destination", roots: typed }.entry().roots == ["وجه"]
  expect reached(look_up(unspaced(typed)), :relative) == ["API", "interface"]
}

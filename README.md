# Arabic Glossary Search

Paste a word from an Arabic error message, and find the agreed technical term behind it. The page
peels off what Arabic attaches to a word, so وبملفاتهم is read as و + ب + ملف + ات + هم and finds
"file". It runs in the browser, with no server. It's written in Stet, whose pages are experimental,
and it has only been tried in Chromium.

    stet run --watch    # serves it at http://127.0.0.1:8080, and needs Node 22.15 or later
    stet test           # some of the tests need Chromium
    stet prove
    stet release        # writes the site to site/dist, to be served at the top of a host

## Using it

- **Search** for a word, a term, a root, an English name or a whole message. A message has its terms
  highlighted and listed, and any word of it can be picked. Only its first 200 words are read.
- **Narrow** the results by pressing a reading, a subject or a root. Press it again to let go.
- **Edit** an entry from its card or from the Glossary tab. An entry can list other forms, such as a
  broken plural, and words to avoid, so that سيرفر points to خادم.
- **Share** the glossary as CSV. An import adds to it, asks before it replaces anything, and changes
  nothing if a row is wrong.

The glossary is kept in the browser. A search is kept in the address, unless it's very long. The 127
starter entries are a sample that no translator has reviewed, so replace them with your team's own.

## How it searches

A word may have a conjunction, a preposition or the future س, and the article before its stem, and
an ending and a pronoun after it. That holds for a Latin stem too, as in بالـAPI. Vowel marks, the
stretching line, direction marks and Latin case are ignored. These letters count as one: ا أ إ آ,
then ء ؤ ئ, then ي ى, then ه ة.

| Results come in this order | The entry has |
|-|-|
| Exact matches | a term, form, English name or avoided word that's what was typed, once it's evened out |
| After peeling | one of those, once particles are off |
| Sharing a word | a longer or shorter name with that word in it |
| Relatives by root | the same root |

If the picked word is part of a term of several words, then that term is what's searched for. So for
نظام التشغيل, "operating system" is above "system", which only shares a word. If a word isn't in the
glossary, its root is guessed from its pattern, and the page says so. A guess can be wrong. Verbs
aren't conjugated, and broken plurals aren't derived, so they're found as relatives unless an entry
lists them.

## The rules that it keeps

The rules are in site/src/rules, which has no state or views. The proofs are about those functions,
for calls that return. What the views draw from them is only tested.

**The pieces of every reading join back into the searched word, apart from the differences shown.**
- Proved: a reading's pieces, as typed, are exactly the word. A piece's spelling differs from what
  was typed only by its marks, by look-alike letters and by one listed change at its end. Every
  piece that differs at all is among those listed with a reason. The whole word is always a
  reading. No peeling leaves a stem of one letter, or has both the article and a pronoun.
- Only tested: that the readings are the ones Arabic allows, that each reason is the right one, and
  where a message's words begin and end. One test rebuilds words from what the page shows. Letter
  shapes from a PDF are replaced before any of this, with a notice, and that's only tested too.

**Exact matches rank above peeled ones, and those above relatives.**
- Proved: the ranked list is in the order of the table above. It has each entry that the facets
  allow just once, in the best tier that it was found in, and has nothing else. A match on a whole
  name is exact just when nothing was peeled and each word, evened out, is the glossary's.
- Only tested: finding the matches, evening out letters, guessing roots, what each facet lets
  through and counts, and the order within a tier. One test attaches particles to every one-word
  starter term, by code of its own, and expects to find each.

**Highlights land on the right letters, even when Arabic and Latin text are mixed.**
- Proved: splitting a text into letters loses nothing, and keeps each vowel mark with its letter.
  The colored runs are those letters, once each and in order, and a letter is colored just when
  it's in a marked span.
- Only tested: which spans are marked, and, in Chromium, that mixed words are laid out in the right
  order. Where a highlight ends between ل and ا, they're drawn as two letters and not as لا.

**An edit doesn't cost another entry.**
- Proved: no two entries have both the same term and the same English name. A save is refused just
  when it would break that, and then changes nothing. Saving, deleting and importing keep every
  other entry.
- Only tested: storage, Undo, CSV and editing in two tabs. If two tabs edit one entry, the later
  save wins.

## Stet's parts

It uses the starter's look, data_table, dialog, toasts, tabs, tooltips, combobox, uploads and icons.
It leaves out MultiSelect, since forms and roots are free text, and commas let the form and the CSV
share one reader. It leaves out shortcuts, since there are no commands for a palette.

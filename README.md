# Arabic Glossary Search

Paste a word from an Arabic error message, and find the agreed technical term behind it. The page
peels off what Arabic attaches to a word, so وبملفاتهم is read as و + ب + ملف + ات + هم and finds
"file". It runs in the browser, with no server. It's written in Stet, whose pages are experimental,
and it has only been tried in Chromium.

    stet run --watch    # serves it at http://127.0.0.1:8080, and needs Node 22.15 or later
    stet test           # some of the tests need Chromium
    stet prove
    stet release        # writes the site to site/dist, to be served at the top of a host

## Limits

1. **An entry doesn't say how its words take the article.** So الاسم المستخدم ("the name used")
   gives "username", and you have to judge that from the sentence. With no root, an entry الكاش
   isn't found from كاش or للكاش, and الزامي is found from زامي. To avoid those wrong guesses, leave
   off a term's opening article and write any hamza, as the form says: enter كاش and إلزامي.
2. **A term doesn't run over a line break,** which would join the lines of a log. If one is wrapped,
   pick one of its words, and it's listed under "Sharing a word".
3. **A word that ends in + or # isn't tried without it,** since C# must never be taken for C. So
   server# and الطلب# 123 find nothing. Delete the sign, or put a space before it.
4. **Only the letters listed below count as one.** قايمة finds قائمة only as a relative, so list
   such a spelling among the entry's other forms. And إلى ("to") is an exact match for an entry آلي
   ("automatic"), so look at the letters that a result says are written differently.
5. **Nothing is derived from a root.** A verb that changes inside has to be listed in each spelling
   (أنشأ، أُنشئ), or else it's found only as a relative. So does one that would be left with a
   single letter, as يرى is in يرون.
6. **Vowel marks tell no words apart.** حدّث ("update") and حدث ("happen") are one word, so leave
   out a verb or an adjective that messages mostly use in another sense.
7. **The page knows no English but the regular plural.** A plural in capitals, such as SERVERS,
   isn't found. An irregular one, such as "indices", has to be listed among the entry's other forms.
   So does one that would be left with a single letter, as in I/Os. A word that only looks plural,
   such as "https", is taken for one, so it needs an entry of its own.
8. **An entry doesn't say whether a later word's و or ب is a particle.** The article may follow
   either in any such word, so قاعدة باليانات, which isn't Arabic, finds قاعدة بيانات. At least two
   letters have to follow that article. It isn't found after ل or ك, or after two particles, so
   an entry قابل لتنفيذ has to list قابل للتنفيذ among its other forms.
9. **An adjective doesn't follow its noun into the plural.** A plural such as ملفات مؤقتة has to be
   listed among the other forms of ملف مؤقت.
10. **Deleting an entry ends the warning about an unreadable glossary,** just as saving or importing
    does. Press "Download what was saved" first.

These bugs are known, and REVIEWS.md has their inputs.

- Some terms are taken for sentences, though their second word can't take the article. So المرسل
  إليه misses مرسل إليه, and الويب سايت misses ويب سايت (bug 3).
- English from a PDF finds nothing if it has a ligature, as in ﬁle, and café isn't found if its
  accent is a separate mark (bug 5).
- An import drops the opening quote of a hand-written cell such as '-f' or '007' (bug 8).
- A notice can cover the form's buttons. On a phone, its Undo can be just where Save is (bug 9).
- A name that starts with #, such as #include, isn't found right after و or بـ (bug 10).

## Using it

- **Search** for a word, a term, a root, an English name or a whole message. A message has its terms
  highlighted and listed, and any word of it can be picked. A word that could mean several entries
  lists each of them. Only the first 200 words are read, and no more than 10,000 bytes.
- **Narrow** the results by pressing a reading, a subject or a root. Press it again to let go.
- **Edit** an entry from its card or from the Glossary tab. An entry can list other forms, such as a
  broken plural, its verbs and adjectives, and words to avoid, so that سيرفر points to خادم. It
  can't avoid its own term, form, verb or adjective. The browser asks before it leaves a form that
  has changes. If the entry was renamed or deleted in another tab, Save and Delete change nothing,
  and the form says so. The next Save adds what's in the form as a new entry.
- **Share** the glossary as CSV. An import adds to it, asks before it replaces anything, and changes
  nothing if a row is wrong, has more cells than the first, or is the same entry as an earlier row.
  A blank cell clears its field, and a field that has no cell is kept.

A file's **headings** are term, english, subject, roots, forms, avoid, note (the definition),
example, verbs and adjectives, in any order. Only term and english are needed. Case, outer spaces
and invisible characters don't matter in them. A file is refused if it has text under a heading
that's blank, isn't one of these or repeats an earlier one. Such a column is ignored if it's empty,
or has only spaces and invisible characters. A list keeps only the items that have a letter or a
digit, so a file is also refused if a list's cell has nothing but signs, such as a dash.

The glossary is kept in the browser. A search is kept in the address, unless it's very long. The 127
starter entries are a sample that no translator has reviewed, so replace them with your team's own.
A glossary that was saved before there were verbs and adjectives opens with none, not even the
starter's.

If the saved glossary can't be read, the page warns of that and shows the starter one. "Download
what was saved" gives the saved text just as it is. Press it before you save, delete or import
anything, since that starts a new glossary, and the warning goes.

Two entries are the same if their terms match once they're evened out as below, and their English
names match apart from ASCII case. No invisible character (one that Unicode calls default ignorable)
tells them apart. A saved glossary that has such look-alikes opens with them as one entry:

- It has the first one's term, English name and subject.
- It has the roots, forms, verbs, adjectives and avoided words of all, in order, and their
  definitions and examples joined by " / ". Of two that differ only by invisible characters, the
  first is kept.
- It no longer avoids a word that's then its own term, form, verb or adjective.

## How it searches

A word may have a conjunction, a preposition or the future س, and the article before its stem, and
an ending and a pronoun after it. That holds for a Latin stem too, as in بالـAPI. Vowel marks, the
stretching line, direction marks and Latin case are ignored. These letters count as one: ا أ إ آ,
then ء ؤ ئ, then ي ى, then ه ة. A word that ends in ى has every reading that it has with ي, so
نظامى is both "my system" and "two systems of". The look-alikes ھ ک ی ٱ, in any shape, are read as
ه ك ي ا, in a text and in the glossary.

| Results come in this order | The entry has |
|-|-|
| Exact matches | a term, form, English name, avoided word, verb or adjective that's what was typed, once it's evened out |
| After peeling | one of those, once particles are off the word, or the article is off the name |
| Sharing a word | a longer or shorter name with that word in it |
| Relatives by root | the same root |

If the picked word is part of a term of several words, then that term is what's searched for. So for
نظام التشغيل, "operating system" is above "system", which only shares a word. If a word isn't in the
glossary, its root is guessed from its pattern, and the page says so. A guess can be wrong. Verbs,
adjectives and broken plurals aren't derived, so they're found as relatives unless an entry lists
them.

A message takes the longest name at each word. Among those it takes an exact one, and then the one
with the least peeled off.

- **Signs.** A + or # that ends a word is part of it, so C, C++ and C# are three words. It isn't
  after a digit, or where it only joins two words, as in Ctrl+C. A name's other signs, as in .NET
  and I/O, have to be in the text, or else the two only share a word. A name's quotes, brackets and
  closing punctuation can be left out, and other signs around the text's words are ignored.
- **A name's article.** كلمة المرور is also found as كلمة مرور, and the result says so. The ال of
  التزام isn't an article, and never comes off. The two are told apart by the word's shape and the
  entry's roots, so give the root if the page gets one wrong.
- **Terms of several words** run over any spaces, or one hyphen or underscore. They don't run over a
  line break, even in a wrapped sentence, nor over a tab or punctuation that the term lacks.
- **A و or ب inside a name.** Where a later word starts with one, the text may have the article
  right after it, so السحب والإفلات finds سحب وإفلات. One that the name lacks ends the term, so
  الاسم والمستخدم isn't "username".
- **A sentence isn't a term.** After a word with the article or a pronoun, the next needs the
  article, so الاسم مستخدم isn't "username". A word that may not take one is let off, as in الباك أب
  and التحقق من الهوية. If both words have it, as in الاسم المستخدم, they're still taken for the
  term, since an entry doesn't say whether its second word is an adjective.

### Verbs and adjectives

A **verb** is listed as for "he". One that begins with ي is a present, and any other is a past or a
command. Either may have و or ف before it, and end in any pronoun except "my".

- A past may take one ending: ت، تا، ا، نا، تم، وا.
- A present may have ت, ن or أ in place of its ي, and س or ل before that. The أ may be typed ا or إ.
  This first letter is a piece of its own, except in an exact match. After ي or ت it may take ون, ان
  or وا, and after ت also ين.
- Before a pronoun, وا is written و, and تم is written تمو. A final ى or ي may drop before an
  ending. A final ى or hamza changes as a noun's does.
- In a verb of several words the first is the verb, and the others match as a term's later words do.

An **adjective** is one word, listed in the masculine. It takes the Arabic pieces that a noun
takes, and also the feminine ة, which may be typed ه, and is ت before a dual ending or a pronoun.
Before that ending, a final ى may be an alef, so ملغى is found from ملغاة.

A verb or an adjective that's as long and as exact as another kind of name, with as many pieces
peeled off, gives way to it. The other name comes first in the results, even if more of its letters
had to be evened out, and a message lists it alone. So حدث خطأ lists "event", and not "update".

A reading with a verb's own pieces or the feminine ending is shown only if it finds something, and
no root is guessed from it.

### English plurals

A word in Latin letters may end in **s**, in **es** after s, x, z, ch or sh, or in **ies** in place
of a final y. The ending has to be in small letters, so HTTPS isn't taken for HTTP. The rest of the
word may be in either case.

- It's an ending like the others, so a word has just one: serverss and serversات aren't "server".
  Particles may still come before the word, as in بالـservers, and a pronoun after it. A name may
  have such particles itself, so اتصال بالـserver is found from its plural too.
- Any word of a term, a form, an English name or an avoided word may take it, as in "points of
  failure". A listed verb or adjective doesn't, though a verb's later words do.
- The word may have accents or digits, as in cafés and MP3s, but no letter of another script. A
  number alone takes no ending, so 30s isn't the plural of 30.

## The rules that it keeps

The proofs are about the functions in site/src/rules. They cover the answers that those give, and
don't rule out a crash or a hang. The rules below also rest on three things that are only tested:

- what the page hands to those functions, and what it draws and stores
- where a text's words begin and end, and how a list is split at its commas
- which characters are marks, and which letters count as one

Below, a *name* is an entry's term, English name, form, verb, adjective or avoided word. A *reading*
is one way to cut a word into a stem and particles.

**The pieces of every reading join back into the searched word, apart from the differences shown.**
- Proved: a reading's pieces, as typed, are exactly the word. A piece's spelling differs from what
  was typed only by its marks, by look-alike letters and by one listed change at its end. Every
  piece that differs at all is among those listed with a reason. The whole word is always a
  reading. No peeling leaves a stem of one letter, or has both the article and a pronoun.
- Only tested: that the readings are the ones Arabic allows, and that each reason is the right one.
  One test rebuilds words from what the page shows.
- Only tested: the cleaning that comes first. Letter shapes from a PDF are replaced (so far only
  Arabic ones), a loose hamza is put on its seat, and Quranic signs and rare invisible controls are
  dropped, all with a notice. A root that's typed with its letters apart is closed up.

**A verb's own pieces lead only to a listed verb, and the feminine ending only to an adjective.**
- Proved: in every result but a relative, and in a message's list, a reading with a present's first
  letter, the ل before it or a verb's ending matches only the first word of a verb. One with the
  feminine ending matches only an adjective. A verb's first word is never matched with the article,
  ب, ك, ات or "my". Under "After peeling", a present verb always has something peeled off.
- Proved: with no verbs or adjectives in the glossary, no result comes from such a reading, not even
  a relative. The future س and the pronoun "me" don't count here, since they come off any name.
- Only tested: which endings go with which verb, and that none is missed. One test writes out a
  verb's conjugations by code of its own, and expects those to find it, and no others of the
  thousands of words that it tries.

**The English ending comes off only a word in Latin letters, and only once.**
- Proved: a reading has at most one English ending, right after its stem. It was typed in small
  letters, as s, as es after s, x, z, ch or sh, or as ies with a y put back. Apart from any Arabic
  at its start, the stem is two or more Latin letters or digits, and isn't just a number. In every
  result but a relative, and in a message's list, the ending is never on the first word of a verb or
  an adjective.
- Proved: a word keeps all of its Arabic readings, in order, and one with no Latin letters has no
  others.
- Only tested: that no plural is missed, that none has an Arabic ending too, and, in Chromium, that
  the ending is drawn on the right of its stem. One test writes out plurals by code of its own, and
  expects each of the starter's English names to be found with one on any word.

**Exact matches rank above peeled ones, and those above relatives.**
- Proved: the ranked list is in the order of the table above. It has each entry that the facets
  allow just once, in the best tier that it was found in, and has nothing else. A match on a whole
  name is exact just when nothing was peeled and each word, evened out, is the glossary's. Within
  "Exact matches", and within "After peeling", a verb or an adjective is never above another kind of
  name that needed no more peeling.
- Proved: a name that starts at the picked word, and is written as the glossary has it, is an exact
  match unless a longer name matches. A message lists such a name's entry, with nothing peeled,
  unless a longer name starts there or an earlier term runs over its first word. But a verb or an
  adjective is left out where another kind of name fits as well.
- Proved: a message's terms are in order, and never overlap. The relatives of a root are all of the
  entries that have it.
- Only tested: that no peeled match or shared word is missed, that a search lists the relatives of
  each of its word's roots, that a term is found from its later words, and that a shorter name then
  only shares a word. One test attaches particles to every one-word starter term, by code of its
  own, and expects to find each. Another draws names with و and ب inside, and gives each word the
  article. Guessing roots, what each facet lets through and counts, and the rest of the order within
  a tier are only tested too.
- Only tested: that a message lists the same terms whether a word ends in ي or ى, and whether it has
  ه or ھ. Tests respell drawn words, and the starter's names and examples.

**An entry is reached only by a reading of what was typed.**
- Proved: every result is an entry of the glossary. A relative has the root that it's listed for.
  Any other result has a name with a word that's the stem of an offered reading. The two are
  compared evened out, with or without that word's article, and with ي as a present's first letter.
  A later word's و or ب is left off where the reading has that letter and then the article.
- Proved: in an exact or peeled match, and in a message's list, every word of the name is matched
  like that, in order. The text has the name's opening and closing signs, as in .NET, and no line
  break inside it. If the article came off one word, the next has it too, unless that word is let
  off (see "A sentence isn't a term"). Nothing is peeled off the start of a later word but the
  article, and a و or ب that the name has there.
- Proved: a match under "After peeling" has a particle peeled off, or a missing article to report. A
  word shaped like التزام keeps its ال unless a root of its entry fits the rest. A word keeps a ++
  after it, and a + or # that ends the text, unless it ends in a digit.
- Only tested: which of a name's signs count, the other gaps that a term can run over, telling the
  article from a word's own letters in other shapes, which words are let off the article, which root
  a searched word has, and which entries in a message's list get a warning.

**Highlights land on the right letters, even when Arabic and Latin text are mixed.**
- Proved: splitting a text into letters loses nothing, and keeps each vowel mark with its letter.
  The colored runs are those letters, once each and in order, and a letter is colored just when
  it's in a marked span.
- Proved: in each word of a message's terms, the letters that its reading peeled off are marked as
  particles, and the rest as the stem. Nothing else in the message is marked. A result's term has
  every word marked if it matched in whole, just the word that spells the searched stem if it shares
  one, and nothing if another name matched.
- Only tested: which letters are marked as a root's, the marks in an entry's example and in "Found
  in", and, in Chromium, that mixed words are laid out in the right order. Where a highlight ends
  between ل and ا, they're drawn as two letters and not as لا.

**An edit doesn't cost another entry.**
- Proved: no two entries have both the same term and the same English name, or differ in those only
  by invisible characters. Saving, deleting and importing keep every other entry.
- Proved: a form with no mistakes is refused just when it would repeat another entry, or when its
  entry has been changed, renamed or deleted elsewhere. A refused save changes nothing, and saving
  an edit never makes the glossary longer. Deleting is refused just when the entry is gone.
- Only tested: checking a form for mistakes, Undo, reading and writing CSV, and editing in two tabs.
  If another tab has changed the entry, Save brings those changes into the form and has to be
  pressed again. A field that both tabs changed then keeps what this form has.
- Only tested: that a form which was opened to edit adds an entry only while it warns of that. One
  test draws what two tabs type and press.

**An import takes in every row and every cell of its file, or changes nothing and says why.**
- Proved: an accepted file gives as many entries as it has rows, not counting the headings or blank
  rows. No two are the same entry, and each goes into the glossary as it was read.
- Proved: in an accepted file, each cell that has text is under one of the export's headings, in
  the first column that has it.
- Only tested: splitting a file into rows, what counts as text and as the same heading, reading a
  row's cells into its entry, that a good file is accepted, what a refusal says, and that it changes
  nothing. One test draws headings and cells, and looks for each cell's text in the export.

**Opening a saved glossary loses nobody's work.**
- Proved: joining look-alikes loses no entry, and adds none. Each keeps its roots, forms, verbs and
  adjectives, apart from spacing and other differences that can't be seen. It keeps its avoided
  words too, unless they've become its own words.
- Proved: before that, a root's look-alike letters are made the usual ones, and no root is lost.
- Only tested: reading the saved text into entries, that look-alikes keep their definitions and
  examples, the order of what's joined, that nothing is there twice, which differences can't be
  seen, which words are an entry's own, that the export can be imported again, and downloading an
  unreadable glossary. An entry that was written into storage by hand, with a mistake such as a bad
  root, opens as it is, and an import then refuses its row.

## Stet's parts

It uses the starter's look, data_table, dialog, toasts, tabs, tooltips, combobox, uploads and icons.
It leaves out MultiSelect, since forms and roots are free text, and commas let the form and the CSV
share one reader. It leaves out shortcuts, since there are no commands for a palette.

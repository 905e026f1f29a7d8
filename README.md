# Arabic Glossary Search

This page finds the agreed technical term behind a word in an Arabic error message. Arabic attaches
words such as "and", "the" and "their" to a noun, so the page peels them off before it looks in your
glossary. For example, it reads وبملفاتهم as و + ب + ملف + ات + هم and finds "file". It runs in the
browser, with no server.

## Start it

You need Stet, and Node 22.15 or later. Run this, and open http://127.0.0.1:8080.

    stet run --watch

Stet's pages are experimental, and this one has only been tried in Chromium.

## Look up a message

Paste this into the search box.

    فشل الاتصال بقاعدة البيانات على السيرفر (timeout)

The page highlights five terms, and lists them in this order: failure, connection, database, server
and timeout. Only server has a warning, "not سيرفر", since the glossary avoids that word.

Pick any word of the message to look it up. السيرفر is read as ال + سيرفر, and its result tells you
to write خادم in its place. Press a reading, a subject or a root to narrow the results, and press it
again to let go. You can also search for a single word, a term, a root or an English name.

## Add your own terms

The page starts with 127 entries. They're a sample that no translator has reviewed, so replace them
with your team's own. You can edit an entry from its card or from the Glossary tab.

To add several at once, save this as a UTF-8 file named terms.csv, and choose it with "Import CSV"
on the Glossary tab.

    term,english,roots,avoid
    طابعة,printer,ط ب ع,برنتر
    حاوية,container,ح و ي,كونتينر

The page says "Added 2 terms, and replaced 0." A search for بالبرنتر now tells you to write طابعة.
"Export CSV" gives the whole glossary as a file to share.

## The rules

An entry's *names* are its term, its English name, its other forms (such as a broken plural), its
verbs, its adjectives and its words to avoid. A *reading* is one way to cut a word into a stem and
particles.

### Reading a word

A word may have a conjunction, a preposition or the future س, and the article before its stem, and
an ending and a pronoun after it. That holds for a Latin stem too, as in بالـAPI. No peeling leaves
a stem of one letter, or has both the article and a pronoun. The future س and the pronoun "me" come
off any kind of name.

Words are *evened out* before they're compared, in a text and in the glossary.

- Vowel marks, the stretching line, direction marks and Latin case are ignored.
- These letters count as one: ا أ إ آ, then ء ؤ ئ, then ي ى, then ه ة.
- The look-alikes ھ ک ی ٱ, in any shape, are read as ه ك ي ا.
- A word that ends in ى has every reading that it has with ي, so نظامى is both "my system" and "two
  systems of".

Before that, the text is cleaned. Arabic letter shapes from a PDF are replaced, a loose hamza is put
on its seat, and Quranic signs and rare invisible controls are dropped, all with a notice. A root
that's typed with its letters apart is closed up.

### Results

| Results come in this order | The entry has |
|-|-|
| Exact matches | a name that's what was typed, once it's evened out |
| After peeling | such a name, once particles are off the word, or the article is off the name |
| Sharing a word | a longer or shorter name with that word in it |
| Relatives by root | the same root |

If the picked word is part of a term of several words, then that term is what's searched for. So for
نظام التشغيل, "operating system" is above "system", which only shares a word. If a word isn't in the
glossary, its root is guessed from its pattern, and the page says so. A guess can be wrong.

A message takes the longest name at each word. Among those it takes an exact one, and then the one
with the least peeled off. A word that could mean several entries lists each of them.

A verb or an adjective that's as long and as exact as another kind of name, with as many pieces
peeled off, gives way to it. The other name comes first in the results, even if more of its letters
had to be evened out, and a message lists it alone. So حدث خطأ lists "event", and not "update".

A search is kept in the address, unless it's very long.

### Matching a name

- **Signs.** A + or # that ends a word is part of it, so C, C++ and C# are three words. It isn't
  after a digit, or where it only joins two words, as in Ctrl+C. A name's other signs, as in .NET
  and I/O, have to be in the text, or else the two only share a word. A name's quotes, brackets and
  closing punctuation can be left out, and other signs around the text's words are ignored.
- **A name's article.** كلمة المرور is also found as كلمة مرور, and the result says so. The ال of
  التزام isn't an article, and never comes off. The two are told apart by the word's shape and the
  entry's roots, so give the root if the page gets one wrong.
- **Terms of several words** run over any spaces, or one hyphen or underscore. They don't run over a
  tab, punctuation that the term lacks, or a line break, which would join the lines of a log.
- **A و or ب inside a name.** Where a later word starts with one, the text may have the article
  right after it, so السحب والإفلات finds سحب وإفلات. At least two letters have to follow that
  article. A و or ب that the name lacks ends the term, so الاسم والمستخدم isn't "username".
- **A sentence isn't a term.** After a word with the article or a pronoun, the next needs the
  article, so الاسم مستخدم isn't "username". A word that may not take one is let off, as in الباك أب
  and التحقق من الهوية.

### Verbs and adjectives

A **verb** is listed as for "he". One that begins with ي is a present, and any other is a past or a
command. Either may have و or ف before it, and end in any pronoun except "my".

- A past may take one ending: ت، تا، ا، نا، تم، وا.
- A present may have ت, ن or أ in place of its ي, and س or ل before that. The أ may be typed ا or إ.
  This first letter is a piece of its own, except in an exact match. After ي or ت it may take ون, ان
  or وا, and after ت also ين.
- Before a pronoun, وا is written و, and تم is written تمو. A final ى or ي may drop before an
  ending. A final ى or hamza changes as a noun's does.
- In a verb of several words the first is the verb, and the others match as a term's later words do.

An **adjective** is one word, listed in the masculine. It takes the Arabic pieces that a noun
takes, and also the feminine ة, which may be typed ه, and is ت before a dual ending or a pronoun.
Before that ending, a final ى may be an alef, so ملغى is found from ملغاة.

A reading with a verb's own pieces or the feminine ending is shown only if it finds something, and
no root is guessed from it.

### English plurals

A word in Latin letters may end in **s**, in **es** after s, x, z, ch or sh, or in **ies** in place
of a final y. The ending has to be in small letters, so HTTPS isn't taken for HTTP. The rest of the
word may be in either case.

- It's an ending like the others, so a word has just one: serverss and serversات aren't "server".
  Particles may still come before the word, as in بالـservers, and a pronoun after it. A name may
  have such particles itself, so اتصال بالـserver is found from its plural too.
- Any word of a name may take it, as in "points of failure", except for an adjective and a verb's
  first word.
- The word may have accents or digits, as in cafés and MP3s, but no letter of another script. A
  number alone takes no ending, so 30s isn't the plural of 30.

### Editing

Two entries are the same if their terms match once they're evened out, and their English names match
apart from ASCII case. No invisible character (one that Unicode calls default ignorable) tells them
apart. A save that would repeat another entry is refused.

An entry can't avoid its own term, form, verb or adjective, once they're evened out. But a direction
mark before a word's first letter makes it another word here, so ملف may avoid U+200F and then ملف.

The browser asks before it leaves a form that has changes. If another tab has changed the entry,
Save brings those changes into the form and has to be pressed again. A field that both tabs changed
keeps what this form has. If the entry was renamed or deleted in another tab, Save and Delete change
nothing, and the form says so. The next Save adds what's in the form as a new entry.

### Importing

An import adds to the glossary, and asks before it replaces anything. A blank cell clears its field,
and a field that has no cell is kept. A list keeps only the items that have a letter or a digit. A
row that has nothing but spaces is skipped.

A file's headings are term, english, subject, roots, forms, avoid, note (the definition), example,
verbs and adjectives, in any order. Only term and english are needed. Case, outer spaces and
invisible characters don't matter in them.

A file is refused, and nothing changes, if it has one of these mistakes. The headings are checked
first and then each row, and the refusal stops at the first that's wrong.

1. There's text under a heading that's blank, isn't one of those above or repeats an earlier one.
   Such a column is ignored if it has only spaces and invisible characters.
2. A row has more cells than the first.
3. A row has a mistake that the form would refuse. One with just a direction mark has no term.
4. A list's cell has nothing but signs, such as a dash.
5. A row is the same entry as an earlier one.

### Opening a saved glossary

The glossary is kept in the browser. If it can't be read, the page warns of that and shows the
starter one, and "Download what was saved" gives the saved text just as it is.

A glossary that was saved before there were verbs and adjectives opens with none, not even the
starter's. A root's look-alike letters become the usual ones, and an entry that an import would
refuse for avoiding itself stops doing so. An entry that was written into storage by hand, with a
mistake such as a bad root, opens as it is, and an import then refuses its row.

Saved entries that are the same, as "Editing" has it, open as one entry:

- It has the first one's term, English name and subject.
- It has the roots, forms, verbs, adjectives and avoided words of all, in order, and their
  definitions and examples joined by " / ". Of two that differ only by invisible characters, the
  first is kept.
- It no longer avoids a word that's then its own term, form, verb or adjective.

## Limits

- **A search reads only the first 200 words,** and no more than 10,000 bytes.
- **An entry doesn't say how its words take the article.** So الاسم المستخدم ("the name used") gives
  "username", and you have to judge that from the sentence. With no root, an entry الكاش isn't found
  from كاش or للكاش, and الزامي is found from زامي. To avoid those wrong guesses, leave off a term's
  opening article and write any hamza, as the form says: enter كاش and إلزامي.
- **A message misses a term that's wrapped over two lines.** Pick one of its words, and it's under
  "Sharing a word".
- **A word that ends in + or # isn't tried without it.** So server# and الطلب# 123 find nothing.
  Delete the sign, or put a space before it.
- **Only the letters that are listed above count as one.** قايمة finds قائمة only as a relative, so
  list such a spelling among the entry's other forms. The Urdu ہ (U+06C1) isn't read as ه, so الجہاز
  finds nothing.
- **Evening out can join two words.** إلى ("to") is an exact match for an entry آلي ("automatic"),
  so look at the letters that a result says are written differently. حدّث ("update") and حدث
  ("happen") are one word, so leave out a verb or an adjective that messages mostly use in another
  sense.
- **Nothing is derived from a root.** A verb, an adjective or a broken plural is found only as a
  relative, unless an entry lists it. A verb that changes inside has to be listed in each spelling
  (أنشأ، أُنشئ). So does one that would be left with a single letter, as يرى is in يرون.
- **Some Arabic plurals have to be listed among an entry's other forms.** كاميرات misses كاميرا, and
  فيديوهات misses فيديو. An adjective doesn't follow its noun into the plural, so ملفات مؤقتة misses
  ملف مؤقت.
- **The page knows no English but the regular plural.** SERVERS isn't found. An irregular plural,
  such as "indices", has to be listed among the entry's other forms. So does one that would be left
  with a single letter, as in I/Os. A word that only looks plural, such as "https", is taken for
  one, so it needs an entry of its own.
- **An entry doesn't say whether a later word's و or ب is a particle.** So قاعدة باليانات, which
  isn't Arabic, finds قاعدة بيانات. The article isn't found after ل or ك, or after two particles, so
  an entry قابل لتنفيذ has to list قابل للتنفيذ among its other forms.
- **The Glossary tab's search box doesn't even out letters.** There, مسئول doesn't find مسؤول.
- **The starter's entries can only be deleted one at a time.** An import deletes none, and "Start
  over" brings them back.
- **Saving, deleting or importing ends the warning about an unreadable glossary,** since it starts a
  new one. Press "Download what was saved" first.

### Known bugs

- **Some terms are taken for sentences, though their second word can't take the article.** With an
  entry مرسل إليه, the message عنوان المرسل إليه غير صالح doesn't list it. With one that avoids
  ويب سايت, nor does الويب سايت مش شغال.
- **English from a PDF finds nothing if it has a ligature.** ﬁle, with U+FB01, doesn't find "file".
  Likewise, an entry café isn't found if the text has e and U+0301 for its é.
- **An import drops the opening quote of some hand-written cells.** Under `term,english,note`, the
  row `خيار,option,'007' is text` gets the definition `007' is text`. A cell that starts with `'-f'`
  loses its quote too.
- **A notice can cover the form's buttons.** In a window of 390 by 750, delete "access" from the
  Glossary tab. Within ten seconds, press Edit on "account" and scroll to the form's end. The
  notice's Undo is just where Save is.
- **A name that starts with # is missed right after و or بـ.** With an entry `تضمين,#include`, the
  message `استخدم #define و#include` lists nothing, unless there's a space after the و.

## What's proved and what's only tested

The proofs are about the functions in site/src/rules. They cover the answers that those give, and
don't rule out a crash or a hang. They also rest on these things, which are only tested:

- what the page hands to those functions, and what it draws and stores
- cleaning a text, where its words begin and end, and how a list is split at its commas
- which characters are marks, and which letters count as one

**The pieces of every reading join back into the searched word, apart from the differences shown.**
- Proved: a reading's pieces, as typed, are exactly the word. A piece's spelling differs from what
  was typed only by its marks, by look-alike letters and by one listed change at its end. Every
  piece that differs is listed with a reason. The whole word is always a reading. The rules on a
  stem of one letter, and on the article with a pronoun, always hold.
- Only tested: that the readings are the ones Arabic allows, and that each reason is the right one.

**A verb's own pieces lead only to a listed verb, and the feminine ending only to an adjective.**
- Proved: that holds in a message's list and in every result but a relative, and only a verb's first
  word has those pieces. They're a present's first letter, the ل before it and a verb's ending. A
  verb's first word is never matched with the article, ب, ك, ات or "my". Under "After peeling", a
  present always has something peeled off. With no verbs or adjectives in the glossary, such a
  reading finds not even a relative.
- Only tested: which endings go with which verb, and that none is missed.

**The English ending comes off only a word in Latin letters, and only once.**
- Proved: the ending is right after the stem, and is spelled as "English plurals" says. Apart from
  any Arabic at its start, the stem is two or more Latin letters or digits, and isn't just a number.
  In a message's list and in every result but a relative, the ending is never on the first word of a
  verb or an adjective. A word keeps all of its Arabic readings, in order, and one with no Latin
  letters has no others.
- Only tested: that no plural is missed, that none has an Arabic ending too, and that the ending is
  drawn on the right of its stem.

**Exact matches rank above peeled ones, and those above relatives.**
- Proved: the results are in the order of the table. They have each entry that the facets allow just
  once, in the best tier that it was found in, and have nothing else. A match on a whole name is
  exact just when nothing was peeled and each word, evened out, is the glossary's. Within the first
  two tiers, a verb or an adjective is never above another kind of name that needed no more peeling.
- Proved: a name that starts at the picked word, and is written as the glossary has it, is an exact
  match unless a longer name matches. A message lists such a name's entry, with nothing peeled,
  unless a longer name starts there, an earlier term runs over its first word, or it's a verb or an
  adjective that gives way.
- Proved: a message's terms are in order, and never overlap. The relatives of a root are all of the
  entries that have it.
- Only tested: that no peeled match or shared word is missed, that a search lists the relatives of
  each of its word's roots, that a term is found from its later words, and that a shorter name then
  only shares a word. So are guessing roots, what each facet lets through and counts, the rest of
  the order within a tier, and that a message lists the same terms with ي or ى, and with ه or ھ.

**An entry is reached only by a reading of what was typed.**
- Proved: every result is an entry of the glossary. A relative has the root that it's listed for.
  Any other result has a name with a word that's the stem of an offered reading. The two are
  compared evened out, with or without that word's article, and with ي as a present's first letter.
  A later word's و or ب is left off where the reading has that letter and then the article.
- Proved: in an exact or peeled match, and in a message's list, every word of the name is matched
  like that, in order. The text has the name's opening and closing signs, and no line break inside
  it. If the article came off one word, the next has it too, unless that word is let off. Nothing is
  peeled off the start of a later word but the article, and a و or ب that the name has there.
- Proved: a match under "After peeling" has a particle peeled off, or a missing article to report. A
  word shaped like التزام keeps its ال unless a root of its entry fits the rest. A word keeps a ++
  after it, and a + or # that ends the text, unless it ends in a digit.
- Only tested: which of a name's signs count, the other gaps that a term can run over, telling the
  article from a word's own letters in other shapes, which words are let off the article, which root
  a searched word has, and which entries in a message's list get a warning.

**Highlights land on the right letters, even when Arabic and Latin text are mixed.**
- Proved: splitting a text into letters loses nothing, and keeps each vowel mark with its letter.
  The colored runs are those letters, once each and in order, and a letter is colored just when
  it's in a marked span.
- Proved: in each word of a message's terms, the letters that its reading peeled off are marked as
  particles, and the rest as the stem. Nothing else in the message is marked. A result's term has
  every word marked if it matched in whole, just the word that spells the searched stem if it shares
  one, and nothing if another name matched.
- Only tested: which letters are marked as a root's, the marks in an entry's example and in "Found
  in", and that mixed words are laid out in the right order. Where a highlight ends between ل and ا,
  they're drawn as two letters and not as لا.

**An edit doesn't cost another entry.**
- Proved: no two entries have both the same term and the same English name, or differ in those only
  by invisible characters. Saving, deleting and importing keep every other entry.
- Proved: a form with no mistakes is refused just when it would repeat another entry, or when its
  entry has been changed, renamed or deleted elsewhere. A refused save changes nothing, and saving
  an edit never makes the glossary longer. Deleting is refused just when the entry is gone.
- Only tested: checking a form for mistakes, Undo, editing in two tabs, and that a form which was
  opened to edit adds an entry only while it warns of that.

**An import takes in every row and every cell of its file, or changes nothing and says why.**
- Proved: an accepted file gives as many entries as it has rows, not counting the headings or rows
  of spaces. No two are the same entry, and each goes into the glossary as it was read. Each cell
  that has text is under one of the export's headings, in the first column that has it.
- Only tested: reading and writing CSV, what counts as text and as the same heading, reading a row's
  cells into its entry, that a good file is accepted, what a refusal says, and that it changes
  nothing.

**Opening a saved glossary loses nobody's work.**
- Proved: mending roots leaves no look-alike letter in them, and loses none. Joining entries loses
  none and adds none. It keeps their roots, forms, verbs, adjectives and avoided words as the rules
  say, apart from spacing and other differences that can't be seen.
- Only tested: reading the saved text into entries, that joined entries keep their definitions and
  examples, the order of what's joined, that nothing is there twice, which differences can't be
  seen, which words are an entry's own, that the export can be imported again, and downloading an
  unreadable glossary.

The tests write out nouns, verbs and English plurals by code that shares nothing with the peeling.

## Working on it

    stet test           # runs the tests, and those of layout need Chromium
    stet prove          # proves the claims
    stet release        # writes the site to site/dist, to be served at the top of a host

Of Stet's parts, the page uses the starter's look, data_table, dialog, toasts, tabs, tooltips,
combobox, uploads and icons. It leaves out MultiSelect, since forms and roots are free text, and
commas let the form and the CSV share one reader. It leaves out shortcuts, since there are no
commands for a palette.

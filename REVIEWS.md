# Reviews

## 2027-01-09, at 1d760b0

I drove the released site in Chromium. I tried about 400 searches (particles, verbs, hamzas, English
plurals, signs, direction marks and every starter example), the facets, two tabs, Undo, Back with an
open form, full and unreadable storage, some 20 odd CSV files, and pastes at and past the limits.
1,500 entries of random awkward text came back unchanged from an export. With 30,000 entries a search
took about a second. No proved claim failed, and nothing panicked.

### Bugs, worst first

**1. A save from an older form brings back a term that another tab has replaced.**
- Input: with the starter glossary, press Edit on "server" in two tabs. In the second, change the
  term to ملقم and the words to avoid to سيرفر، خادم, and save. In the first, change only the
  definition, and save.
- Right: README.md says that if another tab has changed the entry, Save brings those changes into
  the form and has to be pressed again. There should be one entry, ملقم, with the new definition.
- Seen: "Saved “server”", with no warning, and now there are two entries. One says "Write ملقم in
  place of خادم", and the other says "Write خادم in place of ملقم". Only the old term has the new
  definition. Changing the English name in the second tab does the same. If the first tab then
  presses Delete in place of Save, its form closes, nothing is deleted, and nothing is said.

**2. A term with و in it isn't found once it has the article.**
- Input: import `سحب وإفلات,drag and drop` under `term,english`, and paste استخدم السحب والإفلات.
- Right: the message lists "drag and drop". That's how Arabic makes the pair definite, and the term
  was entered without its article, as the form asks. No limit in README.md covers it.
- Seen: nothing is highlighted or listed. السحب والإفلات alone only shares a word, and والإفلات finds
  nothing. The ungrammatical السحب وإفلات is found. البحث والاستبدال misses بحث واستبدال too.

**3. Some terms are taken for sentences, though their second word can't take the article.**
- Input: import this, and paste عنوان المرسل إليه غير صالح, and then الويب سايت مش شغال.

      term,english,avoid
      مرسل إليه,recipient,
      موقع,website,ويب سايت

- Right: the first lists "recipient", and the second lists "website" with its warning. README.md
  says that a word that may not take the article is let off, as in الباك أب and التحقق من الهوية.
- Seen: neither message lists or highlights anything. With its first word picked, each name only
  shares a word. المشار إليه, المتفق عليه, الهوت سبوت and الكريدت كارد are missed in the same way,
  while المسموح به and الباك أب are found.

**4. An import drops a column whose name is repeated.**
- Input: `term,english,avoid,avoid`, and under it `مجلد,folder,فولدر,دايركتوري`.
- Right: both words are avoided, or the file is refused, as it is for a cell too many.
- Seen: "Added 1 term", and دايركتوري is gone without a word.

**5. English that's copied from a PDF finds nothing if it has a ligature.**
- Input: with the starter glossary, `ﬁle`, `ﬁles` or `conﬂict`, where ﬁ is U+FB01 and ﬂ is U+FB02.
- Right: file and conflict. README.md says that letter shapes from a PDF are replaced.
- Seen: nothing is found, and there's no notice. Likewise an entry café isn't found from the same
  word with its accent as a separate mark (e and U+0301).

### For the owner to decide

Each of these was seen, and may be deliberate.

- **Should an import say which columns it skips?** With the page's own labels as headings, as in
  `term,english,definition,words to avoid`, it says "Added 1 term" and drops the last two cells.
  Neither the page nor README.md gives the columns' names, except by an export.
- **Should a short row be refused?** An export that's cut off inside a definition is accepted, and
  after "Replace 1 entry?" server is defined as "A machine". The question doesn't name the entry, and
  there's no Undo. Under `term,english,subject,note`, the row `مجلد,folder, directory,Files` gets the
  subject "directory".
- **Should a line break in a cell separate a list's words?** فولدر and دايركتوري on two lines of one
  cell become one avoided phrase, so الفولدر isn't found.
- **Should a form show what the other tab wrote in a field that both changed?** If each adds a word
  to avoid, the second Save loses the first tab's word, which it never showed.
- **Should deleting wait while the saved glossary is unreadable?** Deleting a starter entry ends the
  warning and its download button, just as saving does. README.md warns only of saving and importing.
- **Should the starter have an entry for Windows?** Its own example, نظام التشغيل Windows 7 لم يعد
  مدعومًا, now lists نافذة, "window" (limit 7). With entries IT and HA, "its" and "has" list them too.
- **Should avoiding an entry's own English name warn?** The form and the import accept "server" as a
  word for خادم to avoid, but neither a result nor a message then warns of it.
- **Should a curly apostrophe count as a straight one?** "don’t disturb" only shares a word with the
  entry "don't disturb", so a message doesn't list it.
- **Limits 1 to 4 are as README.md says.** The one that misleads most is 4: with an entry آلي, both
  إلى and إليه find "automatic", and a message's list doesn't say that letters differ.

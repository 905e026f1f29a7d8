# Reviews

Bugs 1, 2, 4, 6 and 7 have since been fixed. The owner has chosen to leave everything else below as
it is, which answers the questions. README.md lists the remaining bugs among its limits.

## 2027-01-09, at 1d760b0

I drove the released site in Chromium. I tried about 400 searches (particles, verbs, hamzas, English
plurals, signs, direction marks and every starter example), the facets, two tabs, Undo, Back with an
open form, full and unreadable storage, some 20 odd CSV files, and pastes at and past the limits.
1,500 entries of random awkward text came back unchanged from an export. With 30,000 entries a search
took about a second. No proved claim failed, and nothing panicked.

### Bugs, worst first

**1. A save from an older form brings back a term that another tab has replaced.**
- Input: with the starter glossary, press Edit on "server" in two tabs. In the second, change the
  term to ملقم and the words to avoid to سيرفر، خادم, and save. In the first, change only the
  definition, and save.
- Right: README.md says that if another tab has changed the entry, Save brings those changes into
  the form and has to be pressed again. There should be one entry, ملقم, with the new definition.
- Seen: "Saved “server”", with no warning, and now there are two entries. One says "Write ملقم in
  place of خادم", and the other says "Write خادم in place of ملقم". Only the old term has the new
  definition. Changing the English name in the second tab does the same. If the first tab then
  presses Delete in place of Save, its form closes, nothing is deleted, and nothing is said.

**2. A term with و in it isn't found once it has the article.**
- Input: import `سحب وإفلات,drag and drop` under `term,english`, and paste استخدم السحب والإفلات.
- Right: the message lists "drag and drop". That's how Arabic makes the pair definite, and the term
  was entered without its article, as the form asks. No limit in README.md covers it.
- Seen: nothing is highlighted or listed. السحب والإفلات alone only shares a word, and والإفلات finds
  nothing. The ungrammatical السحب وإفلات is found. البحث والاستبدال misses بحث واستبدال too.

**3. Some terms are taken for sentences, though their second word can't take the article.**
- Input: import this, and paste عنوان المرسل إليه غير صالح, and then الويب سايت مش شغال.

      term,english,avoid
      مرسل إليه,recipient,
      موقع,website,ويب سايت

- Right: the first lists "recipient", and the second lists "website" with its warning. README.md
  says that a word that may not take the article is let off, as in الباك أب and التحقق من الهوية.
- Seen: neither message lists or highlights anything. With its first word picked, each name only
  shares a word. المشار إليه, المتفق عليه, الهوت سبوت and الكريدت كارد are missed in the same way,
  while المسموح به and الباك أب are found.

**4. An import drops a column whose name is repeated.**
- Input: `term,english,avoid,avoid`, and under it `مجلد,folder,فولدر,دايركتوري`.
- Right: both words are avoided, or the file is refused, as it is for a cell too many.
- Seen: "Added 1 term", and دايركتوري is gone without a word.

**5. English that's copied from a PDF finds nothing if it has a ligature.**
- Input: with the starter glossary, `ﬁle`, `ﬁles` or `conﬂict`, where ﬁ is U+FB01 and ﬂ is U+FB02.
- Right: file and conflict. README.md says that letter shapes from a PDF are replaced.
- Seen: nothing is found, and there's no notice. Likewise an entry café isn't found from the same
  word with its accent as a separate mark (e and U+0301).

### For the owner to decide

Each of these was seen, and may be deliberate.

- **Should an import say which columns it skips?** With the page's own labels as headings, as in
  `term,english,definition,words to avoid`, it says "Added 1 term" and drops the last two cells.
  Neither the page nor README.md gives the columns' names, except by an export.
- **Should a short row be refused?** An export that's cut off inside a definition is accepted, and
  after "Replace 1 entry?" server is defined as "A machine". The question doesn't name the entry, and
  there's no Undo. Under `term,english,subject,note`, the row `مجلد,folder, directory,Files` gets the
  subject "directory".
- **Should a line break in a cell separate a list's words?** فولدر and دايركتوري on two lines of one
  cell become one avoided phrase, so الفولدر isn't found.
- **Should a form show what the other tab wrote in a field that both changed?** If each adds a word
  to avoid, the second Save loses the first tab's word, which it never showed.
- **Should deleting wait while the saved glossary is unreadable?** Deleting a starter entry ends the
  warning and its download button, just as saving does. README.md warns only of saving and importing.
- **Should the starter have an entry for Windows?** Its own example, نظام التشغيل Windows 7 لم يعد
  مدعومًا, now lists نافذة, "window" (limit 7). With entries IT and HA, "its" and "has" list them too.
- **Should avoiding an entry's own English name warn?** The form and the import accept "server" as a
  word for خادم to avoid, but neither a result nor a message then warns of it.
- **Should a curly apostrophe count as a straight one?** "don’t disturb" only shares a word with the
  entry "don't disturb", so a message doesn't list it.
- **Limits 1 to 4 are as README.md says.** The one that misleads most is 4: with an entry آلي, both
  إلى and إليه find "automatic", and a message's list doesn't say that letters differ.

## 2027-01-09, at 73bfa73

A second look at the same code, where the review above didn't go. Its bugs aren't repeated, and these
are numbered on from them. I drove the released site in Chromium, with real key presses and clicks
for the forms.

I respelled the starter's examples in about 700 ways (dots, hamzas, Persian and PDF letters), and
compared what each listed. I also tried some 350 other searches, the root highlights on the starter's
relatives, 20 hand-written CSV files, the table's search, filter and links, Escape, double clicks,
several Undos at once, an input method, odd addresses, plain HTTP, blocked storage, and a phone's
width in dark mode. With 15,000 entries, a word that 1,500 of them share took under a second. No
proved claim failed, and nothing panicked.

### Bugs, worst first

**6. A dual or plural that ends in a dotless ى is read only as "my", so a message lists other terms.**
- Input: with the starter glossary, paste بين نظامى تشغيل, and then لا يمكن دمج قاعدتى بيانات.
- Right: "operating system", and then "merge" and "database", which is what both list when they're
  spelled with ي. README.md says that ي and ى count as one, and ى is the usual spelling in Egypt.
- Seen: the first lists "system" and "running", and the second "merge" and "data". كلمتى مرور lists
  nothing, while كلمتي مرور lists "password". لمستخدمى النظام ("for the system's users") does find
  "user", but the only reading offered is "for, user, my".

**7. Arabic from a PDF finds nothing if its ه is in the ھ shape.**
- Input: with the starter glossary, paste اﻟﺠﮭﺎز, which is U+0627 U+FEDF U+FEA0 U+FBAD U+FE8E U+0632.
- Right: "device", as with U+FEEC in place of U+FBAD, which looks the same. README.md says that
  Arabic letter shapes from a PDF are replaced, and the Persian shape of ي in ﺗﺤﺪﯾﺚ is.
- Seen: the page says that the letters "are read as ordinary ones", and finds nothing. The same
  letter as U+06BE is missed with no notice: جدّد الشھادة قبل انتھاء صلاحيتھا lists no term at all.

**8. An import drops the opening quote of some cells.**
- Input: import this file, which was written by hand.

      term,english,note,example
      خيار,option,'007' is text,'-f' خيار غير معروف

- Right: both cells are kept as written, as `'%s' غير موجود` is. Error messages often begin with a
  quoted option, and an export writes these two cells another way, with two quotes at the start.
- Seen: "Added 1 term", with the definition `007' is text` and the example `-f' خيار غير معروف`.
  A cell that begins with `'='` or `'1'` loses its quote too.

**9. A notice covers the form's buttons, and on a phone Undo takes the place of Save.**
- Input: in a window of 390 by 750, delete "access" from the Glossary tab. Within ten seconds, press
  Edit on "account" and scroll to the form's end.
- Right: Delete, Cancel and Save can be seen and pressed.
- Seen: "Deleted “access”" hides all three, and its Undo is just where Save is. At 1200 by 813, two
  "Saved" notices cover Save, and a refused import's notice covers it until that's closed.

**10. A name that starts with # isn't found after a particle of one letter.**
- Input: import `تضمين,#include` under `term,english`, and paste استخدم #define و#include.
- Right: it lists "#include". README.md lets a Latin stem have particles, and الـ#include is found.
- Seen: nothing is listed, and likewise for بـ#include. With a space after the و, it's found.

### For the owner to decide

Each of these was seen, and may be deliberate.

- **Should a term's adjective follow its noun into the plural?** With an entry ملف مؤقت ("temporary
  file"), الملفات المؤقتة lists "file" in its place, and الإعدادات الافتراضية misses إعداد افتراضي.
  That's the regular plural of most such terms. Each needs a listed form, and no limit says so.
- **Is "A sentence isn't a term" too strict?** As README.md words it, it rules out المصادقة متعددة
  العوامل for مصادقة متعددة العوامل, and البرنامج مفتوح المصدر for برنامج مفتوح المصدر, which are
  common ways to write them. It also rules out يمنحك صلاحية for the verb يمنح صلاحية.
- **Does bug 2 cover ب as well as و?** الاتصال بالخادم misses an entry اتصال بخادم in the same way.
- **How does a team get rid of the starter?** README.md says to replace its 127 entries. An import
  only adds, and "Start over" brings them back, so they have to be deleted one at a time.
- **Should ة count as ه in the pronoun?** README.md says that the two count as one, but أعد تشغيلة
  doesn't list "running", and ملفاتة finds nothing. It's a common slip, but it looks like a feminine.
- **Should a final ا or و change before an ending?** كاميرات misses كاميرا, and فيديوهات misses
  فيديو. محت and يمحون miss the verbs محا and يمحو, though a verb that ends in ى or ي is found.
- **Should a stretching line between spaces end a term, as a dash does?** خطأ في النظام ـ التشغيل
  متوقف lists "operating system". With a hyphen in its place, it lists "system" and "running".
- **Should a menu's shortcut sign be ignored?** إ_عدادات and ات&صال, as translation files have
  them, list nothing.
- **Should the table's search box even out letters, as the main one does?** There, مسئول, نسخه and
  the form خوادم find no row.
- **Should an import look harder at a file?** It accepts one whose Arabic is garbled (Ù…Ø¬Ù„Ø¯), or
  whose two columns are swapped, and there's no Undo. It skips the column `avoid` without a word if
  a direction mark, which can't be seen, is in its heading.
- **Should Save say that another tab has deleted the entry?** It says "Saved", and the entry is back.
- **Should /index.html open the page?** It says "There's nothing at this address."

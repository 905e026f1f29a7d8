// What shows before anything is typed: one word taken apart, things to try, and the largest
// families.
import ../rules/grammar { readings }
import ../rules/letters { letters_of }
import ../rules/roots { spaced }
import ../store
import ./reading_view { ReadingView }
import ./text { Phrase }

const shown_word = "وبملفاتهم"
const most_families = 12

const examples: List<(Text, Text)> = [
  ("A whole error message", "فشل الاتصال بقاعدة البيانات على السيرفر (timeout)"),
  ("A message with verbs", "فشلت المزامنة وحُذفت الملفات المشفرة"),
  ("Spelling that changes at the join", "لإلغائها"),
  ("One word with two readings", "نسخه"),
  ("Arabic on a Latin word", "بالـcache"),
  ("Vowel marks and Egyptian spelling", "للمَسْئُولِين"),
  ("A word that's known only by its root", "المخزونات"),
]

pub view Welcome() {
  <div class="welcome">
    <section class="hero sheet">
      <div>
        <h2>"Find the agreed term inside an Arabic word"</h2>
        <p>
          "Arabic writes “and with their files” as the one word " <Phrase text={shown_word}/>
          ", which no glossary lists. Paste a word just as you met it, and this page "
          "peels off what's attached."
        </p>
      </div>
      if readings(letters_of(shown_word)).first_where(it => it.key() == "ملف") is some(reading) {
        <ReadingView reading={reading} meaning="file"/>
      }
    </section>
    <Examples/>
    <Families/>
  </div>
}

view Examples() {
  <section>
    <h2 class="caption">"Try one"</h2>
    <ul class="examples">
      for (about, query) in examples key query {
        <li>
          <a class="sheet" href="/?q={query}" aria-label={about}>
            <span class="query" dir="rtl"><Phrase text={query}/></span>
            <small>{about}</small>
          </a>
        </li>
      }
    </ul>
  </section>
}

view Families() {
  live families = store.lookup.largest_families(most_families)

  if @families.is_empty() { return }
  <section>
    <h2 class="caption">"Or start from a root, the consonants that related words share"</h2>
    <ul class="families">
      for (root, entries) in @families key root {
        <li>
          <a class="sheet" href="/?q={root}" aria-label="Root {spaced(root)}">
            <span class="root"><Phrase text={spaced(root)}/></span>
            <small>{entries.map(entry => entry.english).join(" · ")}</small>
          </a>
        </li>
      }
    </ul>
  </section>
}

import json
import unicode
import ./entry { Entry }
import ./glossary { Glossary }
import ./helpers { starter_index }
import ./letters { unshaped }
import ./sheet { read, starter, write }

fn mentioned(entries: [Entry], text: Str) -> List<Text> {
  mentions(Index.of(entries), Passage.of(text)).map(mention => {
    mention.entries().map(entry => entries[entry].english).join(" / ")
  })
}

test "a message's terms are found in order, and the longest wins" {
  expect mentioned(starter, "تعذّر الاتصال بقاعدة البيانات على السيرفر، راجع الـlog")
    == ["could not", "connection", "database", "server", "record, log"]
  expect mentioned(starter, "نظام التشغيل") == ["operating system"]
  expect mentioned(starter, "صلاحياتك") == ["permission / validity"]
  expect mentioned(starter, "صباح الخير").is_empty()
}

test "the starter glossary finds a message's verbs and adjectives" {
  text = "فشلت المزامنة لأن السيرفر غير متصل، وحُذفت فايلاتك المشفرة ولم تُحفظ الإعدادات"
  expect mentioned(starter, text) == [
    "failure", "synchronization", "server", "connection", "deletion", "file", "encryption",
    "saving", "setting",
  ]

  expect mentioned(starter, "أعد المحاولة") == ["retry"]
  expect mentioned(starter, "سجّل الدخول") == ["sign-in, login"]
}

test "the starter glossary leaves out words that messages mostly use in another sense" {
  expect mentioned(starter, each("حدثت مشكلة في الموقع", "اضغط هنا لمعرفة ما يحدث", "فقد وصلت"))
    .is_empty()
}

fn named(term: Str, english: Str, roots: [Text] = []) -> Entry {
  Entry { term, english, subject: "General", roots }
}

test "a message takes an exact term over a peeled one, and then the one with less peeled" {
  var entries = [named("صل", "link"), named("وصل", "receipt"), named("وصلة", "joint")].list()
  if each(false, true) { entries.reverse() }
  expect mentioned(entries, "وصله") == ["joint"]
  expect mentioned(entries, each("وصلهم", "وصلها")) == ["receipt"]
}

test "a verb that fits better than a term wins" {
  entries = [named("صل", "link"), Entry { ..named("وصول", "arrival"), verbs: ["وصل"] }]
  expect mentioned(entries, each("وصل", "وصلها")) == ["arrival"]
}

test "a term isn't found across punctuation, or with a particle in its middle" {
  expect mentioned(starter, "النظام. التشغيل") == ["system", "running"]
  expect mentioned(starter, "النظام والتشغيل") == ["system", "running"]
}

test "a term isn't found across lines, columns or a dash" {
  gap = each("\n", "\r\n", " \n ", "\r", "\u{2028}", "\t", " - ", "--")
  expect mentioned(starter, "فشل النظام{gap}تشغيل الخدمة")
    == ["failure", "system", "running", "service"]
  expect mentioned(starter, "نظام{gap}تشغيل") == ["system", "running"]
}

test "a term is found across spaces or a hyphen" {
  gap = each("  ", "\u{a0}", " \u{200f}", "-", "_")
  expect mentioned(starter, "نظام{gap}تشغيل") == ["operating system"]
}

test "a character that can't be seen doesn't hide a term" {
  text = each("نظام \u{200b}\u{200b}التشغيل", "نظام\u{202f}التشغيل", "نظام الت\u{6e1}شغيل")
  expect mentioned(starter, unshaped(text)) == ["operating system"]
}

// The characters up to the end of Unicode's spaces for which a term isn't found in this text.
fn hiding(is_tried: fn(Char) -> Bool, text_with: fn(Char) -> Text) -> List<Text> {
  index = Index.of([named("نظام تشغيل", "operating system")])
  List
    .filled_by(0x3001, code => Char.of(u32(code)) else panic("the surrogates come later"))
    .filter(c => is_tried(c) and mentions(index, Passage.of(unshaped(text_with(c)))).is_empty())
    .map(c => Int(c).hex(4))
}

test "a term runs over each of Unicode's spaces and plain hyphens" {
  expect hiding(
    c => unicode.category(c) == :space_separator or c is '\u{200b}' | '\u{2010}' | '\u{2011}',
    c => "نظام{c}تشغيل",
  ) == []
}

test "no Arabic mark, and no control of direction or joining, cuts a word" {
  expect hiding(
    c => (unicode.mark_category(c) is not none
        and c is '\u{600}'..='\u{6ff}' | '\u{870}'..='\u{8ff}')
      or (unicode.is_default_ignorable(c) and c is '\u{200c}'..='\u{206f}'),
    c => "نظام تش{c}غيل",
  ) == []
}

test "a definite word and then an indefinite one are a sentence, and not a term" {
  expect mentioned(starter, each("الاسم مستخدم بالفعل", "اسمك مستخدم بالفعل")) == ["user"]
  expect mentioned(starter, "النظام تشغيله بطيء") == ["system", "running"]
  expect mentioned(starter, "ذاكرة التخزين مؤقت") == ["memory", "storage"]
  expect mentioned(starter, "الكلمة سر").is_empty()

  username = named(each("اسم مستخدم", "اسم المستخدم"), "username")
  expect mentioned([username], "الاسم مستخدم بالفعل").is_empty()
  expect mentioned([named("الذاكرة المؤقتة", "cache")], "الذاكرة مؤقتة").is_empty()
}

test "a term is found wherever Arabic puts its articles" {
  (text, english) = each(
    ("اسم مستخدم", "username"),
    ("باسم المستخدم", "username"),
    ("اسم مستخدمك", "username"),
    ("النسخة الاحتياطية", "backup"),
    ("نسختك الاحتياطية", "backup"),
    ("نظامي تشغيل", "operating system"),
    ("الغير صالح", "invalid"),
    ("الباك أب", "backup"),
    ("والتايم أوت", "timeout"),
    ("الـoperating system", "operating system"),
  )

  expect mentioned(starter, text) == [english]
}

test "a word that can't take the article, or that the glossary writes without it, needs none" {
  (term, text) = each(
    ("تحقق من الهوية", "التحقق من الهوية"),
    ("قابل للتنفيذ", "القابل للتنفيذ"),
    ("واي فاي", "بالواي فاي"),
    ("الملف مفقود", "والملف مفقود"),
  )

  expect mentioned([named(term, "it")], text) == ["it"]
}

test "a message uses C++ or C# only where it has their signs" {
  entries = [named("سي بلس بلس", "C++"), named("سي شارب", "C#")]
  expect mentioned(entries, "تعذّر فتح main.c").is_empty()
  expect mentioned(entries, "من C# إلى الـC++17") == ["C#", "C++"]
  expect mentioned(entries, "مكتوب بالـC#10") == ["C#"]
}

test "a name's other signs have to be in the message too" {
  (name, using, lacking) = each(
    (".NET", "ثبّت الـ.NET 8", "net, example.net"),
    ("--force", "git push --force", "force -force"),
    ("A*", "(a*)", "a, a*b"),
    ("I/O", "خطأ I / O", "I O, I-O, I/\nO"),
    ("Node.js", "بالـnode.js.", "node js, node/js"),
  )

  expect mentioned([named("مصطلح", name)], using) == [name]
  expect mentioned([named("مصطلح", name)], lacking).is_empty()
}

test "a name's quotes, brackets and closing punctuation can be left out" {
  term = each("حفظ باسم...", "«حفظ باسم»", "حفظ (باسم)", "حفظ-باسم؟")
  expect mentioned([named(term, "save as")], each(term, "حفظ باسم")) == ["save as"]
}

test "a term that was entered with the article is found without it" {
  entries = [Entry { term: "كلمة المرور", english: "password", subject: "Security" }]
  expect mentioned(entries, each("كلمة المرور", "بكلمة مرورك", "كلمات المرور")) == ["password"]
}

test "a plural with its adjective, or an article after ل, is found only once it's listed" {
  (term, form, text) = each(
    ("ملف مؤقت", "ملفات مؤقتة", "الملفات المؤقتة"),
    ("قابل لتنفيذ", "قابل للتنفيذ", "القابل للتنفيذ"),
  )

  expect mentioned([named(term, "it")], text).is_empty()
  expect mentioned([Entry { ..named(term, "it"), forms: [form] }], text) == ["it"]
}

test "every example in the starter glossary uses its own term" {
  for entry in starter {
    expect (entry.example, mentioned([entry], entry.example).is_empty()) == (entry.example, false)
  }
}

test "a word isn't warned of if the entry's own term fits as well" {
  index = Index.of([Entry { ..named("معامل", "parameter"), avoid: ["معاملة"] }])
  (text, avoided) = each(("المعاملات", none), ("المعاملة", some("معاملة")))
  expect mentions(index, Passage.of(text)).map(it => it.avoided_for(0)) == [avoided]
}

test "a message's English plurals are listed, and the longest name still wins" {
  expect mentioned(starter, "3 files on 2 operating systems") == ["file", "operating system"]
  expect mentioned(starter, "file extensions") == ["file extension"]
  expect mentioned(starter, "فشلت الـqueries على الـservers") == ["failure", "query", "server"]
}

test "any word of a name may be an English plural, whatever is around it" {
  (name, text) = each(
    ("point of failure", "points of failure"),
    ("point of failure", "Points-of-failures"),
    ("ملف log", "ملفات الـlogs"),
    ("الـAPI", "APIs"),
    ("اتصال بالـserver", "الاتصال بالـservers"),
    (".dll", "ملفات .DLLs"),
  )

  expect mentioned([named(name, "it")], text) == ["it"]
}

test "a dual or a plural starts a longer term, with or without the dots of its ي" {
  ya = each("ي", "ى")
  expect mentioned(starter, "بين نظام{ya} تشغيل") == ["operating system"]
  expect mentioned(starter, "لا يمكن دمج قاعدت{ya} بيانات") == ["merge", "database"]
  expect mentioned(starter, "كلمت{ya} مرور") == ["password"]
}

// Where each of a message's terms starts, and the starter entries that are listed for it.
fn listed(text: Str) -> List<(Size, List<Size>)> {
  mentions(starter_index, Passage.of(unshaped(text)))
    .map(mention => (mention.occurrence.first_word, mention.entries()))
}

test "a message lists the same terms whether any word of any name ends in ي or ى" {
  before = each("", "ول", "بال")
  for name in starter_index.names {
    words = name.text.split_text(" ").map(word => "{word}")
    for at, word in words {
      start = before + (words[..at].list() + [word.replace("ة", "ت")]).join(" ")
      rest = words[at + 1..].join(" ")
      expect (start, listed("{start}ى {rest}")) == (start, listed("{start}ي {rest}"))
    }
  }
}

test "a ھ is a ه, in a stem and in a pronoun" {
  ha = each("ه", "\u{6be}")
  expect mentioned(starter, "جدّد الش{ha}ادة قبل انت{ha}اء صلاحيت{ha}ا")
    == ["certificate", "permission / validity"]
}

// Each letter that has another code, with that code and then its shapes.
const look_alikes: List<(Text, Text)> = [
  ("ه", "\u{6be}\u{fbaa}\u{fbab}\u{fbac}\u{fbad}"),
  ("ك", "\u{6a9}\u{fb8e}\u{fb8f}\u{fb90}\u{fb91}"),
  ("ي", "\u{6cc}\u{fbfc}\u{fbfd}\u{fbfe}\u{fbff}"),
  ("ا", "\u{671}\u{fb50}\u{fb51}"),
]

test "a message lists the same terms with any look-alike letter, in any of its shapes" {
  (letter, others) = look_alikes[each(0..4)]
  for entry in starter {
    expected = listed(entry.example)
    for other in others.chars {
      text = entry.example.replace(letter, "{other}")
      expect (text, listed(text)) == (text, expected)
    }
  }
}

test "a glossary with look-alike letters is the same glossary, whether it's imported or saved" {
  (letter, others) = look_alikes[each(0..4)]
  codes = others.char_list()
  entries = if each(true, false) {
    read(write(starter).replace(letter, "{codes[1]}"))
  } else {
    json.decode<Glossary>(json.encode(starter).replace(letter, "{codes[0]}")).entries
  }

  index = Index.of(entries)
  for at, entry in starter {
    expect entries[at].is_twin_of(entry) and entries[at].roots == entry.roots
    expect mentions(index, Passage.of(entry.example)).map(it => it.entries())
      == listed(entry.example).map(it => it.1)
  }
}

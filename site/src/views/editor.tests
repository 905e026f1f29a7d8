import json
import test_tabs { BrowserTab, css, open_tab, role }
import ../helpers { open_glossary, open_sheet, results, search_for, two_terms, verb_sheet }
import ../rules/entry { Entry }

with test_tabs

fn start_adding_container() -> BrowserTab {
  tab = search_for("والحاوية")
  tab.click("Add حاوية to the glossary")
  tab
}

fn is_editing(tab: BrowserTab) -> Bool { tab.count(css("dialog.editor")) == 1 }

const alert = "dialog [role=alert]"

fn alerts(tab: BrowserTab) -> List<Text> { tab.texts(css(alert)) }

test "a stem can be added, and is then found in any form, even after a reload" {
  tab = start_adding_container()
  expect tab.value("Agreed term") == "حاوية"
  tab.type("English", "container")
  tab.click("Add the root ح و ي")
  expect tab.value("Roots") == "ح و ي" and tab.count(css(".suggestions button")) == 0
  tab.type("Subject", "sys")
  tab.click(role(:option, "System"))
  tab.click("Save")
  expect results(tab) == ["container", "content"]

  tab.reload()
  tab.type("Word or message", "لحاوياتنا")
  expect results(tab) == ["container", "content"]
  expect tab.texts(css(".entry .subject")) == ["System", "Data"]
}

test "a term's roots are suggested from what follows its ال" {
  tab = open_tab("/?tab=glossary")
  tab.click("Add a term")
  tab.type("Agreed term", "الاتصال")
  expect tab.texts(css(".suggestions button")) == ["و ص ل", "ت ص ل"]
}

test "the term's hint, if it's followed, avoids a wrong guess about the article" {
  (term, query, is_found) = each(
    ("الكاش", "للكاش", false),
    ("كاش", "للكاش", true),
    ("الزامي", "زامي", true),
    ("إلزامي", "زامي", false),
  )

  tab = open_glossary("[]")
  tab.click("Add a term")
  expect tab.texts(css(".editor label"))[0]
    == "Agreed term Leave off its opening article, and write any hamza."

  tab.type("Agreed term", term)
  tab.type("English", "new")
  tab.click("Save")
  tab.visit("/?q={query}")
  expect results(tab).has("new") == is_found
}

test "a mistake is explained, and what was typed is kept" {
  tab = start_adding_container()
  tab.click("Save")
  expect alerts(tab) == ["Give the term's English name."]
  tab.type("English", "container")
  expect alerts(tab).is_empty()
  tab.type("Roots", "حو")
  tab.click("Save")
  expect tab.has_text(css(alert), "isn't a root")
  expect tab.value("English") == "container"
}

test "the form refuses an adjective of several words, and avoiding the entry's own verb" {
  (english, field, text, reason) = each(
    ("encryption", "Adjectives", "غير مشفّر", "is more than one word. An adjective is one word"),
    ("deletion", "Words to avoid", "يحذف", "is this entry's own term, form, verb or adjective"),
  )

  tab = open_sheet(verb_sheet)
  before = tab.stored(:local, "glossary")
  tab.click("Edit {english}")
  tab.type(field, text)
  tab.click("Save")
  expect tab.has_text(css(alert), "“{text}” {reason}")
  expect tab.stored(:local, "glossary") == before
}

test "verbs and adjectives from two tabs are both kept, and the card lists them" {
  (one, other) = (search_for("ملف"), search_for("ملف"))
  one.click("Edit file")
  other.click("Edit file")
  one.type("Verbs", "لفّ, يلفّ")
  other.type("Adjectives", "ملفوف")
  (first, second) = each((one, other), (other, one))
  first.click("Save")
  second.click("Save")
  second.click("Save")
  first.reload()
  expect first.texts(css(".entry .verbs")) == ["Verbs لفّ، يلفّ"]
  expect first.texts(css(".entry .adjectives")) == ["Adjectives ملفوف"]
}

test "an edit can't turn an entry into a copy of another" {
  tab = search_for("خادم")
  tab.click("Edit service")
  tab.type("Agreed term", "خادم")
  tab.type("English", "Server")
  tab.click("Save")
  expect tab.has_text(css(alert), "already has this term")
}

test "a direction mark doesn't make a new term of one that's there" {
  tab = open_tab("/?tab=glossary")
  tab.click("Add a term")
  tab.type("Agreed term", "\u{200f}ملف")
  tab.type("English", "fi\u{200e}le")
  tab.click("Save")
  expect alerts(tab) == ["The glossary already has this term with this English name."]
}

test "changing the agreed term changes the advice" {
  tab = search_for("السيرفر")
  tab.click("Edit server")
  tab.type("Agreed term", "مخدم")
  tab.type("Words to avoid", "سيرفر, خادم")
  tab.click("Save")
  tab.type("Word or message", "بالخادم")
  expect tab.texts(css(".advice")) == ["Write مخدم in place of خادم."]
  expect results(tab).count(name => name == "server") == 1
}

test "a half-filled form isn't thrown away without asking" {
  tab = start_adding_container()
  tab.type("English", "container")
  tab.press("escape")
  tab.click("Keep editing")
  expect tab.value("English") == "container"
  tab.click("Cancel")
  tab.click("Discard")
  expect not is_editing(tab)

  tab.click("Add حاوية to the glossary")
  expect is_editing(tab) and tab.value("English") == ""
  tab.press("escape")
  expect not is_editing(tab)
}

test "the browser asks before a reload throws away a half-filled form, and only then" {
  (english, is_saved, asked) = each(("", false, 0), ("container", false, 1), ("container", true, 0))
  tab = start_adding_container()
  tab.type("English", english)
  if is_saved { tab.click("Save") }
  tab.reload()
  expect tab.browser_messages().count(message => message == "Leave site?") == asked
}

test "a deletion can be undone" {
  tab = search_for("الأقراص")
  tab.click("Edit disk")
  tab.click("Delete")
  expect results(tab).is_empty()
  tab.click("Undo")
  expect results(tab) == ["disk"]
}

test "Undo doesn't overwrite an entry that was added again" {
  tab = search_for("قرص")
  tab.click("Edit disk")
  tab.click("Delete")
  tab.click("Add قرص to the glossary")
  tab.type("English", each("disk", "disk\u{200e}"))
  tab.type("Definition", "Newer.")
  tab.click("Save")
  tab.click("Undo")
  expect tab.texts(css(".entry .note")) == ["Newer."]
}

test "two tabs that edit at once keep both changes" {
  (one, other) = (search_for("ملف"), search_for("قرص"))
  one.click("Edit file")
  other.click("Edit disk")
  one.type("English", "document file")
  other.type("English", "drive")
  one.click("Save")
  other.click("Save")
  one.type("Word or message", "ملف القرص")
  expect one.texts(css(".gloss")) == ["document file", "drive"]
}

test "two tabs that edit one entry keep both changes" {
  (one, other) = (search_for("ملف"), search_for("ملف"))
  one.click("Edit file")
  other.click("Edit file")
  one.type("Definition", "From one tab.")
  other.type("Other forms", "أضابير")
  one.click("Save")
  other.click("Save")
  expect one.texts(css(".entry .note")) == ["From one tab."]
  expect other.has_text(css(alert), "Another tab has changed this entry")

  other.click("Save")
  expect one.texts(css(".entry .note")) == ["From one tab."]
  expect one.texts(css(".entry .forms")) == ["Also أضابير"]
}

test "a field that both tabs changed keeps what was typed, and is only saved when asked again" {
  (one, other) = (search_for("ملف"), search_for("ملف"))
  other.click("Edit file")
  other.type("Definition", "Mine.")
  for note in ["First.", "Second."] {
    one.click("Edit file")
    one.type("Definition", note)
    one.click("Save")
    other.click("Save")
    expect one.texts(css(".entry .note")) == [note] and other.value("Definition") == "Mine."
  }

  other.click("Save")
  expect one.texts(css(".entry .note")) == ["Mine."]
}

const gone_warning = "This entry was renamed or deleted elsewhere. Saving now adds a new one."

fn saved_entries(tab: BrowserTab) -> List<Entry> {
  json.decode<List<Entry>>(tab.stored(:local, "glossary") else panic("something was saved"))
}

fn edit_server() -> BrowserTab {
  tab = search_for("server")
  tab.click("Edit server")
  tab
}

test "an older form warns before it brings back a term that's been replaced" {
  (one, other) = (edit_server(), edit_server())
  other.type("Agreed term", "ملقم")
  other.type("Words to avoid", "سيرفر، خادم")
  other.click("Save")
  one.type("Definition", "Mine.")
  one.click(each("Save", "Delete"))
  expect alerts(one) == [gone_warning] and one.value("Definition") == "Mine."
  expect saved_entries(one).size == 127 and saved_entries(one).any(it => it.term == "ملقم")

  one.click("Save")
  expect not is_editing(one) and saved_entries(one).size == 128
}

test "an older form warns before it brings back an entry that's been deleted" {
  (one, other) = (edit_server(), edit_server())
  other.click("Delete")
  one.click("Save")
  expect alerts(one) == [gone_warning] and saved_entries(one).size == 126
  one.click("Save")
  expect not is_editing(one) and saved_entries(one).size == 127
}

test "the warning stays while the form is corrected, and the usual rules for adding apply" {
  (one, other) = (edit_server(), edit_server())
  other.type("English", "host server")
  other.click("Save")
  one.type("English", "host server")
  one.click("Save")
  expect alerts(one) == [gone_warning] and one.is_focused(css(alert))
  one.click("Save")
  expect alerts(one) == [gone_warning, "The glossary already has this term with this English name."]
  one.type("English", "web server")
  expect alerts(one) == [gone_warning]
  one.click("Delete")
  expect alerts(one) == [gone_warning] and saved_entries(one).size == 127
  one.click("Save")
  expect saved_entries(one).size == 128
}

type Typing = nothing | term | english | definition

data Turn { is_first_tab: Bool, typing: Typing, is_delete: Bool }

type Turns = List<Turn> where it.size <= 6

test "whatever two tabs do, an edit adds only after a warning, and no press is lost" (
  turns: Turns,
) {
  set_time_limit(120s)
  tabs = [open_glossary(two_terms), open_tab("/?tab=glossary")]
  for number, turn in turns {
    if saved_entries(tabs[0]).is_empty() { return }
    for tab in tabs {
      if not is_editing(tab) { tab.click(css("tbody tr:first-child [data-tip=Edit]")) }
    }

    tab = tabs[if turn.is_first_tab { 0 } else { 1 }]
    match turn.typing {
      :term => tab.type("Agreed term", "مصطلح {number}")
      :english => tab.type("English", "a name {number}")
      :definition => tab.type("Definition", "Note {number}.")
      :nothing => {}
    }

    (before, was_warned) = (saved_entries(tab), alerts(tab).has(gone_warning))
    tab.click(if turn.is_delete { "Delete" } else { "Save" })
    if is_editing(tab) {
      expect saved_entries(tab) == before and not alerts(tab).is_empty()
    } else {
      growth = if turn.is_delete { -1 } else if was_warned { 1 } else { 0 }
      expect saved_entries(tab).size == before.size + growth
    }
  }
}

test "the page doesn't say Saved when the browser wouldn't save" {
  is_full = each(false, true)
  tab = search_for("ملف")
  tab.set_storage_full(is_full)
  tab.click("Edit file")
  tab.type("Definition", "Changed.")
  tab.click("Save")
  expect tab.is_visible("Saved “file”.") == not is_full
  expect tab.screen().contains("couldn't be saved") == is_full
}

test "deleting an entry ends the warning about a damaged glossary" {
  tab = search_for("server")
  tab.store(:local, "glossary", "[1")
  tab.reload()
  expect tab.is_visible("Download what was saved")
  tab.click("Edit server")
  tab.click("Delete")
  expect not tab.is_visible("Download what was saved") and saved_entries(tab).size == 126
}

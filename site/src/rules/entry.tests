const server = Draft { term: "خادم", english: "server" }

test "a draft is tidied into an entry" {
  draft = Draft {
    term: "  قاعدة \n بيانات ",
    english: "database ",
    roots: "ق ع د، بين, قعد",
    forms: "قواعد بيانات؛ ،",
    avoid: "داتابيز, داتا بيز",
  }

  expect draft.entry() == Entry {
    term: "قاعدة بيانات",
    english: "database",
    subject: "General",
    roots: ["قعد", "بين"],
    forms: ["قواعد بيانات"],
    avoid: ["داتابيز", "داتا بيز"],
  }

  expect draft.entry().draft().entry() == draft.entry()
}

test "a draft that couldn't be found, or that contradicts itself, is refused" {
  expect Draft { ..server, term: " ـ؟ " }.entry() fails Problem.no_term
  expect Draft { ..server, english: "" }.entry() fails Problem.no_english
  expect Draft { ..server, roots: "خدم، خد" }.entry() fails Problem.bad_root("خد")
  expect Draft { ..server, avoid: "خادِم" }.entry() fails Problem.avoids_itself("خادِم")
}

test "a direction mark doesn't let an entry avoid its own term" {
  (term, avoid) = each(("\u{200f}خادم", "خادم"), ("خادم", "\u{200f}خادم"))
  expect Draft { ..server, term, avoid }.entry() fails Problem.avoids_itself(avoid)
}

test "twins have the same term and the same English name, however they're spelled" {
  expect server.entry().is_twin_of(Draft { term: "خادِم", english: "Server" }.entry())
  expect not server.entry().is_twin_of(Draft { term: "خادم", english: "daemon" }.entry())
  expect not server.entry().is_twin_of(Draft { term: "مخدم", english: "server" }.entry())
}

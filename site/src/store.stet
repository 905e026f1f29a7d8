// The glossary that this browser keeps.
import storage
import ./rules/index { Index }
import ./rules/sheet { starter }

live saved = storage.slot("glossary", starter)

pub live glossary = @saved.value
pub live lookup = Index.of(@glossary.entries)

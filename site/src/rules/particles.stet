// The small words that Arabic attaches to a stem, the English plural, and how spelling changes
// where they meet it.

// The places in a word, in the order that they're written.
pub type Role =
  | conjunction
  | preposition
  | future
  | purpose
  | article
  | person
  | stem
  | feminine
  | ending
  | verb_ending
  | english_ending
  | pronoun

pub fn Role.is_suffix(self) -> Bool {
  self is :feminine | :ending | :verb_ending | :english_ending | :pronoun
}

// These are a verb's own. The future isn't, since it's also peeled off a form such as يتعذر.
pub fn Role.marks_a_verb(self) -> Bool { self is :purpose | :person | :verb_ending }

pub table Particle | text: Str | role: Role      | meaning: Str {
  wa               | "و"       | :conjunction    | "and"
  fa               | "ف"       | :conjunction    | "so"
  bi               | "ب"       | :preposition    | "with"
  li               | "ل"       | :preposition    | "for"
  ka               | "ك"       | :preposition    | "as"
  sa               | "س"       | :future         | "will"
  so_that          | "ل"       | :purpose        | "to, so that"
  al               | "ال"      | :article        | "the"
  he               | "ي"       | :person         | "he, it, they"
  she              | "ت"       | :person         | "she, it, you"
  we               | "ن"       | :person         | "we"
  i                | "أ"       | :person         | "I"
  command          | "ا"       | :person         | "a command, or I"
  feminine         | "ة"       | :feminine       | "feminine"
  aat              | "ات"      | :ending         | "plural"
  uun              | "ون"      | :ending         | "plural"
  iin              | "ين"      | :ending         | "plural or two"
  aan              | "ان"      | :ending         | "two"
  an               | "ا"       | :ending         | "object case"
  past_t           | "ت"       | :verb_ending    | "she, it, I, you"
  past_taa         | "تا"      | :verb_ending    | "they (two, feminine)"
  past_aa          | "ا"       | :verb_ending    | "they (two)"
  past_naa         | "نا"      | :verb_ending    | "we"
  past_tum         | "تم"      | :verb_ending    | "you (plural)"
  verb_uu          | "وا"      | :verb_ending    | "they, you (plural)"
  present_uun      | "ون"      | :verb_ending    | "plural"
  present_aan      | "ان"      | :verb_ending    | "two"
  present_iin      | "ين"      | :verb_ending    | "you (feminine)"
  s                | "s"       | :english_ending | "plural"
  es               | "es"      | :english_ending | "plural"
  ies              | "ies"     | :english_ending | "plural"
  my               | "ي"       | :pronoun        | "my"
  me               | "ني"      | :pronoun        | "me"
  our              | "نا"      | :pronoun        | "our"
  your             | "ك"       | :pronoun        | "your"
  your_two         | "كما"     | :pronoun        | "your (two)"
  your_plural      | "كم"      | :pronoun        | "your (plural)"
  your_feminine    | "كن"      | :pronoun        | "your (feminine)"
  his              | "ه"       | :pronoun        | "its, his"
  her              | "ها"      | :pronoun        | "its, her, their"
  their_two        | "هما"     | :pronoun        | "their (two)"
  their            | "هم"      | :pronoun        | "their"
  their_feminine   | "هن"      | :pronoun        | "their (feminine)"
}

// A change to the end of a piece. It's `written` in the word, and `restored` when it stands alone.
pub table Seam    | written: Str | restored: Str | reason: Str {
  unchanged       | ""           | ""            | ""
  short_article   | "ل"          | "ال"          | "The article loses its alef after ل."
  silent_article  | ""           | "ال"          | "The article isn't written between ل and another ل."
  opened_ta       | "ت"          | "ة"           | "A final ة opens into ت when something follows it."
  dropped_ta      | ""           | "ة"           | "A final ة gives way to the plural ending."
  tall_alef       | "ا"          | "ى"           | "A final ى is written as an alef before a pronoun."
  alef_before_ta  | "ا"          | "ى"           | "A final ى is written as an alef before the feminine ending."
  hamza_on_waw    | "اؤ"         | "اء"          | "A final hamza takes a seat before a pronoun."
  hamza_on_ya     | "ائ"         | "اء"          | "A final hamza takes a seat before a pronoun."
  alef_to_waw     | "ؤ"          | "أ"           | "A final hamza changes its seat before a suffix."
  alef_to_ya      | "ئ"          | "أ"           | "A final hamza changes its seat before a suffix."
  hamza_on_alef   | "أ"          | "ء"           | "A final hamza takes a seat before a suffix."
  madda_for_alef  | "آ"          | "أ"           | "A final hamza and the ending's alef make one آ."
  madda_for_hamza | "آ"          | "ء"           | "A final hamza and the ending's alef make one آ."
  madda_for_ta    | "آ"          | "أة"          | "The ة goes, and the hamza and the alef make one آ."
  short_dual      | "ن"          | "ان"          | "The ending's alef is in the آ before it."
  short_plural    | "ت"          | "ات"          | "The ending's alef is in the آ before it."
  dropped_nun     | ""           | "ن"           | "The ending loses its ن when an owner follows."
  dotless_iin     | "ى"          | "ين"          | "The ending loses its ن when an owner follows, and often its dots."
  dotless_ya      | "ى"          | "ي"           | "A final ي is often written without its dots."
  dotless_ta      | "ه"          | "ة"           | "A final ة is often written without its dots."
  dropped_alef    | ""           | "ى"           | "A final ى drops before a verb's ending."
  dropped_ya      | ""           | "ي"           | "A final ي drops before a verb's ending."
  bare_waw        | "و"          | "وا"          | "The ending loses its alef before a pronoun."
  added_waw       | "و"          | ""            | "The ending gains a و before a pronoun."
  stray_hamza     | "إ"          | "ا"           | "A command's alef is often written with a hamza."
  dropped_y       | ""           | "y"           | "A final y gives way to the plural ending."
}

// The ways in which a particle can be written.
pub table Particle.seams(self) -> List<Seam> {
  :al          => [:unchanged, :short_article, :silent_article]
  :feminine    => [:unchanged, :dotless_ta, :opened_ta]
  :aat         => [:unchanged, :short_plural]
  :aan         => [:unchanged, :dropped_nun, :short_dual]
  :uun         => [:unchanged, :dropped_nun]
  :iin         => [:unchanged, :dropped_nun, :dotless_iin]
  :command     => [:unchanged, :stray_hamza]
  :past_tum    => [:unchanged, :added_waw]
  :verb_uu     => [:unchanged, :bare_waw]
  :present_aan => [:unchanged, :short_dual]
  :my or :me   => [:unchanged, :dotless_ya]
  else         => [:unchanged]
}

pub const stem_seams: List<Seam> = [
  :opened_ta, :dropped_ta, :tall_alef, :hamza_on_waw, :hamza_on_ya, :alef_to_waw, :alef_to_ya,
  :hamza_on_alef, :madda_for_alef, :madda_for_hamza, :madda_for_ta, :alef_before_ta,
]

// A verb has no ة to change, but it may lose a weak letter.
pub const verb_seams: List<Seam> = [
  :tall_alef, :hamza_on_waw, :hamza_on_ya, :alef_to_waw, :alef_to_ya, :hamza_on_alef,
  :madda_for_alef, :madda_for_hamza, :dropped_alef, :dropped_ya,
]

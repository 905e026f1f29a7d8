// Draws text that may be Arabic, Latin or both.
import ../rules/highlight { Mark, Run, runs_of, would_fuse }
import ../rules/passage { direction_of }

// The text is set apart from what's around it, so neither can change the other's order.
pub view Phrase(text: Str, marks: [Mark] = []) {
  direction = direction_of(text)

  <bdi dir={direction} class.arabic={direction == "rtl"} lang={if direction == "rtl" { "ar" }}>
    <Runs runs={runs_of(text, marks)}/>
  </bdi>
}

// These are plain inline elements, so letters join across them, and the browser orders them as it
// would the bare text.
pub view Runs(runs: [Run]) {
  for i, run in runs key i {
    is_after_lam = i > 0 and would_fuse(runs[i - 1], run)
    if run.tone is some(tone) {
      <mark class="tone-{tone.name}" class.after-lam={is_after_lam}>{run.text}</mark>
    } else {
      <span class.after-lam={is_after_lam}>{run.text}</span>
    }
  }
}

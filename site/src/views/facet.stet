import ../rules/ranking { Choice }

// A list of values with their counts. Pressing one narrows the results, and pressing it again
// doesn't.
pub view Facet(title: Str, choices: List<Choice<Text>>, edit chosen: Text?, label: view(Text)) {
  if choices.is_empty() { return }
  <div class="facet" role="group" aria-label={title}>
    <h3 class="caption">{title}</h3>
    for choice in choices key choice.value {
      is_chosen = @chosen == choice.value
      <button
        class="plain"
        aria-pressed={is_chosen}
        disabled={choice.count == 0 and not is_chosen}
        on.click={@chosen = if is_chosen { none } else { choice.value }}
      >
        <span class="value">label(choice.value)</span>
        " "
        <span class="count">"{choice.count}"</span>
      </button>
    }
  </div>
}

// The readings of the searched word. Those that find something are also the facet that picks one.
import icons { Icon }
import ../rules/grammar { PartOfSpeech }
import ../rules/ranking { Choice }
import ../rules/reading { Reading }
import ../rules/roots { spaced }
import ../rules/search { Search }
import ./editor { add_entry }
import ./reading_view { ReadingView }
import ./text { Phrase }

pub view Readings(found: Search, choices: List<Choice<Size>>, edit chosen: Size?) {
  // Almost any word could be cut as a verb or an adjective, so only a noun's failures are listed.
  live fruitless = List
    .filled_by(found.readings.size, number => number)
    .filter(number => not choices.any(it => it.value == number))
    .filter(number => PartOfSpeech.noun.takes(found.readings[number]))

  <section class="readings" aria-label="Readings">
    if not choices.is_empty() {
      <h3 class="caption">
        if choices.size == 1 { "Reading" } else { "Readings · pick one to narrow" }
      </h3>
    }
    <div class="offered">
      for choice in choices key choice.value {
        is_chosen = @chosen == choice.value
        <button
          class="plain sheet choice"
          aria-pressed={is_chosen}
          disabled={choice.count == 0 and not is_chosen}
          on.click={@chosen = if is_chosen { none } else { choice.value }}
        >
          <ReadingView
            reading={found.readings[choice.value]}
            meaning={found.meaning_of(choice.value) else "stem"}
          />
          <Guesses found={found} reading={choice.value}/>
          <span class="count">{choice.count.with_noun("entry", "entries")}</span>
        </button>
      }
    </div>
    if not found.has_own_entry() {
      <div class="additions">
        for choice in choices key choice.value {
          <AddButton reading={found.readings[choice.value]}/>
        }
      </div>
    }
    if not @fruitless.is_empty() {
      <details open={choices.is_empty()}>
        <summary>{summary(@fruitless.size, choices.is_empty())}</summary>
        <ul class="fruitless">
          for number in @fruitless {
            reading = found.readings[number]
            <li>
              <ReadingView reading={reading} meaning="stem"/>
              <AddButton reading={reading}/>
            </li>
          }
        </ul>
      </details>
    }
  </section>
}

view AddButton(reading: Reading) {
  stem = reading.stem.text()

  // The stem is added as a term, which no other kind of reading would find.
  if not PartOfSpeech.noun.takes(reading) { return }
  <button class="small" aria-label="Add {stem} to the glossary" on.click={add_entry(term: stem)}>
    <Icon name={icons.plus}/>
    <span>"Add " <Phrase text={stem}/></span>
  </button>
}

fn summary(count: Int, is_all: Bool) -> Text {
  if is_all { return "Tried {count.with_noun("reading", "readings")}" }
  count.with_noun("other reading finds nothing", "other readings find nothing")
}

view Guesses(found: Search, reading: Size) {
  for kinship in found.kinships if kinship.reading == reading key kinship.root {
    if kinship.guessed_from is some(pattern) {
      <span class="guess">
        "Not in the glossary. The pattern " <Phrase text={pattern}/> " suggests the root "
        <Phrase text={spaced(kinship.root)}/> "."
      </span>
    }
  }
}

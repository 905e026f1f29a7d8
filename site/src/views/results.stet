import ../rules/matches { Match, Tier }
import ../rules/ranking { Filter, count_for, rank, reading_choices, root_choices, subject_choices }
import ../rules/roots { spaced }
import ../rules/search { Search }
import ./entry_card { EntryCard }
import ./facet { Facet }
import ./readings { Readings }
import ./text { Phrase }

table heading(tier: Tier) -> Str {
  :exact    => "Exact matches"
  :peeled   => "After peeling"
  :partial  => "Sharing a word"
  :relative => "Relatives by root"
}

// `searched` is the word or the term as it was typed.
pub view Results(found: Search, searched: Str) {
  var filter = Filter {}
  live ranked = rank(found.matches, @filter)
  live total = count_for(found.matches, Filter {})

  <div class="results">
    <header>
      <h2><Phrase text={searched}/></h2>
      <p role="status">{tally(@ranked.size, @total)}</p>
      if @filter != Filter {} {
        <button class="link" on.click={@filter = Filter {}}>"Clear filters"</button>
      }
    </header>
    <Readings
      found={found}
      choices={reading_choices(found.matches, @filter)}
      chosen={edit @filter.reading}
    />
    if @total > 0 {
      <div class="narrowed">
        <aside aria-label="Filters">
          <Facet
            title="Subject"
            choices={subject_choices(found.matches, @filter)}
            chosen={edit @filter.subject}
          >
            view label(subject) { <Phrase text={subject}/> }
          </Facet>
          <Facet
            title="Root"
            choices={root_choices(found.matches, @filter)}
            chosen={edit @filter.root}
          >
            view label(root) { <Phrase text={spaced(root)}/> }
          </Facet>
        </aside>
        <div class="tiers">
          for tier in Tier.all {
            <TierList tier={tier} matches={@ranked.filter(it => it.tier == tier)}/>
          }
        </div>
      </div>
    }
  </div>
}

fn tally(shown: Int, total: Int) -> Text {
  if total == 0 { return "Nothing in the glossary matches this word." }
  entries = total.with_noun("entry", "entries")
  if shown == total { entries } else { "{shown} of {entries}" }
}

view TierList(tier: Tier, matches: List<Match>) {
  if matches.is_empty() { return }
  <section class="tier-{tier.name}">
    <h3 class="caption">{heading(tier)}</h3>
    <ul>
      for found in matches key found.position { <EntryCard found={found}/> }
    </ul>
  </section>
}

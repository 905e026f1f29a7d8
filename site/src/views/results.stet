import ../rules/matches { Match, Tier }
import ../rules/ranking { Filter, rank }
import ../rules/search { Search }
import ./entry_card { EntryCard }

table heading(tier: Tier) -> Str {
  :exact    => "Exact matches"
  :peeled   => "After peeling"
  :partial  => "Sharing a word"
  :relative => "Relatives by root"
}

pub view Results(found: Search) {
  live ranked = rank(found.matches, Filter {})

  <div class="tiers">
    for tier in Tier.all {
      <TierList tier={tier} matches={@ranked.filter(it => it.tier == tier)}/>
    }
  </div>
}

view TierList(tier: Tier, matches: List<Match>) {
  if matches.is_empty() { return }
  <section class="tier-{tier.name}">
    <h3 class="caption">{heading(tier)}</h3>
    <ul>
      for found in matches key found.position { <EntryCard found={found}/> }
    </ul>
  </section>
}

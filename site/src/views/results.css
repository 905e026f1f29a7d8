.tiers { display: grid; gap: 1.5rem; align-content: start; }

section { display: grid; gap: 0.6rem; }

ul { display: grid; gap: 0.75rem; margin: 0; padding: 0; list-style: none; }

.tier-partial ul, .tier-relative ul {
  grid-template-columns: repeat(auto-fill, minmax(min(20rem, 100%), 1fr));
}

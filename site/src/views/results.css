.results { display: grid; grid-template-columns: minmax(0, 1fr); gap: 1rem; }

header { display: flex; flex-wrap: wrap; align-items: baseline; gap: 0.2rem 1rem; }
h2 { min-width: 0; margin: 0; font-size: 1.6rem; font-weight: 400; overflow-wrap: anywhere; }
header p { margin: 0; color: var(--muted-foreground); }

.narrowed { display: grid; grid-template-columns: 10.5rem minmax(0, 1fr); gap: 1.2rem 2rem; margin-top: 0.5rem; }

aside { display: grid; gap: 1.5rem; align-content: start; }

.tiers { display: grid; gap: 1.5rem; align-content: start; }

section { display: grid; gap: 0.6rem; }

ul { display: grid; gap: 0.75rem; margin: 0; padding: 0; list-style: none; }

.tier-partial ul, .tier-relative ul {
  grid-template-columns: repeat(auto-fill, minmax(min(20rem, 100%), 1fr));
}

@media (max-width: 46rem) {
  .narrowed { grid-template-columns: minmax(0, 1fr); }
  aside { gap: 0.5rem; }
}

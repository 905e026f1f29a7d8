.welcome { display: grid; gap: 1.8rem; }

section { display: grid; gap: 0.7rem; }

.hero {
  --piece-size: clamp(1.35rem, 4.6vw, 2.4rem);
  grid-template-columns: repeat(auto-fit, minmax(min(22rem, 100%), 1fr));
  align-items: center;
  gap: 1.5rem 2rem;
  padding: clamp(1.1rem, 3vw, 2.2rem);
}

.hero h2 { margin: 0 0 0.7rem; font-size: clamp(1.4rem, 4vw, 1.9rem); line-height: 1.2; }
.hero p { margin: 0; color: var(--muted-foreground); font-size: 1.05rem; line-height: 1.65; }

ul { display: grid; gap: 0.6rem; margin: 0; padding: 0; list-style: none; }
.examples { grid-template-columns: repeat(auto-fill, minmax(min(18rem, 100%), 1fr)); }
.families { grid-template-columns: repeat(auto-fill, minmax(min(14rem, 100%), 1fr)); }

li { display: grid; min-width: 0; }

a { display: grid; gap: 0.15rem; min-width: 0; padding: 0.65rem 1rem; color: inherit; text-decoration: none; }
a:hover { border-color: var(--primary); }

small { color: var(--muted-foreground); font-size: 0.85rem; }

.examples a { text-align: center; }
.query { overflow: hidden; font-size: 1.25rem; line-height: 1.8; text-overflow: ellipsis; white-space: nowrap; }

.families a { align-content: start; }
.root { color: var(--root); font-size: 1.25rem; }

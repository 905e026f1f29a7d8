.screen { display: grid; grid-template-columns: minmax(0, 1fr); gap: 1rem; }

header { display: flex; flex-wrap: wrap; align-items: center; justify-content: space-between; gap: 0.75rem; }
h2, hgroup p { margin: 0; }
hgroup p { color: var(--muted-foreground); }

.entries {
  display: grid;
  grid-template-columns: minmax(0, 1fr);
  gap: 0.75rem;
  padding: clamp(0.6rem, 2vw, 1.1rem);
  background: var(--background);
}

.english { font-weight: 600; }
.term { font-size: 1.15rem; text-decoration: none; }
.term:hover { text-decoration: underline; }
.roots { color: var(--root); }

.editor { width: min(42rem, 100vw - 1.5rem); max-width: none; }

form { max-width: none; }
h2 { margin: 0; }

.fields {
  display: grid;
  grid-template-columns: repeat(auto-fit, minmax(min(16rem, 100%), 1fr));
  align-items: start;
  gap: 0.9rem 1.1rem;
}

.across { grid-column: 1 / -1; }

.fields :global(input) { width: 100%; height: 2.6rem; font-size: 1rem; }
.fields input.arabic { font-size: 1.15rem; }

.suggestions { display: flex; flex-wrap: wrap; align-items: center; gap: 0.35rem; margin: 0.35rem 0 0; }
.suggestions:empty { display: none; }
.suggestions small { color: var(--muted-foreground); }

.delete { margin-inline-end: auto; }

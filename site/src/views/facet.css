.facet { display: grid; gap: 0.15rem; }

h3 { margin-bottom: 0.45rem; }

button {
  display: flex;
  align-items: center;
  justify-content: space-between;
  gap: 0.6rem;
  padding: 0.35rem 0.65rem;
  border-radius: 8px;
  overflow-wrap: anywhere;
}

button:hover:enabled { background: var(--stem-wash); }
button[aria-pressed="true"]:enabled { background: var(--primary); color: var(--primary-foreground); }

.count { flex: none; font-size: 0.85rem; font-variant-numeric: tabular-nums; }

@media (max-width: 46rem) {
  .facet { display: flex; flex-wrap: wrap; align-items: center; gap: 0.35rem; }
  h3 { width: 4.5rem; margin: 0; }
  button { width: auto; border: 1px solid var(--rule); }
}

.readings { display: grid; gap: 0.6rem; }

.offered, .additions { display: flex; flex-wrap: wrap; gap: 0.75rem; }
.offered:empty, .additions:empty { display: none; }

.choice {
  display: grid;
  flex: 1 1 15rem;
  align-content: space-between;
  gap: 0.5rem;
  height: auto;
  padding: 1rem 1.2rem 0.7rem;
  text-align: center;
  white-space: normal;
}

.choice:hover:enabled { border-color: var(--primary); }
.choice[aria-pressed="true"] { border-color: var(--primary); box-shadow: 0 0 0 2px var(--primary); }

.count, .guess { color: var(--muted-foreground); font-size: 0.85rem; font-weight: 400; }

details { border: 0; padding: 0; }
summary { width: fit-content; color: var(--muted-foreground); font-size: 0.9rem; font-weight: 400; }

.fruitless {
  --piece-size: 1.15rem;
  display: flex;
  flex-wrap: wrap;
  gap: 0.6rem;
  margin: 0.6rem 0 0;
  padding: 0;
  list-style: none;
}

.fruitless li {
  display: grid;
  align-content: space-between;
  gap: 0.4rem;
  padding: 0.7rem 1rem;
  border: 1px dashed var(--rule);
  border-radius: 12px;
}

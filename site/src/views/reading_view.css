.reading { display: grid; gap: 0.4rem; min-width: 0; }

.tiles { display: flex; flex-wrap: wrap; justify-content: center; gap: 0.3rem; }

.tile { display: grid; justify-items: center; align-content: start; gap: 0.2rem; }

.piece {
  box-sizing: border-box;
  min-width: 100%;
  padding: 0.1em 0.5em 0.2em;
  border-radius: 8px;
  background: var(--particle-wash);
  color: var(--particle);
  font-size: var(--piece-size, 1.6rem);
  font-weight: 400;
  line-height: 1.6;
  text-align: center;
  overflow-wrap: anywhere;
}

.stem .piece { background: var(--stem-wash); color: var(--stem); }

.meaning {
  max-width: 9rem;
  padding-inline: 0.2rem;
  color: var(--muted-foreground);
  font-size: 0.8rem;
  font-weight: 400;
  text-align: center;
}

.stem .meaning { color: var(--stem); font-weight: 600; }

.difference {
  max-width: 24rem;
  margin-inline: auto;
  color: var(--muted-foreground);
  font-size: 0.85rem;
  font-weight: 400;
  text-align: center;
  overflow-wrap: anywhere;
}

.change { margin-inline-end: 0.3rem; color: var(--foreground); }
.typed, .read { font-size: 1.05rem; }

.message { display: grid; grid-template-columns: minmax(0, 1fr); gap: 0.7rem; padding: 1rem clamp(0.8rem, 3vw, 1.4rem) 1.2rem; }

.text {
  margin: 0;
  font-size: clamp(1.25rem, 4vw, 1.7rem);
  line-height: 2.1;
  white-space: pre-wrap;
  overflow-wrap: anywhere;
}

.word { cursor: pointer; }
.word:hover { box-shadow: 0 3px 0 var(--rule); }
.word[aria-pressed="true"] { box-shadow: 0 4px 0 var(--stem); }

.terms {
  display: flex;
  flex-wrap: wrap;
  gap: 0.5rem;
  margin: 0;
  padding: 0.9rem 0 0;
  border-top: 1px solid var(--rule);
  list-style: none;
}

button {
  display: flex;
  flex-wrap: wrap;
  align-items: start;
  gap: 0 1rem;
  height: 100%;
  padding: 0.3rem 0.9rem 0.45rem;
  border: 1px solid var(--rule);
  border-radius: 10px;
}

button:hover, button[aria-pressed="true"] { border-color: var(--stem); }
button[aria-pressed="true"] { background: var(--stem-wash); }

.meaning { display: grid; justify-items: center; }
.agreed { font-size: 1.15rem; line-height: 1.7; }
.gloss { color: var(--stem); font-size: 0.85rem; font-weight: 600; }
.instead { display: flex; align-items: center; gap: 0.25rem; color: var(--particle); font-size: 0.85rem; }

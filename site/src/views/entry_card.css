.entry {
  display: flex;
  flex-direction: column;
  gap: 0.4rem;
  min-width: 0;
  padding: 0.8rem 1.1rem 0.6rem;
  overflow-wrap: anywhere;
}

.entry.direct { gap: 0.6rem; padding: 1rem 1.4rem 0.8rem; }

p, h4 { margin: 0; }

.names { display: flex; align-items: baseline; justify-content: space-between; gap: 1rem; }
.english { font-size: 1.05rem; }
.term { font-size: 1.45rem; line-height: 1.6; text-align: right; }
.direct .english { font-size: clamp(1.2rem, 4vw, 1.6rem); }
.direct .term { font-size: clamp(1.6rem, 5vw, 2.3rem); }

.note { color: var(--muted-foreground); }
.reason { font-size: 0.95rem; }

.advice {
  display: flex;
  align-items: center;
  gap: 0.6rem;
  padding: 0.5rem 0.8rem;
  border-radius: 8px;
  background: var(--particle-wash);
  color: var(--particle);
}

.example {
  padding: 0.5rem 0.9rem;
  border-inline-start: 3px solid var(--rule);
  background: var(--paper);
  font-size: 1.15rem;
  line-height: 1.8;
}

footer { display: flex; flex-wrap: wrap; align-items: center; gap: 0.4rem; margin-top: auto; }
.root { background: var(--root-wash); color: var(--root); font-size: 0.9rem; }
.forms, .verbs, .adjectives { margin-inline-start: 0.4rem; color: var(--muted-foreground); }
.buttons { display: flex; margin-inline-start: auto; }

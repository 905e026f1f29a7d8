.screen { display: grid; grid-template-columns: minmax(0, 1fr); gap: 1.5rem; }

.box {
  display: flex;
  align-items: center;
  gap: 0.75rem;
  padding: 0.5rem 0.75rem 0.5rem 1.1rem;
  color: var(--muted-foreground);
  box-shadow: 0 2px 14px #0000000d;
}

.box:focus-within { border-color: var(--primary); outline: 2px solid var(--stem-wash); }

textarea {
  flex: 1;
  min-width: 0;
  min-height: 0;
  max-height: 9rem;
  padding: 0.4rem 0.25rem;
  border: 0;
  outline: 0;
  background: none;
  box-shadow: none;
  color: var(--foreground);
  font-size: clamp(1.15rem, 4vw, 1.4rem);
  line-height: 2.3rem;
  resize: none;
}

textarea::placeholder { font-family: var(--font-sans); font-size: clamp(0.9rem, 3.4vw, 1.15rem); }

.notice { margin: 0; color: var(--muted-foreground); }

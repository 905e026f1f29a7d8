@import "stet/look";

@palette { color: #0d6b62; gray: warm }

:root {
  --radius: 10px;
  --font-arabic: "Noto Naskh Arabic", "SF Arabic", "Geeza Pro", "Segoe UI", Tahoma, "DejaVu Sans", sans-serif;
  --paper: #f8f5ee;
  --sheet: #fffefb;
  --rule: #e4dece;

  /* A piece of a word has the same color wherever it's drawn. */
  --stem: #085c54;
  --stem-wash: #d3eee7;
  --particle: #8a4d00;
  --particle-wash: #fcebc8;
  --root: #ab1f52;
  --root-wash: #fde0e8;
}

@media screen and (prefers-color-scheme: dark) {
  :root {
    --paper: #151412;
    --sheet: #1e1d1a;
    --rule: #37342d;
    --stem: #7fdccd;
    --stem-wash: #15403a;
    --particle: #f3c172;
    --particle-wash: #43320f;
    --root: #ff9dbb;
    --root-wash: #4a1d2b;
  }
}

body { min-height: 100dvh; background: var(--paper); }

/* A ligature is one shape, so it can't be given two colors. */
.arabic { font-family: var(--font-arabic); font-variant-ligatures: none; }

/* A mark has no padding or weight of its own, since either would break the joins between letters. */
mark { padding: 0; border-radius: 0; font-weight: inherit; }
mark.tone-stem { color: var(--stem); background: var(--stem-wash); }
mark.tone-particle { color: var(--particle); background: var(--particle-wash); }
mark.tone-root { color: var(--root); background: var(--root-wash); }

/* Fonts fuse lam and alef even with ligatures off. A joiner between them keeps them two letters. */
.after-lam::before { content: "\200d"; }

.sheet {
  background: var(--sheet);
  border: 1px solid var(--rule);
  border-radius: 14px;
}

.caption {
  margin: 0;
  color: var(--muted-foreground);
  font-size: 0.78rem;
  font-weight: 600;
  letter-spacing: 0.06em;
  text-transform: uppercase;
}

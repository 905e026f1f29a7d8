@import "stet/look";

@palette { color: #0d6b62; gray: warm }

:root {
  --radius: 10px;
  --font-arabic: "Noto Naskh Arabic", "SF Arabic", "Geeza Pro", "Segoe UI", Tahoma, "DejaVu Sans", sans-serif;
  --paper: light-dark(#f8f5ee, #151412);
  --sheet: light-dark(#fffefb, #1e1d1a);
  --rule: light-dark(#e4dece, #37342d);

  /* A piece of a word has the same color wherever it's drawn. */
  --stem: light-dark(#085c54, #7fdccd);
  --stem-wash: light-dark(#d3eee7, #15403a);
  --particle: light-dark(#8a4d00, #f3c172);
  --particle-wash: light-dark(#fcebc8, #43320f);
  --root: light-dark(#ab1f52, #ff9dbb);
  --root-wash: light-dark(#fde0e8, #4a1d2b);
}

body { background: var(--paper); }

.arabic { font-family: var(--font-arabic); }

/* A mark has no padding or weight of its own, since either would break the joins between letters. */
mark { padding: 0; border-radius: 0; font-weight: inherit; }
mark.tone-stem { color: var(--stem); background: var(--stem-wash); }
mark.tone-particle { color: var(--particle); background: var(--particle-wash); }
mark.tone-root { color: var(--root); background: var(--root-wash); }

.sheet {
  background: var(--sheet);
  border: 1px solid var(--rule);
  border-radius: 14px;
}

.caption {
  margin: 0;
  color: var(--muted-foreground);
  font-size: 0.78rem;
  font-weight: 600;
  letter-spacing: 0.06em;
  text-transform: uppercase;
}

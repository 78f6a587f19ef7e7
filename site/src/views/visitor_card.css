.visitor { display: grid; gap: 0.65rem }
header { display: flex; align-items: center; justify-content: start; gap: 0.75rem; margin: 0 }
canvas { width: 4rem; border-radius: 50%; background: #d9e9f2 }
h2 { font-size: 1.45rem }
h2, h3, p { margin: 0 }

blockquote {
  margin: 0;
  padding: 0;
  border: 0;
  color: inherit;
  font: italic 1.08rem / 1.35 var(--font-heading);
}

.visit { display: flex; align-items: center; gap: 0.9rem }
.visit b { display: block }
.visit span, .advice { color: var(--muted-foreground) }

svg { flex: none; width: 6.2rem }
circle { fill: var(--shade, var(--border)) }

.ending {
  display: grid;
  gap: 0.5rem;
  padding: 0.8rem;
  border-radius: var(--radius);
  background: light-dark(#f3eee4, #2e2c36);
}

.ending h3 { display: flex; align-items: center; gap: 0.4rem; font-size: 1.2rem }
.pleased { background: light-dark(#fdf0c2, #463c1c) }

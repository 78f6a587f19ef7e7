.visitor { display: grid; gap: 0.65rem }
header { display: flex; flex-wrap: nowrap; align-items: center; gap: 0.75rem; margin: 0 }
canvas { width: 4rem; border-radius: 50%; background: #d9e9f2 }
h2 { font-size: 1.45rem }
h2, h3, p { margin: 0 }

blockquote {
  margin: 0;
  padding: 0;
  border: 0;
  color: inherit;
  font: italic 1.08rem / 1.35 var(--font-heading);
}

.visit { display: flex; align-items: center; gap: 0.9rem }
.visit b { display: block }
.visit span, .advice { color: var(--muted-foreground) }

svg { flex: none; width: 6.2rem }
circle { fill: var(--shade, light-dark(#ddd7cb, #4a453f)) }

.ending {
  display: grid;
  gap: 0.5rem;
  padding: 0.8rem;
  border-radius: var(--radius);
  background: light-dark(#f3eee4, #2f2b27);
}

/* The verdict waits for the shower to clear. */
@media (prefers-reduced-motion: no-preference) {
  .ending { animation: arrive 1.6s }
}

@keyframes arrive {
  0%, 65% { opacity: 0.01; translate: 0 0.4rem }
}

/* Under the hill, it goes first so that it's seen without scrolling. */
@media (width < 58rem) {
  div:has(> .ending) { order: -1 }
}

.ending h3 { display: flex; align-items: center; gap: 0.4rem; font-size: 1.2rem }
.pleased { background: light-dark(#fdf0c2, #463c1c) }

h3 { margin: 0 0 0.2rem; font-size: 1.05rem }
p { flex: 1; margin: 0 }
ol { margin: 0; padding: 0; list-style: none; counter-reset: use }
li { display: flex; align-items: center; gap: 0.5rem; margin: 0; counter-increment: use }
li + li { border-top: 1px solid var(--border) }
li::before { content: counter(use) "."; min-width: 1.2em; color: var(--muted-foreground) }
li p { padding: 0.2rem 0 }
.waits span { color: var(--muted-foreground) }
small { display: block; color: light-dark(#9a4a00, #ffb866); font-size: inherit }

/* Under the hill, it's next to the tools, unless there's a verdict to be read first. */
@media (width < 58rem) {
  .in-play { order: -1 }
}

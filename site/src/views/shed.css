.shed p {
  margin: 0.45rem 0 0;
  color: var(--muted-foreground);
  text-align: center;
}

/* The tools share one row, or two even ones, so that none is left alone. */
.tools {
  display: grid;
  grid-auto-flow: column;
  grid-auto-columns: minmax(0, 5.6rem);
  justify-content: center;
  gap: 0.4rem clamp(0.2rem, 1cqw, 0.4rem);
}

@container stage (width <= 36rem) {
  .many { grid-auto-flow: row; grid-template-columns: repeat(5, minmax(0, 5.6rem)) }
}

.tool {
  position: relative;
  display: grid;
  justify-items: center;
  justify-content: center;
  gap: 0;
  min-width: 0;
  padding: 0.2rem 0 0.3rem;
  border: 1px solid var(--border);
  border-radius: 0.75rem;
  background: var(--card);
  font-size: clamp(min(0.68rem, 2.9cqw), 1.5cqw, 0.8rem);
  font-weight: 600;
  white-space: nowrap;
  transition: translate 0.12s;
}

.tool:hover { translate: 0 -2px }
.tool canvas { width: min(3.4rem, 13cqw) }
.tool.spent canvas { opacity: 0.4 }

.tool[aria-pressed="true"] {
  border-color: var(--primary);
  background: color-mix(in srgb, var(--primary) 12%, var(--card));
  box-shadow: 0 0 0 1px var(--primary);
}

.tool b {
  position: absolute;
  inset: -0.4rem -0.25rem auto auto;
  width: 1.3rem;
  border-radius: 50%;
  background: var(--primary);
  color: var(--primary-foreground);
  line-height: 1.3rem;
  text-align: center;
}

.tool.spent b { background: var(--muted-foreground); color: var(--card) }

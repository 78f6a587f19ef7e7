.shed p {
  margin: 0.45rem 0 0;
  color: var(--muted-foreground);
  text-align: center;
}

.tools {
  display: flex;
  flex-wrap: wrap;
  justify-content: center;
  gap: 0.4rem;
}

.tool {
  position: relative;
  display: grid;
  flex: 1 1 3.9rem;
  justify-items: center;
  justify-content: center;
  gap: 0;
  max-width: 5.6rem;
  padding: 0.2rem 0 0.3rem;
  border: 1px solid var(--border);
  border-radius: 0.75rem;
  background: var(--card);
  font-size: clamp(0.68rem, 1.5cqw, 0.8rem);
  font-weight: 600;
  white-space: nowrap;
  transition: translate 0.12s;
}

.tool:hover { translate: 0 -2px }
.tool canvas { width: 3.4rem }
.tool.spent canvas { opacity: 0.4 }

.tool[aria-pressed="true"] {
  border-color: var(--primary);
  background: color-mix(in srgb, var(--primary) 12%, var(--card));
  box-shadow: 0 0 0 1px var(--primary);
}

.tool b {
  position: absolute;
  inset: -0.4rem -0.25rem auto auto;
  width: 1.3rem;
  border-radius: 50%;
  background: var(--primary);
  color: var(--primary-foreground);
  line-height: 1.3rem;
  text-align: center;
}

.tool.spent b { background: var(--muted-foreground); color: var(--card) }

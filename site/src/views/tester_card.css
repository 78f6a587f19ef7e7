.result { display: flex; align-items: center; gap: 0.2rem }
canvas { flex: none; width: 4.4rem; margin-left: -0.7rem }
h3 { margin: 0; font-size: 1.05rem }
p { margin: 0; color: var(--muted-foreground) }

ol {
  display: grid;
  grid-template-columns: repeat(5, 1fr);
  gap: 0.15rem;
  margin: 0.7rem 0 0;
  padding: 0;
  list-style: none;
}

li {
  display: grid;
  margin: 0;
  padding: 0.15rem 0;
  border-top: 0.5rem solid var(--shade);
  border-radius: 0.25rem;
  font-size: 0.72rem;
  line-height: 1.3;
  text-align: center;
  white-space: nowrap;
}

li[aria-current="true"] { background: color-mix(in srgb, var(--shade) 30%, transparent) }

/* Under the hill, a reading has to be next to the tools to be seen. */
@media (width < 58rem) {
  .in-hand { order: -2 }
}

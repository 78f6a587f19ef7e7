.seasons { display: flex; flex-wrap: nowrap; align-items: center; gap: 0; grid-column: 1 / -1 }

button {
  position: relative;
  display: grid;
  flex: 1 1 0;
  place-content: center;
  place-items: center;
  gap: 0;
  min-width: 0;
  min-height: 0;
  height: 2.5rem;
  padding: 0;
  border-radius: 0.6rem;
  color: inherit;
}

button:enabled { box-shadow: inset 0 0 0 1px color-mix(in srgb, currentcolor 22%, transparent) }
button + button { margin-left: 2px }
button :global(svg) { margin: 0 }
button:disabled { color: color-mix(in srgb, currentcolor 40%, transparent); opacity: 1 }
button[aria-current="true"] { background: #4a5cc5; color: white }
small { color: inherit; font-size: 0.6rem; line-height: 1 }
.years { position: relative; flex: none; margin-right: 0.25rem }
select { display: block; width: 5.4rem; padding-inline: 0.4rem 1.3rem; font-size: 0.8rem }

.waits::after {
  content: "!";
  position: absolute;
  inset: -0.25rem -0.1rem auto auto;
  width: 0.85rem;
  border-radius: 50%;
  background: #ffb84d;
  color: #241f38;
  font: bold 0.65rem / 0.85rem var(--font-sans);
  text-align: center;
}

@container stage (width > 36rem) {
  .seasons { margin-top: 0.25rem }
  button { flex: none; width: 1.65rem; height: 1.75rem }
  .years { order: 1; margin: 0 0 0 0.25rem }
  select { min-height: 0; height: 1.75rem; padding-block: 0 }
}

.seasons { display: flex; flex-wrap: nowrap; align-items: center; gap: 0; grid-column: 1 / -1 }

button {
  position: relative;
  display: grid;
  flex: 1 1 0;
  place-content: center;
  place-items: center;
  gap: 0;
  min-width: 0;
  height: 2.5rem;
  padding: 0;
  border-radius: 0.6rem;
  color: inherit;
}

button:enabled { box-shadow: inset 0 0 0 1px color-mix(in srgb, currentcolor 22%, transparent) }
button + button { margin-left: 2px }
button:disabled { opacity: 1 }
button:disabled > * { opacity: 0.35 }
button[aria-current="true"] { background: #4a5cc5; color: white }
small { color: inherit; font-size: 0.6rem; line-height: 1 }
select { flex: none; width: auto; margin-right: 0.25rem; font-size: 0.8rem }

@container stage (width > 40rem) {
  .seasons { margin-top: 0.25rem }
  button { flex: none; width: 1.65rem; height: 1.75rem }
  select { order: 1; min-height: 0; height: 1.75rem; margin: 0 0 0 0.25rem; padding-block: 0 }
}

.book { width: 52rem; max-width: calc(100vw - 1rem) }
h2 { font-size: 1.5rem }

.guests {
  display: grid;
  grid-template-columns: repeat(auto-fill, minmax(min(11rem, 45%), 1fr));
  gap: 0.6rem;
  margin: 1rem 0;
}

.guest {
  position: relative;
  display: grid;
  justify-items: center;
  justify-content: center;
  gap: 0.15rem;
  padding: 0.8rem 0.4rem;
  border: 1px solid var(--border);
  border-radius: var(--radius);
  font-size: 0.85rem;
  text-align: center;
}

.guest:hover, .guest[aria-current="true"] {
  border-color: var(--primary);
  background: color-mix(in srgb, var(--primary) 8%, transparent);
}

.rosette {
  position: absolute;
  inset: 0.4rem 0.4rem auto auto;
  display: grid;
  padding: 0.3rem;
  border-radius: 50%;
  background: #f6cf57;
  color: #5b4200;
}

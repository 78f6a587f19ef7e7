.calendar h2 { margin: 0; font-size: 1.15rem }
.calendar p { margin: 0; font-size: 0.85rem }

.seasons { display: flex; flex-wrap: wrap; margin-top: 0.3rem; font-size: 0.7rem }
.seasons :global(svg) { width: 1.1em; height: 1.1em }
.seasons span { display: grid; padding: 0.22em; border-radius: 50% }
.seasons .past { opacity: 0.35 }
.seasons .now { background: #4a5cc5; color: white }

.weather {
  display: grid;
  grid-template-columns: 1fr auto auto;
  gap: 0.35rem;
  background: none;
}

.weather [aria-pressed="true"] { background: #fff3a8; color: #241f38 }
.rain { grid-column: 1 / -1; min-height: 2.7rem; font-size: 1.05rem }

/* Where there's room, both sit in the corners of the sky. */
@container stage (width > 40rem) {
  .calendar, .weather { position: absolute; top: 0.9rem }
  .calendar { left: 1.1rem; color: #22304f }
  .calendar h2 { font-size: 1.5rem }
  .seasons { font-size: 0.95rem }
  .weather { right: 0.9rem }
}

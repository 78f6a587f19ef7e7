.almanac {
  display: grid;
  grid-template-columns: minmax(0, 1fr) auto;
  align-items: center;
  gap: 0.35rem 0.5rem;
  margin: 0.5rem 0 0.65rem;
}

/* Under the hill, the strip has a row of its own, so that a finger can pick a season. */
.when { display: contents }
.calendar h2 { margin: 0; font-size: 1.15rem }
.calendar p { margin: 0; font-size: 0.85rem }

.weather {
  display: grid;
  grid-area: 1 / 2;
  grid-template-columns: 1fr auto auto;
  gap: 0.35rem;
  background: none;
}

.weather [aria-pressed="true"] { background: #fff3a8; color: #241f38 }
.weather .icon { height: auto }
.rain { min-height: 2.7rem; padding-inline: 0.6rem; font-size: 1.05rem }
.switches { display: flex; grid-column: 1 / -1; gap: inherit }
.switches button { flex: auto; gap: 0.3rem; padding-inline: 0.5rem }

/* Where there's room, both sit in the corners of the sky. */
@container stage (width > 40rem) {
  .almanac { display: block; margin: 0.75rem 0 }
  .when, .weather { position: absolute; top: 0.9rem }
  .when { display: block; left: 1.1rem; color: #22304f }
  .calendar h2 { font-size: 1.5rem }
  .weather { right: 0.9rem }
}

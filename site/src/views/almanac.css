.almanac {
  display: grid;
  grid-template-columns: minmax(0, 1fr) auto;
  align-items: center;
  gap: 0.35rem 0.5rem;
  margin: 0.5rem 0 0.65rem;
}

/* On a phone, the strip has a row of its own, so that a finger can pick a season. */
.when { display: contents }
.calendar h2 { margin: 0; font-size: 1.15rem }
.calendar p { margin: 0; font-size: 0.85rem }

/* On a phone the visitor's card is out of sight, so its count is repeated here. */
.count { grid-column: 1 / -1; margin: 0; font-size: 0.85rem; text-align: center }

.weather {
  display: grid;
  grid-area: 1 / 2;
  grid-template-columns: 1fr auto auto;
  gap: 0.35rem;
  background: none;
}

.weather [aria-pressed="true"] { background: #fff3a8; color: #241f38 }
.weather .icon { height: auto }
.rain { min-height: 2.7rem; padding-inline: 0.6rem; font-size: 1.05rem }
.switches { display: flex; grid-column: 1 / -1; gap: inherit }
.switches button { flex: auto; gap: 0.3rem; padding-inline: 0.5rem }

@container stage (width > 36rem) {
  .when { display: block }
  .count { display: none }
}

/* Where there's room, both sit in the corners of the sky. */
@container stage (width > 40rem) {
  .almanac { margin: 0.75rem 0 }
  .when, .weather { position: absolute; top: 0.9rem }
  .when { left: 1.1rem; color: #22304f }
  .calendar h2 { font-size: 1.5rem }
  .weather { grid-area: auto; right: 0.9rem }
  .switches button { min-height: 2rem }
}

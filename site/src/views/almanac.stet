// The date, and the buttons that move it.
import icons { Icon }
import widgets/dialog
import ../overlays
import ../rules/notebook { Journal }
import ../state
import ../words
import ./strip { Strip }

pub view Almanac() {
  <div class="almanac">
    <div class="when"><Calendar/><Strip/></div>
    <Weather/>
    <Count/>
  </div>
}

view Calendar() {
  <div class="calendar">
    <h2 aria-live="polite">{words.date(state.season)}</h2>
    <p>{words.outlook(state.game)}</p>
  </div>
}

view Count() {
  visit = state.game.visit() else return
  index = min(state.game.visits_granted, state.game.request.visits.size - 1)

  <p class="count">
    <b>"{words.date(visit.rains())}:"</b>
    " {words.progress(state.game, index, prospect: overlays.prospect)}"
  </p>
}

view Weather() {
  <div class="weather light">
    <button
      class="primary rain"
      data-tip="Go on to the next season"
      disabled={state.game.verdict is not none}
      on.click={state.let_it_rain()}
    >
      <Icon name={icons.cloud_rain}/>"Let it rain"
    </button>
    <button
      class="icon"
      aria-label="Undo"
      data-tip="Undo"
      disabled={state.journal.changes.is_empty()}
      on.click={state.undo()}
    >
      <Icon name={icons.undo_2}/>
    </button>
    <button
      class="icon"
      aria-label="Start over"
      data-tip="Start over"
      disabled={not state.can_start_over}
      on.click={await offer_to_start_over()}
    >
      <Icon name={icons.rotate_ccw}/>
    </button>
    <div class="switches">
      <button
        data-tip="Show each tile's reading after the next rain"
        aria-pressed={overlays.shows_forecast}
        disabled={state.forecast is none}
        on.click={overlays.toggle(:forecast)}
      >
        <Icon name={icons.telescope}/>"Forecast"
      </button>
      <button
        data-tip="Show what will bloom, if you change nothing more"
        aria-pressed={overlays.looks_ahead}
        disabled={state.game.verdict is not none}
        on.click={overlays.toggle(:look_ahead)}
      >
        <Icon name={icons.flower}/>"Look ahead"
      </button>
    </div>
  </div>
}

pub fn offer_to_start_over() {
  // Another tab can open a different garden while the question is up.
  journal = state.journal
  if await agrees_to_clear(journal) { state.start_over(journal) }
}

pub fn agrees_to_clear(journal: Journal) -> Bool {
  await dialog.confirm(
    "Start “{journal.title}” over?",
    detail: "It goes back to how you found it, and that can't be undone.",
    accept: "Clear it",
    is_destructive: true,
  )
}

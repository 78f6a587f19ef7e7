// The date, and the buttons that move it.
import icons { Icon }
import widgets/dialog
import ../rules/calendar { season_after }
import ../rules/notebook { Diary }
import ../state
import ../words

pub view Calendar() {
  <div class="calendar">
    <h2 aria-live="polite">{words.date(state.game.garden.rains)}</h2>
    <p>{words.outlook(state.game)}</p>
    if state.game.request.visits.last() is some(last) {
      <div class="seasons" aria-hidden="true">
        for rains in 0..=last.rains() {
          <span
            class.past={rains < state.game.garden.rains}
            class.now={rains == state.game.garden.rains}
            data-tip={words.date(rains)}
          >
            <SeasonIcon rains={rains}/>
          </span>
        }
      </div>
    }
  </div>
}

view SeasonIcon(rains: Int) {
  if state.game.request.visits.any(visit => visit.rains() == rains) {
    <Icon name={icons.award}/>
  } else {
    match season_after(rains) {
      :summer => <Icon name={icons.sun}/>
      :autumn => <Icon name={icons.leaf}/>
      :winter => <Icon name={icons.snowflake}/>
      :spring => <Icon name={icons.sprout}/>
    }
  }
}

pub view Weather() {
  <div class="weather light">
    <button
      class="primary rain"
      data-tip="Go on to the next season"
      disabled={state.game.verdict is not none}
      on.click={state.let_it_rain()}
    >
      <Icon name={icons.cloud_rain}/>"Let it rain"
    </button>
    <button
      data-tip="Show each tile's reading after the next rain"
      aria-pressed={state.shows_forecast}
      disabled={state.forecast is none}
      on.click={state.toggle_forecast()}
    >
      <Icon name={icons.telescope}/>"Forecast"
    </button>
    <button
      class="icon"
      aria-label="Undo"
      data-tip="Undo"
      disabled={state.diary.changes.is_empty()}
      on.click={state.undo()}
    >
      <Icon name={icons.undo_2}/>
    </button>
    <button
      class="icon"
      aria-label="Start over"
      data-tip="Start over"
      disabled={state.diary.changes.is_empty()}
      on.click={await offer_to_start_over()}
    >
      <Icon name={icons.rotate_ccw}/>
    </button>
  </div>
}

fn offer_to_start_over() {
  // Another tab can open a different garden while the question is up.
  diary = state.diary
  if await agrees_to_clear(diary) { state.start_over(diary) }
}

pub fn agrees_to_clear(diary: Diary) -> Bool {
  await dialog.confirm(
    "Start “{diary.title}” over?",
    detail: "It goes back to how you found it, and that can't be undone.",
    accept: "Clear it",
    is_destructive: true,
  )
}

// The row of seasons, each of which can be gone to once it has been reached.
import icons { Icon }
import ../keys
import ../rules/calendar { rains_a_year, season_after }
import ../state
import ../words

// The gardener's own hill has no end, so its strip runs from last year's summer to next year's.
live seasons: List<Size> = if state.game.request.visits.last() is some(last) {
  List.filled_by(last.rains() + 1, season => season)
} else {
  first = max(state.season / rains_a_year - 1, 0) * rains_a_year
  List.filled_by(2 * rains_a_year + 1, later => first + later)
}

pub view Strip() {
  <nav class="seasons" aria-label="Seasons">
    if state.game.request.is_free() { <Years/> }
    for season in @seasons { <SeasonButton season={season}/> }
  </nav>
}

view SeasonButton(season: Size) {
  live has_waits = state.timeline.has_waits.get(season) == true

  <button
    class="plain"
    class.waits={@has_waits}
    aria-label="Go to {words.date(season)}{if @has_waits { ", where a use waits" } else { "" }}"
    aria-current={season == state.season}
    data-tip={words.date(season)}
    disabled={season > state.timeline.last_open}
    on.click={state.show_season(season)}
  >
    <SeasonIcon season={season}/>
    if state.game.request.is_free() and season_after(season) == :summer {
      <small>"{season / rains_a_year + 1}"</small>
    }
  </button>
}

view SeasonIcon(season: Size) {
  if state.game.request.visits.any(visit => visit.rains() == season) {
    <Icon name={icons.award}/>
  } else {
    match season_after(season) {
      :summer => <Icon name={icons.sun}/>
      :autumn => <Icon name={icons.leaf}/>
      :winter => <Icon name={icons.snowflake}/>
      :spring => <Icon name={icons.sprout}/>
    }
  }
}

// It's marked if a use waits in a season that's off the strip.
view Years() {
  live year: Size = state.season / rains_a_year
  live years = state.timeline.has_waits.chunks(rains_a_year).map(seasons => seasons.has(true))
  live waits_elsewhere = state.timeline.has_waits.count(it => it)
    > @seasons.count(season => state.timeline.has_waits.get(season) == true)

  <div class="years" class.waits={@waits_elsewhere}>
    <select
      aria-label="Go to a year"
      value={@year}
      on.change={state.show_season(value * rains_a_year)}
      on.keydown={keys.press_on_select(event)}
    >
      for index, has_waits in @years key index {
        <option value="{index}">"Year {index + 1}{if has_waits { " (waits)" } else { "" }}"</option>
      }
    </select>
  </div>
}

// The forecast and Look ahead, of which the hill has room for only one at a time.
import ./rules/prospect { look_ahead }
import ./state

pub type Overlay = forecast | look_ahead

var overlay: Overlay? = none
pub live shows_forecast = @overlay == :forecast
pub live looks_ahead = @overlay == :look_ahead

pub live prospect = if @looks_ahead {
  look_ahead(state.timeline.shown, state.schedule)
} else {
  none
}

pub fn toggle(switched: Overlay) {
  if state.game.verdict is not none { return }
  @overlay = if @overlay == switched { none } else { some(switched) }
}

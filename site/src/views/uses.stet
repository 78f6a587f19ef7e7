// The uses of tools in the season that's shown, any of which can be struck out.
import icons { Icon }
import ../state
import ../words

pub view Uses() {
  live uses = state.schedule.uses(state.season)

  // It takes the focus from a last row that's struck out.
  <section
    class="card uses"
    class.in-play={state.game.verdict is none}
    aria-label="Uses of tools"
    tabindex="-1"
  >
    <h3>"Tools used this season"</h3>
    if @uses.is_empty() {
      <p class="muted">"None."</p>
    } else {
      <ol>
        for index, use in @uses key index {
          wait = state.timeline.shown.waits.get(index) else continue
          <li class.waits={wait is not none}>
            <p>
              <span>{words.use(use)}</span>
              if wait is some(reason) { " " <small>"Waits: {words.wait(use, reason)}."</small> }
            </p>
            <button
              class="ghost icon"
              aria-label="Strike out {index + 1}: {words.use(use)}"
              data-tip="Strike out"
              on.click={state.strike_out(index)}
            >
              <Icon name={icons.x}/>
            </button>
          </li>
        }
      </ol>
    }
  </section>
}

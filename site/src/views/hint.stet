// The head gardener's notes, for someone who's stuck. While they're open, the hill shows ghosts of
// the pieces that this season needs.
import icons { Icon }
import ../answer
import ../state

pub view Hint() {
  <button class="link" aria-expanded={state.shows_plan} on.click={state.toggle_plan()}>
    <Icon name={icons.lightbulb}/>
    if state.shows_plan { "Hide the answer" } else { "Stuck? Show an answer" }
  </button>
  if state.shows_plan {
    <ol class="plan">
      for step in answer.instructions(state.game.request.garden, state.planned) { <li>{step}</li> }
    </ol>
  }
}

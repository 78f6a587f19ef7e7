// The head gardener's notes, for someone who's stuck. While they're open, the hill shows ghosts of
// the pieces that this season needs.
import icons { Icon }
import ../answer
import ../state
import ./almanac { offer_to_start_over }

pub view Hint() {
  <button id="hint" class="link" aria-expanded={state.shows_plan} on.click={state.toggle_plan()}>
    <Icon name={icons.lightbulb}/>
    if state.shows_plan { "Hide the answer" } else { "Stuck? Show an answer" }
  </button>
  if state.shows_plan {
    <div class="answer">
      <p>"This answer is for a fresh hill."</p>
      if state.can_start_over {
        <button on.click={await start_over()}>
          <Icon name={icons.rotate_ccw}/>"Start over on a fresh hill"
        </button>
      }
      <ol class="plan">
        for line in answer.instructions(state.game.request.garden, state.planned) {
          <li>{line}</li>
        }
      </ol>
    </div>
  }
}

// A yes takes the offer away, so the focus needs somewhere to go.
fn start_over() {
  await offer_to_start_over()
  if not state.can_start_over { Window.focus("hint") }
}

// The visitor's answer, for someone who's stuck. While it's open, the hill shows ghosts of the
// pieces that this season needs.
import icons { Icon }
import ../answer
import ../state
import ./almanac { offer_to_start_over }

pub view Answer() {
  <button
    id="answer-switch"
    class="link"
    aria-expanded={answer.is_shown}
    on.click={answer.toggle()}
  >
    <Icon name={icons.lightbulb}/>
    if answer.is_shown { "Hide the answer" } else { "Stuck? Show an answer" }
  </button>
  if answer.is_shown {
    <div class="answer">
      <p>"This answer is for a fresh hill."</p>
      if state.can_start_over {
        <button on.click={await start_over()}>
          <Icon name={icons.rotate_ccw}/>"Start over on a fresh hill"
        </button>
      }
      <ol>
        for line in answer.lines {
          <li>{line}</li>
        }
      </ol>
    </div>
  }
}

// A yes takes the offer away, so the focus needs somewhere to go.
fn start_over() {
  await offer_to_start_over()
  if not state.can_start_over { Window.focus("answer-switch") }
}

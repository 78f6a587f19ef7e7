// The row of tools under the hill.
import browser
import ../art/jar { paint_jar }
import ../art/pen { Pen }
import ../art/thumbnails { keep_painted, paint_tool }
import ../state { Hand }
import ../words

pub view Shed() {
  <section class="shed" aria-label="Tools">
    <div class="tools" class.many={state.hands.size > 6}>
      for hand in state.hands key name_of(hand) { <ToolButton hand={hand}/> }
    </div>
    <p>
      match state.hand {
        :tool(tool) => "{words.tool_use(tool)}"
        :tester => "Cabbage juice turns red in acid and green in lime. Testing is free."
      }
    </p>
  </section>
}

view ToolButton(hand: Hand) {
  live left = if hand is :tool(tool) { state.game.left(tool) } else { none }

  <button
    class="plain tool"
    class.spent={@left == 0}
    aria-pressed={state.hand == hand}
    on.click={state.pick_up(hand)}
  >
    <canvas
      width="150"
      height="120"
      aria-hidden="true"
      on.mount={await keep_painted(element, pen => paint_hand(pen, hand))}
    ></canvas>
    <span>{name_of(hand)}</span>
    if @left is some(count) { <b>"{count}"<span class="sr-only">" left"</span></b> }
  </button>
}

pub fn name_of(hand: Hand) -> Text {
  if hand is :tool(tool) { words.tool_name(tool) } else { "Tester" }
}

fn paint_hand(pen: Pen, hand: Hand) {
  if hand is :tool(tool) { paint_tool(pen, tool) } else { paint_jar(pen, :purple) }
}

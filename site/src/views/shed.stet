// The row of tools under the hill.
import browser
import ../art/jar { paint_jar }
import ../art/pen { Pen }
import ../art/thumbnails { keep_painted, paint_tool }
import ../hand { Hand }
import ../state
import ../words

pub view Shed() {
  <section class="shed" aria-label="Tools">
    <div class="tools" class.many={hand.choices.size > 6}>
      for choice in hand.choices key name_of(choice) { <ToolButton choice={choice}/> }
    </div>
    <p>
      match hand.held {
        :tool(tool) => "{words.tool_use(tool)}"
        :tester => "Cabbage juice turns red in acid and green in lime. Testing is free."
      }
    </p>
  </section>
}

view ToolButton(choice: Hand) {
  live left = if choice is :tool(tool) { state.game.left(tool) } else { none }

  <button
    class="plain tool"
    class.spent={@left == 0}
    aria-pressed={hand.held == choice}
    on.click={hand.pick_up(choice)}
  >
    <canvas
      width="150"
      height="120"
      aria-hidden="true"
      on.mount={await keep_painted(element, pen => paint_hand(pen, choice))}
    ></canvas>
    <span>{name_of(choice)}</span>
    if @left is some(count) { <b>"{count}"<span class="sr-only">" left"</span></b> }
  </button>
}

pub fn name_of(choice: Hand) -> Text {
  if choice is :tool(tool) { words.tool_name(tool) } else { "Tester" }
}

fn paint_hand(pen: Pen, choice: Hand) {
  if choice is :tool(tool) { paint_tool(pen, tool) } else { paint_jar(pen, :purple) }
}

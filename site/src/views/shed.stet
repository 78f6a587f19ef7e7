// The row of tools under the hill.
import browser
import ../art/icons { paint_icon, paint_tool }
import ../rules/tool { Tool }
import ../state
import ../words

pub view Shed() {
  <section class="shed" aria-label="Tools">
    <div class="tools">
      for tool in state.game.request.tools() { <ToolButton tool={tool}/> }
    </div>
    <p>{words.tool_use(state.hand)}</p>
  </section>
}

view ToolButton(tool: Tool) {
  live left = state.game.left(tool)

  <button
    class="plain tool"
    class.spent={@left == 0}
    aria-pressed={state.hand == tool}
    on.click={state.pick_up(tool)}
  >
    <canvas
      width="150"
      height="120"
      aria-hidden="true"
      on.mount={paint_icon(element, pen => paint_tool(pen, tool))}
    ></canvas>
    <span>{words.tool_name(tool)}</span>
    if @left is some(count) { <b>"{count}"<span class="sr-only">" left"</span></b> }
  </button>
}

// What the cabbage juice says about a tile, and the scale that turns a reading into a flower.
import browser
import ../art/jar { Juice, juice_for, paint_jar }
import ../art/thumbnails { keep_painted }
import ../hand
import ../rules/hill { Tile }
import ../rules/shade { Shade, shade_for }
import ../state
import ../words

pub view TesterCard() {
  live shade = hand.tested.map(tile => shade_for(state.game.garden.plots[tile].soil_reading()))

  <section
    class="card tester"
    class.in-hand={hand.held == :tester and state.game.verdict is none}
    aria-label="Soil test"
  >
    <div class="result" aria-live="polite">
      if hand.tested is some(tile) {
        <Result tile={tile}/>
      } else {
        <Jar juice={:purple}/>
        <div>
          <h3>"Cabbage juice"</h3>
          <p>"Pick up the tester, and click any tile to read its chemistry."</p>
        </div>
      }
    </div>
    <ol aria-label="What a bush buds at each reading">
      for each in Shade.all {
        <li class={each.name} aria-current={each == @shade}>
          <b>{each.name}</b> " " <span>{words.readings_for(each)}</span>
        </li>
      }
    </ol>
  </section>
}

view Result(tile: Tile) {
  live plot = state.game.garden.plots[tile]
  live juice = juice_for(@plot.reading())

  <Jar key={@juice} juice={@juice}/>
  <div>
    <h3>"{words.chemistry(@plot.reading())}, and the juice is {@juice.name}"</h3>
    <p>
      "{words.tile(state.game.garden, tile)}."
      if @plot.piece_strength() != 0 {
        " The soil alone reads {words.signed(@plot.soil_reading())}."
      }
    </p>
    if state.forecast is some(forecast) { <p>{words.next_rain(forecast, tile)}</p> }
  </div>
}

view Jar(juice: Juice) {
  <canvas
    width="140"
    height="120"
    aria-hidden="true"
    on.mount={await keep_painted(element, pen => paint_jar(pen, juice))}
  ></canvas>
}

// The visitor's request, how it's coming along, and what they made of it.
import browser
import icons { Icon }
import ../art/layout { center_of }
import ../art/people { Look, look_of, paint_portrait }
import ../art/thumbnails { keep_painted }
import ../gardens
import ../overlays
import ../rules/game { Verdict }
import ../rules/hill { tile_count }
import ../rules/request { Visit }
import ../rules/visitors { Visitor, own_title }
import ../state
import ../words
import ./answer { Answer }

pub view VisitorCard(visitor: Visitor) {
  <section class="card visitor" aria-label="Request">
    <header>
      <Portrait look={look_of(visitor)} verdict={state.game.verdict}/>
      <hgroup><h2>{visitor.title}</h2><p>"for {visitor.name}"</p></hgroup>
    </header>
    <blockquote>"“{visitor.asks}”"</blockquote>
    for index, visit in visitor.request.visits key index {
      <div class="visit">
        <Pattern visit={visit}/>
        <p>
          <b>{words.date(visit.rains())}</b> " "
          <span>{words.progress(state.game, index, prospect: overlays.prospect)}</span>
        </p>
      </div>
    }
    <div aria-live="polite">
      if state.game.verdict is some(verdict) {
        <Ending visitor={visitor} verdict={verdict}/>
      } else {
        <p class="advice">{visitor.advice}</p>
      }
    </div>
    if state.game.verdict != :pleased { <Answer/> }
  </section>
}

// A canvas is painted when it appears, so its key has all that the picture depends on.
view Portrait(look: Look, verdict: Verdict?) {
  <canvas
    key={(look, verdict)}
    width="140"
    height="140"
    aria-hidden="true"
    on.mount={await keep_painted(element, pen => paint_portrait(pen, look, verdict))}
  ></canvas>
}

pub view OwnHillCard() {
  <section class="card visitor">
    <h2>{own_title}</h2>
    <blockquote>"Nobody is coming, and the shed never runs out."</blockquote>
    <p class="advice">"Move anything, dig in new soil, and see what the rain makes of it."</p>
  </section>
}

// A small map of the hill, with a visit's wishes colored in.
pub view Pattern(visit: Visit) {
  <svg viewBox="50 132 900 515" role="img" aria-label={words.wishes(visit)}>
    for tile in 0..tile_count {
      center = center_of(tile)
      if visit.wishes.first_where(wish => wish.tile == tile) is some(wish) {
        <circle class={wish.shade.name} cx={center.x} cy={center.y} r="46"/>
      } else {
        <circle cx={center.x} cy={center.y} r="22"/>
      }
    }
  </svg>
}

view Ending(visitor: Visitor, verdict: Verdict) {
  <div class="ending {verdict.name}">
    if verdict == :pleased {
      <h3><Icon name={icons.award}/>"A rosette for you"</h3>
      <blockquote>"“{visitor.thanks}”"</blockquote>
      if gardens.next_visitor is some(next) {
        <button class="primary" on.click={gardens.open(next.title)}>"Next visitor"</button>
      } else {
        <p>"That's every visitor pleased. The hill is yours."</p>
        <button class="primary" on.click={gardens.open(own_title)}>"Go to your own hill"</button>
      }
    } else {
      <h3>"Not quite"</h3>
      <p>{words.shortfall(state.game)}</p>
      <button class="primary" on.click={state.show_season(0)}>"Back to the first summer"</button>
    }
  </div>
}

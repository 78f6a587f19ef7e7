import icons { Icon }
import widgets/dialog
import widgets/shortcuts
import ../keys

pub view Help() {
  var is_open = false

  <button class="ghost" aria-label="How to play" on.click={@is_open = true}>
    <Icon name={icons.book_open}/>
    <span class="wide-only">"How to play"</span>
  </button>
  if @is_open {
    <dialog.Dialog class="help" aria-label="How the hillside works" on.close={@is_open = false}>
      <header class="row">
        <h2>"How the hillside works"</h2>
        <button class="end" on.click={@is_open = false}>"Close"</button>
      </header>
      <div class="columns">
        <div class="wide"><Lessons/></div>
        <div>
          <h3>"Keys"</h3>
          <p>
            "On the hill, the arrows move and Enter uses your tool. A right click tests a tile."
          </p>
          <shortcuts.Sheet commands={keys.commands}/>
        </div>
      </div>
    </dialog.Dialog>
  }
}

view Lessons() {
  <h3>"Soil is your paint"</h3>
  <p>
    "Every tile has a reading. Below zero it's acid, which makes blue, and above zero it's lime, "
    "which makes pink. Peat reads −24 and chalk +24, and the two cancel."
  </p>
  <h3>"Rain is your brush"</h3>
  <p>
    "In each rain, a tile passes on as many drops as its reading. They're halved between the two "
    "tiles below, and an odd drop goes left. So seepage falls one row a season. It passes under "
    "bushes and boulders, a terrace turns it, and a drain ends it."
  </p>
  <h3>"Some soils remember"</h3>
  <p>
    "One drop moves the reading of pale sand by one. Brown loam takes two drops, and red clay "
    "takes eight, so clay is slow to change and slow to forget."
  </p>
  <h3>"Only spring counts"</h3>
  <p>
    "As spring arrives, each bush buds in the color of its own soil, and keeps that color for a "
    "year. Your visitor comes in summer, and hopes that every label has come true."
  </p>
  <h3>"What a tick means"</h3>
  <p>
    "At first, a tick on a label means that its bush stands in the right soil today. In the last "
    "winter before a visit, it means that the next rain will bud that bush as asked, if you change "
    "nothing. From spring on, it means that it did."
  </p>
}

import icons { Icon }
import widgets/dialog
import widgets/shortcuts
import ../keys

pub view Help() {
  var is_open = false

  <button class="ghost" aria-label="How to play" on.click={@is_open = true}>
    <Icon name={icons.book_open}/>
    <span class="wide-only">"How to play"</span>
  </button>
  if @is_open {
    <dialog.Dialog class="help" aria-label="How the hillside works" on.close={@is_open = false}>
      <header class="row">
        <h2>"How the hillside works"</h2>
        <button class="end" on.click={@is_open = false}>"Close"</button>
      </header>
      <div class="columns">
        <div class="wide"><Lessons/></div>
        <div>
          <h3>"Keys"</h3>
          <p>
            "On the hill, the arrows move and Enter uses your tool. A right click tests a tile."
          </p>
          <shortcuts.Sheet commands={keys.commands}/>
        </div>
      </div>
    </dialog.Dialog>
  }
}

view Lessons() {
  <h3>"Soil is your paint"</h3>
  <p>
    "Every tile has a reading. Below zero it's acid, which makes blue, and above zero it's lime, "
    "which makes pink. Peat reads −24 and chalk +24, and the two cancel."
  </p>
  <h3>"Rain is your brush"</h3>
  <p>
    "In each rain, a tile passes on as many drops as its reading. They're halved between the two "
    "tiles below, and an odd drop goes left. So seepage falls one row a season. It passes under "
    "bushes and boulders, a terrace turns it, and a drain ends it."
  </p>
  <h3>"Some soils remember"</h3>
  <p>
    "One drop moves the reading of pale sand by one. Brown loam takes two drops, and red clay "
    "takes eight, so clay is slow to change and slow to forget."
  </p>
  <h3>"Only spring counts"</h3>
  <p>
    "As spring arrives, each bush buds in the color of its own soil, and keeps that color for a "
    "year. Your visitor comes in summer, and hopes that every label has come true."
  </p>
  <h3>"What a tick means"</h3>
  <p>
    "At first, a tick on a label means that its bush stands in the right soil today. In the last "
    "winter before a visit, it means that the next rain will bud that bush as asked, if you change "
    "nothing. From spring on, it means that it did."
  </p>
  <h3>"Move a piece"</h3>
  <p>
    "Drag any bush, peat bed, chalk wall or drain that you could take back, by mouse or finger, "
    "whatever is in your hand, and let go on a tile with no piece or boulder. With the keys, M "
    "lifts the piece under the cursor, the arrows carry it, and Enter sets it down. Escape puts it "
    "back. A move is one use. Terraces and soil stay behind, and a bush that's moved has no flowers "
    "until it next buds."
  </p>
  <h3>"Rework any season"</h3>
  <p>
    "Pick any season that you've reached on the strip, or press B for the one before. Later seasons "
    "are kept, and the rain goes on to the next. On your own hill, the list of years moves the "
    "strip. A tool works in the season shown, after the uses that are listed for it, and you can "
    "strike any of those out. Everything later is then replayed, and visits are judged afresh."
  </p>
  <h3>"A use can wait"</h3>
  <p>
    "A replayed use keeps its meaning, such as taking back peat or setting a terrace to the left. "
    "If it would now be refused, or change nothing, it waits until it can work again. Its list "
    "says why, and its season has a “!” on the strip. Tools don't work on a verdict's day, and the "
    "seasons after a disappointment are kept but can't be shown."
  </p>
  <h3>"Look ahead"</h3>
  <p>
    "Press Look ahead, or L, and a bubble shows each flower that the awaited visit will find if you "
    "change nothing more. On your own hill, they're next summer's. The ticks and counts then go by "
    "the bubbles. It takes the place of the forecast, which sees one rain and no later uses. To "
    "win the rosette, go to the last visit's day."
  </p>
  <h3>"Undo"</h3>
  <p>
    "Undo takes back your latest use, striking out or rain into a new season, and shows the season "
    "that you made it in. Start over clears every season. A rosette is never lost."
  </p>
}

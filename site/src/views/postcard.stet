// Saves the hill as a picture, with a border and a greeting.
import browser
import icons { Icon }
import widgets/toasts
import ../state
import ../words

const picture_width = 1400
const picture_height = 1050
const border = 50

// The hill leaves off its tiles' names, and all that Look ahead shows, for the one frame that's
// copied.
pub var is_posing = false

pub view Postcard() {
  <button
    class="ghost icon"
    aria-label="Save a postcard"
    data-tip="Save a postcard"
    on.click={await save()}
  >
    <Icon name={icons.camera}/>
  </button>
}

fn save() {
  // The hill has to be painted again without those, and any cursor that this press put away.
  @is_posing = true
  _ = await Window.next_frame()
  @is_posing = false

  hillside = document.element("canvas#hillside")
  card = document.create_element("canvas")
  card.width = picture_width + 2 * border
  card.height = picture_height + 4 * border
  pen = card.get_context("2d") else return
  pen.fill_style = "#fbf6ea"
  pen.fill_rect(0, 0, card.width, card.height)
  pen.draw_image(hillside, border, border, picture_width, picture_height)

  baseline = card.height - border - 12
  pen.fill_style = "#3b3560"
  pen.font = "italic 44px Georgia, serif"
  pen.fill_text("Greetings from the Hydrangea Hillside", border, baseline)
  pen.text_align = :right
  pen.fill_text(words.date(state.game.garden.rains), card.width - border, baseline)

  png = (await card.blob("image/png")) else return toasts.show("The postcard couldn't be made.")
  Files.download(File([png], "{state.title}.png", type: "image/png"))
}

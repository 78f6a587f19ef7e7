// The list of visitors. Any of them can be taken in any order.
import icons { Icon }
import widgets/dialog
import ../gardens
import ../rules/visitors { own_title, visitors }
import ../state
import ./visitor_card { Pattern }

pub view GuestBook() {
  var is_open = false

  fn choose(title: Str) {
    gardens.open(title)
    @is_open = false
  }

  <button class="ghost" aria-label="Visitors" on.click={@is_open = true}>
    <Icon name={icons.award}/>
    <span class="wide-only">"Visitors"</span>
    <span class="score">
      "{visitors.count(it => gardens.pleased.has(it.title))}/{visitors.size}"
    </span>
  </button>
  if @is_open {
    <dialog.Dialog class="book" aria-label="Guest book" on.close={@is_open = false}>
      <h2>"The guest book"</h2>
      <div class="guests">
        for index, visitor in visitors key index {
          <button
            class="plain guest"
            aria-current={visitor.title == state.title}
            on.click={choose(visitor.title)}
          >
            <Pattern visit={visitor.request.visits[0]}/>
            <b>"{index + 1}. {visitor.title}"</b>
            <small>{visitor.name}</small>
            if gardens.pleased.has(visitor.title) {
              <span class="rosette" role="img" aria-label="Pleased">
                <Icon name={icons.award}/>
              </span>
            }
          </button>
        }
      </div>
      <footer class="row">
        <button on.click={choose(own_title)}>
          <Icon name={icons.sprout}/>"Garden your own hill"
        </button>
        <button class="end" on.click={@is_open = false}>"Close"</button>
      </footer>
    </dialog.Dialog>
  }
}

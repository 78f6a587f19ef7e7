// Keeps the notebook in the browser, where every tab shares it, and warns if a save can't be read.
import storage
import widgets/toasts
import ./rules/notebook { Journal, Notebook, read_notebook }
import ./rules/schedule { Change }
import ./words

live slot = storage.slot("hydrangea-hillside", Notebook {}, from_text: read_notebook)

pub live notebook = @slot.value

pub fn add_change(seen: Journal, change: Change) {
  // A warning that this very change brings up has to stay, since nobody has read it yet.
  was_warned = @shows_warning
  if not change_notebook(it => it.add_change(seen, change)) { return tell_of_other_tab() }
  if was_warned { dismiss_warning() }
}

pub fn keep_changes(seen: Journal, count: Size) {
  if not change_notebook(it => it.keep_changes(seen, count)) { tell_of_other_tab() }
}

pub fn show_season(title: Text, season: Size) {
  change_notebook(it => it.show_season(title, season))
}

pub fn open(title: Text) { change_notebook(it => it.open = copy title) }

// Any save sets unreadable text aside, even text that this tab hadn't heard of. The slot then
// forgets that there was any, so the notebook has to remember.
fn change_notebook<R: Owned>(make_change: pure fn(edit Notebook) -> R) -> R {
  @slot.read_again()
  if @has_only_unreadable_text { @slot.change(it => it.owes_warning = true) }
  @slot.change(make_change)
}

fn tell_of_other_tab() {
  toasts.show("That garden has changed in another tab. Have another look, and try again.")
}

// Unreadable text is no loss to a tab that still has a notebook, from before or yet to be saved.
live has_only_unreadable_text = @slot.is_unreadable and @slot.found is none

// The slot knows of a loss until the next save, and the notebook does from then on.
live shows_warning = @has_only_unreadable_text or @notebook.owes_warning

task warn_of_loss {
  run while @shows_warning

  _ = await toasts.show_with_button(words.lost_save, "Got it", kind: :warning, duration: 0s)
  dismiss_warning()
}

fn dismiss_warning() { change_notebook(it => it.owes_warning = false) }

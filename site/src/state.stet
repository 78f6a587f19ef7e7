// The open garden at the season that's shown, and the changes that the gardener makes to it.
import widgets/toasts
import ./rules/gardening { Refusal }
import ./rules/notebook { Journal }
import ./rules/schedule { Schedule }
import ./rules/timeline { Timeline }
import ./rules/use { Use }
import ./rules/visitors { request_for, visitors }
import ./saves
import ./words

pub live title = saves.notebook.open else visitors[0].title
pub live visitor = visitors.first_where(it => it.title == @title)
pub live journal = saves.notebook.journal(@title)
pub live can_start_over = not @journal.changes.is_empty()
pub live schedule = Schedule(@journal.changes)
live wanted_season = saves.notebook.season(@title)
pub live timeline = Timeline(request_for(@title), @schedule, @wanted_season)
pub live game = @timeline.shown.game
pub live season: Size = @timeline.shown.season()
pub live forecast = if @game.verdict is none { some(@game.garden.forecast()) } else { none }

pub fn add_use(use: Use) {
  _ = @game.garden_after(use) catch refusal { return refuse(refusal) }
  saves.add_change(@journal, :add(@season, use))
}

pub fn let_it_rain() {
  if @game.verdict is not none { return refuse(:game_over) }
  if @season < @schedule.last_season() { return show_season(@season + 1) }
  saves.add_change(@journal, :rain)
}

pub fn strike_out(index: Size) { saves.add_change(@journal, :strike(@season, index)) }

pub fn undo() {
  saves.keep_changes(@journal, max(@journal.changes.size - 1, 0))
}

pub fn start_over(seen: Journal) { saves.keep_changes(seen, 0) }
pub fn show_season(wanted: Size) { saves.show_season(@title, wanted) }

pub fn refuse(reason: Refusal) { toasts.show(words.refusal(reason), duration: 3s) }

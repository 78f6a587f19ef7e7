// What the page knows, and the ways that it changes.
import widgets/toasts
import ./answer
import ./rules/garden { Garden }
import ./rules/gardening { Refusal }
import ./rules/hill { Tile }
import ./rules/notebook { Journal }
import ./rules/plot { Plot }
import ./rules/preview { preview }
import ./rules/prospect { look_ahead }
import ./rules/schedule { Schedule }
import ./rules/ticks { complaint }
import ./rules/timeline { Timeline }
import ./rules/tool { Tool }
import ./rules/use { Movable, Use, use_for }
import ./rules/visitors { Visitor, request_for, visitors }
import ./saves
import ./words

pub live title = saves.notebook.open else visitors[0].title
pub live visitor = visitors.first_where(it => it.title == @title)
pub live journal = saves.notebook.journal(@title)
pub live can_start_over = not @journal.changes.is_empty()
pub live schedule = Schedule(@journal.changes)
live wanted_season = saves.notebook.season(@title)
pub live timeline = Timeline(request_for(@title), @schedule, @wanted_season)
pub live game = @timeline.shown.game
pub live season: Size = @timeline.shown.season()
pub live forecast = if @game.verdict is none { some(@game.garden.forecast()) } else { none }
pub live pleased = saves.notebook.pleased

// The next one who hasn't been pleased, going round to any who were skipped.
pub live next_visitor: Visitor? = {
  here = visitors.find_where(it => it.title == @title) else 0
  (visitors[here..] + visitors[..here]).first_where(it => not @pleased.has(it.title))
}

pub type Hand = tool(Tool) | tester

pub live hands = @game.request.tools().map(tool => Hand.tool(tool)) + [Hand.tester]

// Another tab can open a garden whose shed doesn't have what was picked up.
var picked: Hand? = none
pub live hand = @hands.first_where(it => it == @picked) else @hands[0]

// The tile that the pointer is on, and the one that the jar of cabbage juice stands on.
pub var cursor: Tile? = none
pub var tested: Tile? = none

// A piece that's being carried stays in the garden until it's set down, at the cursor.
pub data Lifted { tool: Movable, from: Tile }

pub var lifted: Lifted? = none

live intended_move: Use? = match (@lifted, @cursor) {
  (some(piece), some(to)) if to != piece.from => Use {
    job: :move(piece.tool, to),
    tile: piece.from,
  }
  else => none
}

// It mustn't be carried into another season or garden, or outlast a change to this one.
task put_back_on_change {
  restart on @game

  put_back()
}

// The hill has room for only one of these at a time.
pub type Overlay = forecast | look_ahead

var overlay: Overlay? = none
pub live shows_forecast = @overlay == :forecast
pub live looks_ahead = @overlay == :look_ahead
pub live prospect = if @looks_ahead { look_ahead(@timeline.shown, @schedule) } else { none }

// The garden whose answer was asked for. Another tab can open one whose answer wasn't.
var answer_asked_for: Text? = none
pub live shows_answer = @answer_asked_for == @title

// The answer's garden in each season.
pub live answer_layouts: List<Garden> = if @visitor is some(guest) {
  answer.layouts(guest.request, guest.answer)
} else {
  []
}

// What the answer would add this season, and what a click or a move would.
pub live ghosts = {
  var found = List<(Tile, Plot)>()
  if @shows_answer
      and @game.verdict is none
      and @answer_layouts.get(@game.garden.rains) is some(layout) {
    found.append(layout.additions_to(@game.garden))
  }

  if @intended_move is some(move) { found.append(preview(@game, move)) }
  if (@lifted, @hand, @cursor) is (none, :tool(tool), some(tile)) {
    found.append(preview(@game, use_for(tool, tile, @game.garden)))
  }

  found
}

// The tiles that the visitor's card names, in an answer or a complaint.
pub live named = {
  var tiles = List<Tile>()
  if @shows_answer and @game.verdict != :pleased {
    tiles = answer.named_tiles(@game.request.garden, @answer_layouts)
  }

  if complaint(@game) is some(wish) and not tiles.has(wish.tile) { tiles.push(wish.tile) }
  tiles
}

pub fn toggle_answer() {
  @answer_asked_for = if @shows_answer { none } else { some(@title) }
}

pub fn toggle(switched: Overlay) {
  if @game.verdict is not none { return }
  @overlay = if @overlay == switched { none } else { some(switched) }
}

pub fn pick_up(choice: Hand) { @picked = choice }
pub fn point_at(tile: Tile?) { @cursor = tile }
pub fn test_soil(tile: Tile) { @tested = tile }

pub fn work_on(tile: Tile) {
  if @hand is :tool(tool) { add_use(use_for(tool, tile, @game.garden)) } else { test_soil(tile) }
}

pub fn lift(from: Tile) {
  tool = @game.piece_to_move(from) catch refusal { return refuse(refusal) }
  @lifted = Lifted { tool, from }
}

pub fn put_back() { @lifted = none }

pub fn set_down() {
  intended = @intended_move
  put_back()
  if intended is some(move) { add_use(move) }
}

fn add_use(use: Use) {
  _ = @game.garden_after(use) catch refusal { return refuse(refusal) }
  saves.add_change(@journal, :add(@season, use))
}

pub fn let_it_rain() {
  if @game.verdict is not none { return refuse(:game_over) }
  if @season < @schedule.last_season() {
    show_season(@season + 1)
  } else {
    saves.add_change(@journal, :rain)
  }
}

pub fn strike_out(index: Size) { saves.add_change(@journal, :strike(@season, index)) }

pub fn undo() {
  saves.keep_changes(@journal, max(@journal.changes.size - 1, 0))
}

pub fn start_over(seen: Journal) { saves.keep_changes(seen, 0) }

pub fn show_season(wanted: Size) { saves.show_season(@title, wanted) }

pub fn open(garden_title: Str) {
  saves.open(garden_title)
  @picked = none
  @tested = none
  @answer_asked_for = none
}

fn refuse(reason: Refusal) { toasts.show(words.refusal(reason), duration: 3s) }

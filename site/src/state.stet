// What the page knows, and the ways that it changes.
import json { Json }
import storage
import widgets/toasts
import ./rules/game { Move, replay }
import ./rules/hill { Tile }
import ./rules/tool { Tool }
import ./rules/visitors { own_hill }
import ./words

// Each garden has a diary of the moves that were made in it, under the garden's title.
data Notebook { diaries: Map<Text, List<Move>> = Map() }
Notebook is Json

live notebook = storage.slot("hydrangea-hillside", Notebook {})
live title = "Your own hill"

pub live diary = @notebook.value.diaries.get(@title) else []
pub live game = replay(own_hill, @diary)

pub var hand = Tool.bush

// The tile that the pointer is on.
pub var cursor: Tile? = none

pub fn pick_up(tool: Tool) { @hand = tool }
pub fn point_at(tile: Tile?) { @cursor = tile }
pub fn work_on(tile: Tile) { play(:use(@hand, tile)) }
pub fn let_it_rain() { play(:rain) }
pub fn undo() { keep_moves(max(@diary.size - 1, 0)) }
pub fn start_over() { keep_moves(0) }

fn play(move: Move) {
  var next = copy @game
  next.play(move) catch refusal { return toasts.show(words.refusal(refusal), duration: 3s) }
  page = @title
  @notebook.change(it => it.diaries.get_or_insert(page, []).push(move))
}

fn keep_moves(count: Int) {
  page = @title
  @notebook.change(it => it.diaries.get_or_insert(page, []).truncate(count))
}

// All that's saved, which every tab shares. A tab can miss what another has written here, so each
// change comes with the diary that the gardener was looking at.
import json { Json }
import ./game { Move }

// A garden is known by its title, and has a diary of the moves that were made in it.
pub data Notebook {
  open: Text? = none,
  diaries: Map<Text, List<Move>> = Map(),
  pleased: List<Text> = [],
  // This notebook took the place of one that couldn't be read, and the page is still saying so.
  shows_loss: Bool = false,
}

pub Notebook is Json

pub data Diary { title: Text, moves: List<Move> }

// How many moves were made before the first rain.
pub fn Diary.opening_size(self) -> Size { @moves.find(:rain) else @moves.size }

// How many uses of a tool come after the first moves. A click that changed nothing isn't a move.
pub fn Diary.uses_after(self, count: Size) -> Size {
  require count <= @moves.size
  claim (result == 0) == are_only_rains_after(self, count)

  @moves[count..].count(move => move is :use(_, _))
}

pub spec fn are_only_rains_after(diary: Diary, count: Int) -> Bool {
  every index, move in diary.moves { index < count or move == :rain }
}

pub fn Notebook.diary(self, title: Str) -> Diary {
  claim result.title == title and result.moves == (@diaries.get(title) else [])

  Diary { title, moves: @diaries.get(title) else [] }
}

// Returns false if the diary isn't as it was seen.
pub fn Notebook.add_move(edit self, seen: Diary, move: Move, has_pleased: Bool) -> Bool {
  // A move, and any rosette that it won, is only saved in the garden that it was judged in.
  claim result == ((old self).diary(seen.title) == seen)
  claim if result { @diary(seen.title).moves == seen.moves + [move] } else { self == old self }
  claim if result and has_pleased { @pleased.has(seen.title) } else { @pleased == old @pleased }

  claim every title in old @pleased { @pleased.has(title) }
  claim every title in @pleased { title == seen.title or (old @pleased).has(title) }
  claim are_others_kept(old self, self, seen.title)

  if @diary(seen.title) != seen { return false }
  @diaries.get_or_insert(seen.title, []).push(move)
  if has_pleased and not @pleased.has(seen.title) { @pleased.push(seen.title) }
  true
}

// Goes back to a diary's first moves. Returns false if it isn't as it was seen.
pub fn Notebook.keep_moves(edit self, seen: Diary, count: Size) -> Bool {
  require count <= seen.moves.size

  // No move is erased that the gardener hasn't seen.
  claim result == ((old self).diary(seen.title) == seen)
  claim if result { @diary(seen.title).moves == seen.moves[..count] } else { self == old self }

  claim @pleased == old @pleased and are_others_kept(old self, self, seen.title)

  if @diary(seen.title) != seen { return false }
  @diaries.get_or_insert(seen.title, []).truncate(count)
  true
}

spec fn are_others_kept(before: Notebook, after: Notebook, changed: Str) -> Bool {
  every title: Text {
    title == changed or after.diaries.get(title) == before.diaries.get(title)
  }
}

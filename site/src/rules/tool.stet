// What the gardener can do to one tile.
import json { Json }
import ./hill { Side }
import ./plot { Piece, Plot }

pub type Tool = bush | peat | chalk | drain | terrace | trowel | sand | loam | clay
pub Tool is Json

pub table Tool.piece(self) -> Piece? {
  :bush  => Piece.bush
  :peat  => Piece.peat
  :chalk => Piece.chalk
  :drain => Piece.drain
  else   => none
}

// Whether a plot has the thing that this tool places.
pub fn Tool.is_on(self, plot: Plot) -> Bool {
  // The shed's claims count by this, so it has its own.
  claim result == match self {
    :bush => plot.piece == :bush
    :peat => plot.piece == :peat
    :chalk => plot.piece == :chalk
    :drain => plot.piece == :drain
    :terrace => plot.terrace is not none
    :trowel | :sand | :loam | :clay => false
  }

  if self == :terrace {
    plot.terrace is not none
  } else {
    plot.piece is not none and plot.piece == @piece()
  }
}

// A plot after this tool is used on it. Using a piece's tool again takes the piece back, and the
// trowel takes back everything that `fixed` doesn't have.
pub fn Tool.used_on(self, plot: Plot, fixed: Plot) -> Plot {
  // No tool colors a bush, or puts a drop into the soil. Only rain does that.
  claim result.flower is none or result.flower == plot.flower
  claim result.held
    == if self is :sand | :loam | :clay and result.soil != plot.soil { 0 } else { plot.held }

  match self {
    :bush | :peat | :chalk | :drain => plot.with_piece(if @is_on(plot) { none } else { @piece() })
    :terrace => Plot { ..plot, terrace: turned(plot.terrace) }
    :trowel => Plot { ..plot.with_piece(fixed.piece), terrace: fixed.terrace }
    :sand => plot.with_soil(:sand)
    :loam => plot.with_soil(:loam)
    :clay => plot.with_soil(:clay)
  }
}

table turned(terrace: Side?) -> Side? {
  none         => Side.left
  some(:left)  => Side.right
  some(:right) => none
}

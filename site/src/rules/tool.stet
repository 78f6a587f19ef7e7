// What the gardener can do to one tile.
import json { Json }
import ./plot { Piece, Plot }

pub type Tool = bush | peat | chalk | drain | terrace | trowel | sand | loam | clay
pub Tool is Json

pub table Tool.piece(self) -> Piece? {
  :bush  => Piece.bush
  :peat  => Piece.peat
  :chalk => Piece.chalk
  :drain => Piece.drain
  else   => none
}

// Whether a plot has the thing that this tool places.
pub fn Tool.is_on(self, plot: Plot) -> Bool {
  // The shed's claims count by this, so it has its own.
  claim result == match self {
    :bush => plot.piece == :bush
    :peat => plot.piece == :peat
    :chalk => plot.piece == :chalk
    :drain => plot.piece == :drain
    :terrace => plot.terrace is not none
    :trowel | :sand | :loam | :clay => false
  }

  if self == :terrace {
    plot.terrace is not none
  } else {
    plot.piece is not none and plot.piece == @piece()
  }
}

// Reads the little drawings in which gardens are written down. A drawing has a word for each tile.
// They're all in the source, so a wrong one is a bug.
import ./garden { Garden }
import ./hill { Side }
import ./plot { Piece, Plot }

// Each letter of a word adds something to its tile. The soils are `.` for sand, `:` for loam and
// `#` for clay. `B`, `P`, `C` and `D` are a bush, peat, chalk and a drain, and `O` is a boulder.
// `<` and `>` are terraces that spill that way.
pub fn garden_from(drawing: Str) -> Garden {
  Garden { plots: drawing.words().list().map(plot_from) }
}

fn plot_from(word: Str) -> Plot {
  var plot = Plot {}
  for letter in word.chars {
    match letter {
      '.' => plot.soil = :sand
      ':' => plot.soil = :loam
      '#' => plot.soil = :clay
      'B' => plot.piece = Piece.bush
      'P' => plot.piece = Piece.peat
      'C' => plot.piece = Piece.chalk
      'D' => plot.piece = Piece.drain
      'O' => plot.piece = Piece.boulder
      '<' => plot.terrace = Side.left
      '>' => plot.terrace = Side.right
      else => panic("a drawing has an unknown letter")
    }
  }

  plot
}

// The colors of a hydrangea, from the most acid soil to the most limy.
pub type Shade = blue | sky | lilac | blush | pink

// A reading counts drops, with acid below zero and lime above it.
pub fn shade_for(reading: Int) -> Shade {
  claim if result is :blue | :sky { reading < 0 }
  claim if result is :blush | :pink { reading > 0 }
  claim (result == :blue) == (reading <= -6) and (result == :pink) == (reading >= 6)
  claim (result == :lilac) == (-1 <= reading <= 1)

  match reading {
    -5..=-2 => :sky
    -1..=1 => :lilac
    2..=5 => :blush
    else => if reading < 0 { :blue } else { :pink }
  }
}

pub proof fn more_lime_is_never_bluer(reading: Int, limier: Int) {
  claim if reading <= limier { Int(shade_for(reading)) <= Int(shade_for(limier)) }
}

expect [-6, -5, -2, -1].map(shade_for) == [Shade.blue, :sky, :sky, :lilac]
expect [1, 2, 5, 6].map(shade_for) == [Shade.lilac, :blush, :blush, :pink]

// Time passes one rain at a time, and each rain begins a season.

// A gardener's year runs from one flowering to the next.
pub table Season | label: Str {
  summer         | "Summer"
  autumn         | "Autumn"
  winter         | "Winter"
  spring         | "Spring"
}

pub const rains_a_year = 4

pub fn season_after(rains: Int) -> Season {
  // Visitors come after whole years, and the buds set one rain before that.
  claim (result == :summer) == (rains.floor_mod(4) == 0)
  claim (result == :spring) == (rains.floor_mod(4) == 3)

  Season.all[rains.floor_mod(rains_a_year)]
}

expect [0, 1, 2, 3, 4].map(season_after) == [Season.summer, :autumn, :winter, :spring, :summer]

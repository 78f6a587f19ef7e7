// How the page says things.
import ./rules/calendar { rains_a_year, season_after }
import ./rules/game { Game }
import ./rules/garden { Forecast, Garden }
import ./rules/gardening { Refusal }
import ./rules/hill { Tile, tile_name }
import ./rules/plot { Piece, Plot }
import ./rules/prospect { Prospect }
import ./rules/request { Visit }
import ./rules/shade { Shade }
import ./rules/ticks { are_buds_final, complaint, is_last_winter, misses }
import ./rules/tool { Tool }
import ./rules/use { Use }

pub fn date(rains: Int) -> Text {
  "{season_after(rains).label}, year {rains / rains_a_year + 1}"
}

expect [0, 3, 4].map(date) == ["Summer, year 1", "Spring, year 1", "Summer, year 2"]

pub table tool_name(tool: Tool) -> Str {
  :bush    => "Bush"
  :peat    => "Peat bed"
  :chalk   => "Chalk wall"
  :drain   => "Drain"
  :terrace => "Terrace"
  :trowel  => "Trowel"
  :sand    => "Sand"
  :loam    => "Loam"
  :clay    => "Clay"
}

pub table tool_use(tool: Tool) -> Str {
  :bush    => "A bush takes its color from its own soil as spring arrives, and flowers in summer."
  :peat    => "A peat bed sends 24 drops of acid downhill in every rain. Acid makes blue."
  :chalk   => "A chalk wall sends 24 drops of lime downhill in every rain. Lime makes pink."
  :drain   => "A drain swallows all that seeps into its tile."
  :terrace => "A terrace spills to the left. Click it again for the right, and again to level it."
  :trowel  => "The trowel takes back whatever you've put on a tile."
  :sand    => "Sand changes at once, and forgets at once."
  :loam    => "Loam goes half of the way each season."
  :clay    => "Clay changes slowly, and remembers for years."
}

pub table refusal(reason: Refusal) -> Str {
  :game_over                  => "This visit is over. Go to an earlier season to go on gardening here."
  :not_in_shed                => "That isn't in the shed."
  :none_left                  => "You have none left. Click one that you've placed to take it back."
  :fixed or :nothing_of_yours => "That was here before you, and has to stay."
  :nothing_to_do              => "There's nothing to change there."
  :no_piece                   => "There's no piece there to move."
  :occupied                   => "That tile already has something on it, and a move never replaces anything."
}

pub fn use(which: Use) -> Text {
  (thing, place) = (tool_name(which.job.tool()), tile_name(which.tile))
  match which.job {
    :place(_) => "{thing} placed on {place}"
    :take_back(_) => "{thing} taken back from {place}"
    :terrace(side) => "{thing} on {place} set to the {side.name}"
    :level => "{thing} on {place} leveled"
    :clear => "{thing} on {place}"
    :dig_in(_) => "{thing} dug into {place}"
    :move(_, to) => "{thing} moved from {place} to {tile_name(to)}"
  }
}

// Why a use waits.
pub fn wait(which: Use, reason: Refusal) -> Text {
  thing = tool_name(which.job.tool()).lower_ascii()
  match reason {
    :game_over => "tools don't work on a verdict's day"
    :not_in_shed | :none_left => "there's no {thing} left in the shed"
    :fixed => "what was there before you has to stay"
    :occupied => "the tile that it would move to already has something on it"
    :nothing_to_do | :nothing_of_yours | :no_piece => match which.job {
      :place(_) => "there's already a {thing} there"
      :take_back(_) => "there's no {thing} there to take back"
      :terrace(_) => "it already spills that way"
      :level => "there's no terrace there to level"
      :clear => "there's nothing to clear"
      :dig_in(_) => "the soil is already {thing}"
      :move(_, _) => "there's no {thing} on {tile_name(which.tile)} to move"
    }
  }
}

pub const no_cursor = "Put the cursor on a piece first, and then press M to lift it."

pub const lost_save = "Your saved gardens couldn't be read, so this is a new game. The old text is "
  + "still kept in this browser."

// Such as "C4: a blue bush on clay, terraced to the left".
pub fn tile(garden: Garden, which: Tile) -> Text {
  plot = garden.plots[which]
  terrace = if plot.terrace is some(side) { ", terraced to the {side.name}" } else { "" }
  "{tile_name(which)}: {standing_on(plot)} {plot.soil.name}{terrace}"
}

// What Look ahead adds to that.
pub fn bloom(prospect: Prospect, which: Tile) -> Text {
  shade = prospect.garden.plots[which].flower else return ""
  ". Will bloom {shade.name}"
}

// What carrying a piece adds in place of that, since a phone has no room for both.
pub fn carrying(tool: Tool, from: Tile) -> Text {
  ". Carrying the {tool_name(tool).lower_ascii()} from {tile_name(from)}"
}

fn standing_on(plot: Plot) -> Text {
  match plot.piece {
    none => "bare"
    some(:bush) => "a {plot.flower?.name else "young"} bush on"
    some(piece) => "a {piece_name(piece)} on"
  }
}

pub table piece_name(piece: Piece) -> Str {
  :bush    => "bush"
  :peat    => "peat bed"
  :chalk   => "chalk wall"
  :drain   => "drain"
  :boulder => "boulder"
}

// Such as "blue at D3, D4; pink at D5".
pub fn wishes(visit: Visit) -> Text {
  Shade.all
    .filter_map(shade => {
      names = visit.wishes.filter(wish => wish.shade == shade).map(wish => tile_name(wish.tile))
      if names.is_empty() { none } else { some("{shade.name} at {names.join(", ")}") }
    })
    .join("; ")
}

// How one of the request's visits is going.
pub fn progress(game: Game, index: Size, prospect: Prospect? = none) -> Text {
  if index < game.visits_granted { return "Granted" }
  wished = game.request.visits[index].wishes
  if prospect is some(ahead) and ahead.counts[index] is some(blooming) {
    return "{blooming} of {wished.size} will bloom as asked"
  }

  if index > game.visits_granted { return "The visit after" }

  count = "{wished.size - misses(game).size} of {wished.size}"
  if game.verdict is not none { return "{count} bloomed as asked" }
  if are_buds_final(game) {
    "{count} budded as asked"
  } else if is_last_winter(game) {
    "{count} will bud as asked"
  } else {
    "{count} planted in the right soil"
  }
}

// What a disappointed visitor found.
pub fn shortfall(game: Game) -> Text {
  first = complaint(game) else return ""
  missed = misses(game)
  plot = game.garden.plots[first.tile]
  found = match plot.flower {
    some(shade) => "it bloomed {shade.name}"
    none if plot.piece == :bush => "it was planted too late to bud"
    none => "it has no bush"
  }

  others = if missed.size > 1 {
    " {(missed.size - 1).with_noun("other", "others")} missed too."
  } else {
    ""
  }

  "{tile_name(first.tile)} was to be {first.shade.name}, but {found}.{others}"
}

// What the calendar says is coming.
pub fn outlook(game: Game) -> Text {
  if game.verdict is not none { return "Your visitor is here" }
  if game.is_visiting_day() { return "Delighted, and coming back" }
  match game.garden.season() {
    :summer => "Buds set in 3 rains"
    :autumn => "Buds set in 2 rains"
    :winter => "Buds set in the next rain"
    :spring => "The buds have set"
  }
}

pub fn signed(drops: Int) -> Text {
  if drops > 0 { "+{drops}" } else if drops < 0 { "−{-drops}" } else { "0" }
}

pub fn chemistry(reading: Int) -> Text {
  if reading == 0 {
    "Neutral"
  } else {
    "{if reading < 0 { "Acid" } else { "Lime" }} {signed(reading)}"
  }
}

pub table readings_for(shade: Shade) -> Str {
  :blue  => "−6 or less"
  :sky   => "−5 to −2"
  :lilac => "−1 to +1"
  :blush => "+2 to +5"
  :pink  => "+6 or more"
}

// What the next rain will do to one tile.
pub fn next_rain(forecast: Forecast, which: Tile) -> Text {
  sent = forecast.shares.filter(share => share.from == which).map(share => match share.to {
    :tile(lower) => "{signed(share.drops)} to {tile_name(lower)}"
    :drain => "{signed(share.drops)} down the drain"
    :brook => "{signed(share.drops)} to the brook"
  })

  plot = forecast.garden.plots[which]
  sending = if sent.is_empty() { "" } else { "send {sent.join(" and ")}, then " }
  budding = if forecast.garden.season() == :spring and plot.flower is some(shade) {
    " and bud {shade.name}"
  } else {
    ""
  }

  "In the next rain it will {sending}read {signed(plot.reading())}{budding}."
}

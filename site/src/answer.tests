import ./rules/hill { Side, Tile, tile_named }
import ./rules/tool { Tool }
import ./rules/visitors { visitors }

// The clicks that a reader would make for one job, knowing only what the tools' captions say.
fn Game.do_job(edit self, job: Str, tile: Tile) {
  if job.strip_prefix("terrace to the ") is some(rest) {
    side = Side.from_name(rest.cut(' ').0) else panic("the answer names no side")
    expect @garden.plots[tile].terrace != side
    while @garden.plots[tile].terrace != side { play(edit self, :click(:terrace, tile)) }
    return
  }

  tool: Tool = match job {
    "clear" => :trowel
    "bush at" => :bush
    "peat bed at" => :peat
    "chalk wall at" => :chalk
    "drain at" => :drain
    else => panic("the answer has an unknown job")
  }

  play(edit self, :click(tool, tile))
}

// Waits for a line's date, and then does its jobs in the order that they're written.
fn Game.follow(edit self, line: Str) {
  (day, some(phrases)) = line.replace(".", "").cut(':') else panic("a line has no date")
  while date(@garden.rains) != day { @rain() }
  for phrase in phrases.split(';') {
    parts = phrase.replace(",", "").words().list()
    job = parts.filter(word => not is_tile_name(word)).join(" ")
    for name in parts.filter(is_tile_name) { @do_job(job, tile_named(name)) }
  }
}

fn is_tile_name(word: Str) -> Bool { word[0] is 'A'..='F' }

test "following each written answer to the letter pleases its visitor, with no step refused" {
  visitor = visitors[each(0..visitors.size)]
  gardens = layouts(visitor.request, visitor.answer)
  var game = Game(visitor.request)
  for line in instructions(visitor.request.garden, gardens) {
    game.follow(line)

    // The ghosts are drawn from this layout, so they agree with the words.
    expect game.garden == gardens[game.garden.rains]
  }

  while game.verdict is none { game.rain() }
  expect game.verdict == :pleased
}

test "the tiles that get their names are just those that the answer's words name" {
  visitor = visitors[each(0..visitors.size)]
  (start, gardens) = (visitor.request.garden, layouts(visitor.request, visitor.answer))
  written = instructions(start, gardens).join(" ")
  expect named_tiles(start, gardens).map(tile_name)
    == List.filled_by(tile_count, tile => tile_name(tile)).filter(name => written.contains(name))
}

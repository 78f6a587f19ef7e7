// What a visitor asks for, and what the gardener has to work with.
import ./calendar { rains_a_year }
import ./garden { Garden }
import ./hill { Tile }
import ./plot { Plot }
import ./shade { Shade }
import ./tool { Tool }

pub data Wish { tile: Tile, shade: Shade }

// The visitor comes in summer, this many years after the work begins.
pub data Visit { years: Int, wishes: List<Wish> }

pub fn Visit.rains(self) -> Int { @years * rains_a_year }

pub fn Visit.is_granted_by(self, garden: Garden) -> Bool {
  @wishes.all(wish => garden.plots[wish.tile].flower == wish.shade)
}

// The things that can be counted on the hill, and taken back.
pub type Supply = Tool where it is :bush | :peat | :chalk | :drain | :terrace

// The shed has how many of each thing may be on the hill at once, beyond what was there.
pub data Request { garden: Garden, shed: List<(Supply, Size)> = [], visits: List<Visit> = [] }
  where garden.rains == 0
    and are_in_order(visits)
    and garden.plots.all(plot => plot.flower is none or plot.piece == :bush)

// A visit whose day had already passed would never be judged.
fn are_in_order(visits: [Visit]) -> Bool {
  claim result == every index, visit in visits {
    visit.years > if index == 0 { 0 } else { visits[index - 1].years }
  }

  for index, visit in visits {
    earlier = if index == 0 { 0 } else { visits[index - 1].years }
    if visit.years <= earlier { return false }
  }

  true
}

// With nobody to please, the gardener has every tool, and may change anything.
pub fn Request.is_free(self) -> Bool { @visits.is_empty() }

pub fn Request.tools(self) -> List<Tool> {
  if @is_free() { Tool.all } else { @shed.map(((tool, _)) => tool) + [Tool.trowel] }
}

// What has to stay on a tile.
pub fn Request.fixed(self, tile: Tile) -> Plot {
  if @is_free() { Plot {} } else { @garden.plots[tile] }
}

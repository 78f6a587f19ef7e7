// What a click or a drag meant when it was made. Either can mean something else once an earlier
// season has changed, so it's the meaning that's kept.
import json { Json }
import ./garden { Garden }
import ./hill { Side, Tile }
import ./plot { Plot, Soil }
import ./terms { has_room }
import ./tool { Tool }

pub type Movable = Tool where it is :bush | :peat | :chalk | :drain

// A `move` takes a piece from its use's tile to another.
pub type Job =
  | place(Movable)
  | take_back(Movable)
  | terrace(Side)
  | level
  | clear
  | dig_in(Soil)
  | move(tool: Movable, to: Tile)

pub Job is Json

pub data Use { job: Job, tile: Tile }
pub Use is Json

// The tool that places what stands on a plot.
pub fn tool_for(plot: Plot) -> Movable? {
  match try plot.piece {
    :bush => Tool.bush
    :peat => Tool.peat
    :chalk => Tool.chalk
    :drain => Tool.drain
    :boulder => none
  }
}

// What a click would mean in this garden.
pub fn use_for(tool: Tool, tile: Tile, garden: Garden) -> Use {
  // It's a use of that tool, on that tile alone.
  claim result.job.tool() == tool and result.tile == tile and result.job is not :move(_, _)

  // Where there's room for what the tool places, it places one.
  claim if has_room(garden.plots[tile], tool) { result.job is :place(_) | :terrace(_) }

  Use { job: job_for(tool, garden.plots[tile]), tile }
}

// A second click takes a piece back, or turns a terrace.
pub fn job_for(tool: Tool, plot: Plot) -> Job {
  claim result.tool() == tool

  match tool {
    :bush | :peat | :chalk | :drain => if tool.is_on(plot) {
      :take_back(tool)
    } else {
      :place(tool)
    }
    :terrace => match plot.terrace {
      none => :terrace(:left)
      some(:left) => :terrace(:right)
      some(:right) => :level
    }
    :trowel => :clear
    :sand => :dig_in(:sand)
    :loam => :dig_in(:loam)
    :clay => :dig_in(:clay)
  }
}

pub fn Job.tool(self) -> Tool {
  match self {
    :place(tool) | :take_back(tool) | :move(tool, _) => tool
    :terrace(_) | :level => :terrace
    :clear => :trowel
    :dig_in(:sand) => :sand
    :dig_in(:loam) => :loam
    :dig_in(:clay) => :clay
  }
}

// The plot that this job leaves on its use's own tile. `fixed` is what has to stay there.
pub fn Job.done_to(self, plot: Plot, fixed: Plot) -> Plot {
  // No tool colors a bush, or puts a drop into the soil. Only rain does that.
  claim result.flower is none or result.flower == plot.flower
  claim result.held == if self is :dig_in(_) and result.soil != plot.soil { 0 } else { plot.held }

  match self {
    :place(tool) => plot.with_piece(tool.piece())
    :take_back(tool) | :move(tool, _) => if tool.is_on(plot) { plot.with_piece(none) } else { plot }
    :terrace(side) => Plot { ..plot, terrace: side }
    :level => Plot { ..plot, terrace: none }
    :clear => Plot { ..plot.with_piece(fixed.piece), terrace: fixed.terrace }
    :dig_in(soil) => plot.with_soil(soil)
  }
}

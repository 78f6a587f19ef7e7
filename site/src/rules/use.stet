// What a click or a drag meant when it was made. Either can mean something else once an earlier
// season has changed, so it's the meaning that's kept.
import json { Json }
import ./hill { Side, Tile }
import ./plot { Plot, Soil }
import ./tool { Tool }

pub type Movable = Tool where it is :bush | :peat | :chalk | :drain

// A `move` takes a piece from its use's tile to another.
pub type Job =
  | place(Movable)
  | take_back(Movable)
  | terrace(Side)
  | level
  | clear
  | dig_in(Soil)
  | move(tool: Movable, to: Tile)

pub Job is Json

pub data Use { job: Job, tile: Tile }
pub Use is Json

// The tool that places what stands on a plot.
pub fn tool_for(plot: Plot) -> Movable? {
  match try plot.piece {
    :bush => Tool.bush
    :peat => Tool.peat
    :chalk => Tool.chalk
    :drain => Tool.drain
    :boulder => none
  }
}

// What a click of this tool would do to a plot.
pub fn job_for(tool: Tool, plot: Plot) -> Job {
  claim result.tool() == tool

  match tool {
    :bush | :peat | :chalk | :drain => if tool.is_on(plot) {
      :take_back(tool)
    } else {
      :place(tool)
    }
    :terrace => if tool.used_on(plot, plot).terrace is some(side) { :terrace(side) } else { :level }
    :trowel => :clear
    :sand => :dig_in(:sand)
    :loam => :dig_in(:loam)
    :clay => :dig_in(:clay)
  }
}

pub fn Job.tool(self) -> Tool {
  match self {
    :place(tool) | :take_back(tool) | :move(tool, _) => tool
    :terrace(_) | :level => :terrace
    :clear => :trowel
    :dig_in(:sand) => :sand
    :dig_in(:loam) => :loam
    :dig_in(:clay) => :clay
  }
}

// Whether a plot is already as this job would leave it. `fixed` is what has to stay there.
pub fn Job.is_done(self, plot: Plot, fixed: Plot) -> Bool {
  match self {
    :place(tool) => tool.is_on(plot)
    :take_back(tool) | :move(tool, _) => not tool.is_on(plot)
    :terrace(side) => plot.terrace == side
    :level => plot.terrace is none
    :clear => plot.piece == fixed.piece and plot.terrace == fixed.terrace
    :dig_in(soil) => plot.soil == soil
  }
}

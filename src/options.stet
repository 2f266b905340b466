// The command line. The comments on Options and its fields are the text of --help.
import cli
import ./advice { Threshold }
import ./sweep
import ./wedge { ParallelAngle }

// Counts the pairs of rock fractures whose wedges could slide out of each pit wall.
pub data Options {
  fractures: cli.File,  // a CSV file with the columns dip, dip_direction, friction and perhaps id
  walls: cli.File,  // a CSV file with the columns name, slope and dip_direction
  sets: cli.File?,  // a CSV file of sets: name, dip, dip_direction, radius and perhaps friction
  threshold: advice.Limit?,  // suggest slopes that leave at most this many pairs at risk: 100 or 5%
  ignore_parallel: Bool,  // don't hold pairs that are too nearly parallel against the threshold
  parallel: ParallelAngle = 2.0,  // don't judge fractures that are less than this far apart
  step: sweep.Interval = 5,  // list flatter slopes this far apart
  plot: cli.File?,  // draw the orientation plots, in this SVG file
  wedges: cli.File?,  // list each pair that's able to slide, in this CSV file
} where threshold is not none or not ignore_parallel, "--ignore-parallel needs a --threshold"

pub Options is cli.Cli {
  fractures as "FRACTURES",
  walls as "WALLS",
  threshold as "--threshold LIMIT",
  parallel as "--parallel DEGREES",
  step as "--step DEGREES"
}

pub fn Options.wanted_threshold(self) -> Threshold? {
  @threshold.map(limit => Threshold { limit, ignores_parallel: @ignore_parallel })
}

// How far apart the counted slopes are. The plot's charts show every degree.
pub fn Options.interval(self) -> sweep.Interval {
  if @plot is none { @step } else { 1 }
}

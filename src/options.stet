// The command line. The comments on Options are what --help prints.
import cli
import ./labels { Scale }
import ./meters { Meters }
import ./rules { Rules, Spacing }

type ToleranceInMeters = Meters where 0 <= it <= 12_000

// Thins SURVEY, a CSV file with the columns x, y and depth in meters, into the numbers of a chart.
// The draft is saved in FOLDER, and if one is already there, the work carries on from it.
pub data Options {
  survey: cli.File,
  folder: cli.File,
  scale: Scale?,  // draw the chart at 1:N (default 10000)
  // flag an omitted point that's shallower by more than this (default 0.5)
  tolerance: ToleranceInMeters?,
  spacing: Spacing?,  // keep printed depths this far apart on paper (default 12)
  // carry over the draft that's there, with its scale, tolerance and spacing unless they're given
  from: cli.File?,
  from_survey: cli.File?,  // the survey that the old draft was made from
} where (from is none) == (from_survey is none), "--from and --from-survey go together"

pub Options is cli.Cli {
  survey as "SURVEY"
  folder as "FOLDER"
  scale as "--scale N"
  tolerance as "--tolerance METERS"
  spacing as "--spacing MM"
  from as "--from OLD_FOLDER"
  from_survey as "--from-survey OLD_SURVEY"
}

// Returns these rules, with those that the command line gives in their place.
pub fn Options.applied_to(self, usual: Rules) -> Rules {
  Rules {
    scale: @scale else usual.scale,
    tolerance: @tolerance?.units else usual.tolerance,
    spacing: @spacing else usual.spacing,
  }
}

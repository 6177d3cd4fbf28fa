// What the cartographer chooses for a chart.
import ./labels { Scale }

// Millimeters of depth, up to that of the deepest sea.
pub type Tolerance = Int where 0 <= it <= 12_000_000

// Millimeters of paper, up to the width of a sheet.
pub type Spacing = Int where 1 <= it <= 1000

// `spacing` is how far apart the first selection puts its soundings, except over shoals.
pub data Rules { scale: Scale = 10_000, tolerance: Tolerance = 500, spacing: Spacing = 12 }

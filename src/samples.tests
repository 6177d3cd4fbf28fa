// Surveys and soundings for tests. At 1:10,000 a character covers 15 by 30 m.
import printf
import ./meters { Meters }
import ./rules { Rules }
import ./sounding { Sounding }

// The 5 is thinned out by the 2, and is then a hidden shallow, since it's nearer to the 9.
pub const slope = "x,y,depth\n0,0,2\n0,90,5\n0,130,9\n"

// The 2 is printed, and crowds out the 3.
pub const rocks = "x,y,depth\n0,0,2\n40,0,3\n50,0,10\n"

// Lines 2, 5 and 6 are printed. Line 7 is a hidden shallow, and line 3 is crowded.
pub const cove = "x,y,depth\n0,0,4\n40,0,5\n50,0,12\n300,0,5\n430,0,9\n370,0,6\n"

// Lines 2, 5, 6, 8 and 9 are printed. Lines 7 and 10 are hidden shallows, and line 3 is crowded.
pub const bay =
  "x,y,depth\n0,0,2\n40,0,3\n50,0,10\n300,0,5\n430,0,9\n370,0,6\n700,0,5\n830,0,9\n780,0,7\n"

pub const harbor: [u8] = embed "../samples/harbor.csv"

pub fn sounding_at(line: Size, x: Int, y: Int, depth: Meters) -> Sounding {
  Sounding { line, x: x * 1000, y: y * 1000, depth: depth.units }
}

// Generated points lie on a small, coarse grid, so that labels collide and distances tie.
pub type Step = Int where -12 <= it <= 12
pub type Level = Int where -4 <= it <= 40
pub data Point { east: Step, north: Step, level: Level }

// A survey is never empty, so this begins with a point of its own.
pub fn survey_of(points: [Point]) -> List<Sounding> {
  var soundings: List<Sounding> = [sounding_at(2, 0, 0, 9.5)]
  for index, point in points {
    depth = Meters.units(point.level * point.level.abs() * 25)
    soundings.push(sounding_at(index + 3, point.east * 15, point.north * 15, depth))
  }

  soundings
}

// The same, but 29 m deeper, where most figures are wider in feet than in meters.
pub fn deep_survey_of(points: [Point]) -> List<Sounding> {
  survey_of(points).map(each => Sounding { ..each, depth: each.depth + 29_000 })
}

// Rules under which those points are hidden, crowded or neither.
pub table Setup | rules: Rules {
  usual         | Rules {}
  strict        | Rules { tolerance: 0 }
  lenient       | Rules { tolerance: 4000, spacing: 30 }
  close         | Rules { scale: 5001, tolerance: 1250, spacing: 40 }
  packed        | Rules { scale: 25_000, tolerance: 25, spacing: 1 }
}

// A flat seabed at 10 m, sounded every 10 m over 300 by 300 m, with rocks at these places.
pub fn seabed_with(peaks: [(Int, Int, Meters)]) -> List<Sounding> {
  var soundings = List<Sounding>()
  for y in 0..=300 by 10 {
    for x in 0..=300 by 10 {
      depth = peaks.first_where(rock => rock.0 == x and rock.1 == y).map(rock => rock.2) else 10
      soundings.push(sounding_at(soundings.size + 2, x, y, depth))
    }
  }

  soundings
}

// Returns a number as a tool that reads it into a float and prints it with %.18e would.
pub fn with_full_digits(number: Str) -> Text {
  printf.format_double(number.to_float() else panic("it's a number"), 'e', 18)
}

expect with_full_digits("40.3") == "4.029999999999999716e+01"

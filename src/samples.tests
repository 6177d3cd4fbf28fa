// Soundings for tests. At 1:10,000 a character covers 15 by 30 m.
import printf
import ./meters { Meters }
import ./rules { Rules }
import ./sounding { Sounding }

pub fn sounding_at(line: Size, x: Int, y: Int, depth: Meters) -> Sounding {
  Sounding { line, x: x * 1000, y: y * 1000, depth: depth.units }
}

// Generated points lie on a small, coarse grid, so that labels collide and distances tie.
pub type Step = Int where -12 <= it <= 12
pub type Level = Int where -4 <= it <= 40
pub data Point { east: Step, north: Step, level: Level }

// A survey is never empty, so this begins with a point of its own.
pub fn survey_of(points: [Point]) -> List<Sounding> {
  var soundings: List<Sounding> = [sounding_at(2, 0, 0, 9.5)]
  for index, point in points {
    depth = Meters.units(point.level * point.level.abs() * 25)
    soundings.push(sounding_at(index + 3, point.east * 15, point.north * 15, depth))
  }

  soundings
}

// The same, but 29 m deeper, where most figures are wider in feet than in meters.
pub fn deep_survey_of(points: [Point]) -> List<Sounding> {
  survey_of(points).map(each => Sounding { ..each, depth: each.depth + 29_000 })
}

// Rules under which those points are hidden, crowded or neither.
pub table Setup | rules: Rules {
  usual         | Rules {}
  strict        | Rules { tolerance: 0 }
  lenient       | Rules { tolerance: 4000, spacing: 30 }
  close         | Rules { scale: 5001, tolerance: 1250, spacing: 40 }
  packed        | Rules { scale: 25_000, tolerance: 25, spacing: 1 }
}

// A flat seabed at 10 m, sounded every 10 m over 300 by 300 m, with rocks at these places.
pub fn seabed_with(rocks: [(Int, Int, Meters)]) -> List<Sounding> {
  var soundings = List<Sounding>()
  for y in 0..=300 by 10 {
    for x in 0..=300 by 10 {
      depth = rocks.first_where(rock => rock.0 == x and rock.1 == y).map(rock => rock.2) else 10
      soundings.push(sounding_at(soundings.size + 2, x, y, depth))
    }
  }

  soundings
}

// Returns a number as a tool that reads it into a float and prints it with %.18e would.
pub fn with_full_digits(number: Str) -> Text {
  printf.format_double(number.to_float() else panic("it's a number"), 'e', 18)
}

expect with_full_digits("40.3") == "4.029999999999999716e+01"

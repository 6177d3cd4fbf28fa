// Finds the nearest label to each of many points, as quickly for one shape of survey as another.
import ./labels { is_nearer, is_nearest }
import ./sounding { Coordinate, Sounding, squared_distance }

type Axis = east | north

fn Axis.of(self, point: Sounding) -> Coordinate {
  if self is :east { point.x } else { point.y }
}

// A part of the chart, cut in two until each piece has only a few labels.
type Region =
  | few(List<Sounding>)
  | halves(axis: Axis, border: Coordinate, low: Region, high: Region)

const most_in_a_piece = 8

spec fn holds(region: Region, label: Sounding) -> Bool {
  match region {
    :few(labels) => labels.has(label)
    :halves(_, _, low, high) => holds(low, label) or holds(high, label)
  }
}

// Whether every label is on its own side of each border.
spec fn is_sound(region: Region) -> Bool {
  :halves(axis, border, low, high) = region else return true
  is_sound(low) and is_sound(high) and every label: Sounding {
    (not holds(low, label) or axis.of(label) <= border)
      and (not holds(high, label) or axis.of(label) > border)
  }
}

// Returns the least and the greatest position along an axis.
fn extent(labels: [Sounding], axis: Axis) -> (Coordinate, Coordinate) {
  var least = axis.of(labels[0]), greatest = least
  for label in labels {
    (least, greatest) = (min(least, axis.of(label)), max(greatest, axis.of(label)))
  }

  (least, greatest)
}

// Each cut halves the longer side, so there are fewer than 80 levels.
fn region_of(take labels: List<Sounding>) -> Region {
  claim is_sound(result)
  claim every label: Sounding { holds(result, label) == labels.has(label) }

  if labels.size <= most_in_a_piece { return :few(labels) }
  (west, east) = extent(labels, :east)
  (south, north) = extent(labels, :north)
  if west == east and south == north { return :few(labels) }

  is_wide = east - west >= north - south
  axis: Axis = if is_wide { :east } else { :north }
  border = if is_wide { west + (east - west) / 2 } else { south + (north - south) / 2 }
  low = region_of(labels.filter(label => axis.of(label) <= border))
  high = region_of(labels.filter(label => axis.of(label) > border))
  :halves(axis, border, low, high)
}

// Returns the nearest to the point among the region's labels and the best one so far.
fn search(region: Region, point: Sounding, so_far: Sounding) -> Sounding {
  proved require is_sound(region)
  claim result == so_far or holds(region, result)
  claim not is_nearer(point, so_far, result)
  claim every label: Sounding {
    not (holds(region, label) and is_nearer(point, label, result))
  }

  var best = so_far
  match region {
    :few(labels) => for label in labels {
      if is_nearer(point, label, best) { best = label }
    }
    :halves(axis, border, low, high) => {
      across = i128(axis.of(point) - border)
      near = if across <= 0 { low } else { high }
      far = if across <= 0 { high } else { low }
      best = search(near, point, best)

      // All of the far half is at least as far away as the border.
      prove every label: Sounding {
        if holds(far, label) { squared_distance(point, label) >= across * across }
      }

      if across * across <= squared_distance(point, best) { best = search(far, point, best) }
    }
  }

  best
}

pub type Finder { pub readonly labels: List<Sounding>, whole: Region }
  claim @labels.size > 0 and is_sound(@whole)
  claim every label: Sounding { holds(@whole, label) == @labels.has(label) }

pub fn Finder.new(labels: [Sounding]) -> Finder {
  require labels.size > 0
  claim result.labels == labels

  Finder { labels, whole: region_of(labels) }
}

pub fn Finder.nearest(self, point: Sounding) -> Sounding {
  claim is_nearest(point, result, @labels)

  search(@whole, point, @labels[0])
}

// A survey, the labels that are printed from it, and which label each sounding is read by.
import ./finder { Finder }
import ./labels { Labels, is_nearer, is_nearest }
import ./sounding { Sounding }

pub type Chart {
  pub readonly survey: Frozen<List<Sounding>>,
  pub readonly labels: Labels,
  // For each sounding of the survey, the nearest printed one. A printed sounding is its own.
  pub readonly neighbors: List<Sounding>,
}
  // **Every printed depth is a real measurement at its own position.**
  claim every label in @labels.printed { @survey.has(label) }

  // No edit leaves a neighbor out of date.
  claim @neighbors.size == @survey.size
  claim every i in 0..@survey.size { is_nearest(@survey[i], @neighbors[i], @labels.printed) }

pub fn Chart.new(take survey: List<Sounding>, take placed: Labels) -> Chart {
  require placed.printed.size > 0
  proved require every label in placed.printed { survey.has(label) }
  claim result.survey.value == survey and result.labels == placed

  finder = Finder.new(placed.printed)
  neighbors = survey.map(each => finder.nearest(each))
  Chart { survey: Frozen.of(survey), labels: placed, neighbors }
}

// Takes some labels off and prints others. Returns false, and changes nothing, if a new one isn't
// in the survey or has no room, or if the chart would be left blank.
pub fn Chart.exchange(edit self, dropped: [Sounding], added: [Sounding]) -> Bool {
  claim @survey == old @survey
    and @labels.scale == old @labels.scale
    and @labels.unit == old @labels.unit
  claim result or self == old self
  claim if result {
    every each: Sounding {
      @labels.printed.has(each)
        == (added.has(each) or ((old @labels.printed).has(each) and not dropped.has(each)))
    }
  }

  var next = @labels
  next.remove(dropped)
  for at, label in added {
    invariant every each in added[..at] { @survey.has(each) }
    invariant every each: Sounding {
      next.printed.has(each)
        == (added[..at].has(each) or (@labels.printed.has(each) and not dropped.has(each)))
    }

    if not @survey.has(label) or not next.add(label) { return false }
  }

  if next.printed.is_empty() { return false }

  // Few soundings are near an edit, so the search is run again only for those.
  finder = Finder.new(next.printed)
  for i, point in @survey.value {
    invariant every j in 0..i { is_nearest(@survey[j], @neighbors[j], next.printed) }

    neighbor = @neighbors[i]
    if dropped.has(neighbor) or added.any(label => is_nearer(point, label, neighbor)) {
      @neighbors[i] = finder.nearest(point)
    }
  }

  @labels = next
  true
}

// Puts these labels in place of all the present ones.
pub fn Chart.relabel(edit self, take placed: Labels) {
  require placed.printed.size > 0
  proved require every label in placed.printed { @survey.has(label) }
  claim @survey == old @survey and @labels == placed

  if placed.printed != @labels.printed {
    finder = Finder.new(placed.printed)
    @neighbors = @survey.map(each => finder.nearest(each))
  }

  @labels = placed
}

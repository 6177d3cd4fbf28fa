// Where the cartographer is in the queue, and what she can do there. This knows nothing about the
// screen or the disk.
import ./concerns { Concern, Spot }
import ./draft { Draft }
import ./sketch { Zoom }

// The state is copied for every key, so the parts that grow with the survey are Frozen.
pub type App {
  pub readonly draft: Frozen<Draft>,
  pub readonly spots: Frozen<List<Spot>>,
  // Which spot is shown, and which of its soundings is chosen.
  pub readonly position: Size = 0,
  pub readonly row: Size = 0,
  pub readonly zoom: Zoom = 2,
}

pub fn App.new(take current: Draft) -> App {
  App { spots: Frozen.of(current.spots()), draft: Frozen.of(current) }
}

// These return none if the queue is empty.
pub fn App.spot(self) -> read Spot? { @spots.get(@position) }
pub fn App.chosen(self) -> Concern? { (try @spot()).concerns[@row] }

// Moves along the queue, and around from one end to the other.
pub fn App.move(edit self, steps: Int) {
  if @spots.is_empty() { return }
  (@position, @row) = ((@position + steps).floor_mod(@spots.size), 0)
}

pub fn App.choose(edit self, row: Size) {
  if @spot() is some(spot) and row < spot.concerns.size { @row = row }
}

pub fn App.zoom_in(edit self) {
  if Zoom.of(@zoom * 2) is some(closer) { @zoom = closer }
}

pub fn App.zoom_out(edit self) {
  if Zoom.of(@zoom / 2) is some(wider) { @zoom = wider }
}

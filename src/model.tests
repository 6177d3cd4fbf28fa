// A slow, plain draft, written from SPEC.md, README.md and NOTES.md. It shares no logic with the
// real one, and takes only the first selection from it.
import ./concerns { Referral }
import ./decisions { Action, Decision, decide }
import ./draft { Draft }
import ./rules { Rules }
import ./sounding { Line, Sounding }

pub data Model {
  survey: List<Sounding>,
  rules: Rules,
  printed: List<Sounding>,
  crowded: List<Line>,
  referrals: List<Referral> = [],
  is_in_feet: Bool = false,
}

pub fn Model.label_text(self, point: Sounding) -> Text {
  if @is_in_feet { return "{(point.depth * 1000).floor_div(304_800)}" }
  if point.depth >= 31_000 { return "{point.depth / 1000}" }
  tenths = if point.depth >= 21_000 { point.depth / 500 * 5 } else { point.depth.floor_div(100) }
  (F64(tenths) / 10.0).to_fixed(1)
}

pub fn Model.neighbor(self, point: Sounding) -> Sounding {
  nearest = @printed.min_by(label => {
    ((label.x - point.x).pow(2) + (label.y - point.y).pow(2), -label.depth, label.line)
  })

  nearest else panic("a chart is never blank")
}

pub fn Model.kind(self, point: Sounding) -> Text {
  if @neighbor(point).depth - point.depth > @rules.tolerance { return "hidden shallow" }
  if @crowded.has(point.line) { "crowded" } else { "cleared" }
}

pub fn Model.referral(self, point: Sounding) -> Int? {
  @referrals.find_where(referral => referral.lines.has(point.line))
}

// Returns the soundings that belong in the queue.
pub fn Model.listed(self) -> List<Sounding> {
  @survey.filter(point => @kind(point) != "cleared" or @referral(point) is not none)
}

// Returns the soundings that are asked about together with this one.
pub fn Model.spot_of(self, point: Sounding) -> List<Sounding> {
  @listed().filter(other => {
    @referral(other) == @referral(point)
      and (@referral(point) is not none
        or (@kind(other) == @kind(point) and @neighbor(other) == @neighbor(point)))
  })
}

pub fn Model.in_the_way(self, wanted: Sounding) -> List<Sounding> {
  width = (3 * @rules.scale).ceil_div(2)
  @printed.filter(label => {
    characters = @label_text(label).size + @label_text(wanted).size
    (label.y - wanted.y).abs() < 3 * @rules.scale
      and 2 * (label.x - wanted.x).abs() < characters * width + 2 * width
  })
}

// Returns none if the decision is refused.
fn Model.following(self, action: Action, wanted: Sounding) -> Model? {
  var next = self
  in_the_way = @in_the_way(wanted)
  lines = @spot_of(wanted).map(each => each.line)
  match action {
    :add | :swap => {
      if @printed.has(wanted) or (action is :add and not in_the_way.is_empty()) { return none }
      if action is :swap and in_the_way.is_empty() {
        next.printed.retain(label => label != @neighbor(wanted))
      }

      next.printed.retain(label => not in_the_way.has(label))
      next.printed.push(wanted)
      next.crowded.retain(line => line != wanted.line)
    }
    :keep => {
      if @referral(wanted) is not none or @kind(wanted) != "crowded" { return none }
      next.crowded.retain(line => not lines.has(line))
    }
    :refer(note) => {
      if @referral(wanted) is not none { return none }
      next.referrals.push(Referral { note, lines })
    }
    :withdraw => _ = next.referrals.remove(try @referral(wanted))
    :switch_unit | :undo => panic("these are about no sounding")
  }

  next
}

// `before` is the model before the latest decision.
fn Model.switched(self, before: Model?) -> Model {
  if before is some(unswitched) and unswitched.is_in_feet != @is_in_feet { return unswitched }
  var next = Model { ..self, printed: [], is_in_feet: not @is_in_feet }
  for label in @printed.sorted_by(each => (each.depth, each.line)) {
    if next.in_the_way(label).is_empty() {
      next.printed.push(label)
    } else {
      next.crowded.push(label.line)
    }
  }

  next
}

// Makes the decisions in a draft and in a model, and calls `check` at the start and after each.
pub fn compare(survey: [Sounding], rules: Rules, decisions: [Decision], check: fn(Draft, Model)) {
  var current = Draft.new(survey, rules), earlier = List<Model>()
  printed = current.chart.labels.printed
  var model = Model { survey, rules, printed, crowded: current.crowded.keys() }
  check(current, model)

  for decision in decisions {
    next: Model? = match (decision.action, decision.subject(current)) {
      (:switch_unit, _) => model.switched(earlier.last())
      (:undo, _) => earlier.pop()
      (_, none) => none
      (action, some((_, wanted))) => model.following(action, wanted)
    }

    expect decide(edit current, decision) == (next is not none)
    if next is some(changed) {
      if decision.action is not :undo { earlier.push(model) }
      model = changed
    }

    check(current, model)
  }
}

import ./decisions { Decision, decide }
import ./rules { Rules }
import ./samples { Point, sounding_at, survey_of }
import ./survey

fn slope() -> Draft {
  soundings = [
    sounding_at(2, -10, 130, 9.87),
    sounding_at(3, -10, 90, 5.25),
    sounding_at(4, -10, 0, -0.41),
  ]

  Draft.new(soundings, Rules {})
}

expect selection_table(slope()) == "line,x,y,depth,label\n2,-10,130,9.87,9.8\n4,-10,0,-0.41,-0.5\n"

expect concerns_table(slope()).lines() == [
  "line,x,y,depth,concern,neighbor_line,neighbor_depth,shallower_by,spot,status,note",
  `"3","-10","90","5.25","hidden shallow","2","9.87","4.62","1","open",""`,
]

test "a referred shallow is still listed, and its note can't run as a formula" {
  var current = slope()
  current.refer(current.spots()[0], "=wreck, maybe")
  expect concerns_table(current).lines()[1]
    == `"3","-10","90","5.25","hidden shallow","2","9.87","4.62","1","referred","'=wreck, maybe"`
}

fn measurements(soundings: [Sounding]) -> List<(Int, Int, Int)> {
  soundings.map(each => (Int(each.x), Int(each.y), Int(each.depth))).sorted()
}

test "the tables hold just what the draft does" (points: List<Point>, decisions: List<Decision>) {
  var current = Draft.new(survey_of(points), Rules {})
  for decision in decisions { _ = decide(edit current, decision) }

  expect measurements(survey.parse(selection_table(current)))
    == measurements(current.chart.labels.printed)

  listed = survey.parse(concerns_table(current)) catch :empty { [] }
  expect measurements(listed) == measurements(current.concerns().map(each => each.sounding))
}

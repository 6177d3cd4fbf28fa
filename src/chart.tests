import ./rules { Rules }
import ./samples { Point, sounding_at, survey_of }
import ./selection { first_selection }

const rock = Sounding { line: 2, x: 0, y: 0, depth: 2000 }
const ledge = Sounding { line: 3, x: 20_000, y: 0, depth: 3000 }
const bank = Sounding { line: 4, x: 100_000, y: 0, depth: 8000 }

fn first_chart(survey: [Sounding]) -> Chart {
  Chart.new(survey, first_selection(survey, Rules {}).labels)
}

test "neighbors follow the labels" {
  var chart = first_chart([rock, ledge, bank])
  expect chart.neighbors == [rock, rock, rock]
  expect chart.exchange([], [bank]) and chart.neighbors == [rock, rock, bank]
  expect chart.exchange([rock], [ledge]) and chart.neighbors == [ledge, ledge, bank]
}

test "an overlap, a sounding that was never measured and a blank chart are refused" {
  var chart = first_chart([rock, ledge, bank])
  expect not chart.exchange([], [bank, ledge])
  expect not chart.exchange([], [sounding_at(4, 101, 0, 8)])
  expect not chart.exchange([rock], [])
  expect chart.labels.printed == [rock]
}

test "an edited chart is the same as one made afresh" (points: List<Point>, choices: List<u8>) {
  survey = survey_of(points)
  var chart = first_chart(survey)
  for choice in choices {
    wanted = survey[choice % survey.size]
    expect chart.exchange(chart.labels.in_the_way(wanted), [wanted])
    expect chart == Chart.new(survey, chart.labels)
  }
}

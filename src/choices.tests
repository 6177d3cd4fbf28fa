import ./decisions { Decision, decide }
import ./samples { Point, sounding_at, survey_of }

test "a draft resumes from its choices" (points: List<Point>, decisions: List<Decision>) {
  var current = Draft.new(survey_of(points), Rules {})
  for decision in decisions { _ = decide(edit current, decision) }
  expect Draft.resume(survey_of(points), current.choices()) == Draft { ..current, history: [] }
}

test "a draft resumes in its unit, if its labels have room in that" {
  soundings = [sounding_at(2, 0, 0, 40), sounding_at(3, 50, 0, 41)]
  both = Choices { rules: Rules {}, printed: [2, 3], crowded: [], referrals: [] }
  expect Draft.resume(soundings, both).map(resumed => figures(resumed)) == ["40", "41"]
  expect Draft.resume(soundings, Choices { ..both, unit: :feet }) is none

  one = Choices { ..both, printed: [2], unit: :feet }
  resumed = Draft.resume(soundings, one) else panic("there's one label")
  expect figures(resumed) == ["131"] and resumed.choices() == one
}

test "choices that overlap, repeat or name no sounding are refused" {
  soundings = [sounding_at(2, 0, 0, 2), sounding_at(3, 10, 0, 5)]
  good = Choices { rules: Rules {}, printed: [2], crowded: [3], referrals: [] }
  expect Draft.resume(soundings, good) is not none

  bad = each(
    Choices { ..good, printed: [] },
    Choices { ..good, printed: [2, 3], crowded: [] },
    Choices { ..good, printed: [4] },
    Choices { ..good, crowded: [2] },
    Choices { ..good, referrals: [Referral { note: "", lines: [] }] },
    Choices { ..good, referrals: [Referral { note: "", lines: [3, 3] }] },
    Choices { ..good, referrals: [Referral { note: "", lines: [9] }] },
    Choices { ..good, changes: Frozen.of([Change { kind: :added, line: 9, before: none }]) },
  )

  expect Draft.resume(soundings, bad) is none
}

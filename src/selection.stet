// The first selection. Soundings are proposed and then given room, both from the shallowest down,
// so when two want the same room the shallower one gets it.
import ./nearby { Nearby }
import ./placing { Selection, give_room }
import ./rules { Rules }
import ./shoals { shoal_tops }
import ./sounding { Sounding, shallowest_first }

pub fn first_selection(survey: [Sounding], rules: Rules) -> Selection {
  require survey.size > 0
  claim every label in result.labels.printed { survey.has(label) }
  claim result.labels.scale == rules.scale and result.labels.unit is :meters

  // **The shallowest point is printed.**
  claim any label in result.labels.printed {
    every each in survey { label.depth <= each.depth }
  }

  give_room(proposals(survey, rules), rules.scale, :meters)
}

// Returns the top of each shoal, and each sounding that has no shallower proposal within the
// spacing. The shallowest comes first.
fn proposals(survey: [Sounding], rules: Rules) -> List<Sounding> {
  require survey.size > 0
  claim result.size > 0 and every each in survey { result[0].depth <= each.depth }
  claim every proposal in result { survey.has(proposal) }

  tops = shoal_tops(survey, rules)
  by_depth = shallowest_first(survey)
  var proposed: List<Sounding> = [by_depth[0]]
  var nearby = Nearby.within_spacing(rules)
  nearby.add(by_depth[0])
  for each in by_depth[1..] {
    if tops.has(each.line) or not nearby.has_any(each) {
      proposed.push(each)
      nearby.add(each)
    }
  }

  proposed
}

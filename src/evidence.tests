import ./methods { Method }

// Returns evidence in which every feature worked, and these ways passed these needs at each step,
// both with no kill and with each kind of one. A test can then take one thing away.
pub fn flawless(
  ways: [Way] = Method.all.map(method => method.way()),
  needs: [Need] = Need.all.filter(need => need.is_tried()),
) -> Evidence {
  var evidence = Evidence {}
  for feature in Feature.all { evidence.features[feature] = :worked }
  for way in ways {
    evidence.checks[way] = needs.flat_map(need => every_pass(way, need))
  }

  evidence
}

fn every_pass(way: Way, need: Need) -> List<Check> {
  var checks = List<Check>()
  for steps_done in 1..=way.steps.size {
    checks.push(Check { need, steps_done, finding: :worked })
    for killed_in in History.all {
      checks.push(Check { need, steps_done, killed_in, finding: :worked })
    }
  }

  checks
}

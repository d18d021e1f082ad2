// Returns a check with this finding for each step, both with no kill and with each kind of one.
pub fn every_check(way: Way, need: Need, finding: Finding) -> List<Check> {
  var checks = List<Check>()
  for steps_done in 1..=way.steps.size {
    checks.push(Check { need, steps_done, finding })
    for killed_in in History.all { checks.push(Check { need, steps_done, killed_in, finding }) }
  }

  checks
}

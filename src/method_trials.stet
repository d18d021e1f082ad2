// Puts ways of saving through all their trials, in order, and adds what those find to the evidence.
import ./asset_trials
import ./evidence { Evidence, Results }
import ./kill_trials
import ./race_trials
import ./trial { Lab, Mishap }
import ./way_tester { WayTester }
import ./ways { Way }

// A document that's in use has been saved before, so a save meets whatever the last one left.
fn try_saving_twice(edit lab: Lab, edit tester: WayTester) {
  var backup_checks = List<Mishap?>()
  save_mishap = lab.attempt(trial => {
    tester.save_to(edit trial, :first_writer, :document)
    _ = tester.save(edit trial, :second_writer, saved => {
      saved.confirm_saved(:document, :second_writer)
      backup_checks.push(saved.check(:backup, [saved.saved_by(:first_writer)]))
    })
  })

  last = tester.way.steps.size
  for mishap in backup_checks { tester.record(:keeps_previous, last, mishap) }
  tester.record(:saving, last, save_mishap)
}

fn try_way(edit lab: Lab, way: Way, evidence: Evidence) -> Results {
  var tester = WayTester(way, evidence)
  var to_recover = kill_trials.try_usual_history(edit lab, edit tester)
  try_saving_twice(edit lab, edit tester)
  to_recover += kill_trials.try_other_histories(edit lab, edit tester)
  race_trials.try_second_writer(edit lab, edit tester)
  asset_trials.try_each_asset(edit lab, edit tester, to_recover)
  tester.results
}

// Tries each way once, if its features work so far. The rest are rejected anyway.
pub fn try_all(edit lab: Lab, edit evidence: Evidence, ways: [Way]) {
  for way in ways {
    if not evidence.checks.has(way) and way.features().all(feature => evidence.shows(feature)) {
      evidence.add(way, try_way(edit lab, way, evidence))
    }
  }
}

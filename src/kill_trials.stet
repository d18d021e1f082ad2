// The trials that kill a writer after each step of a save, and see what a restart then finds.
import ./evidence { has_failure }
import ./histories { History, Kill, usual_history }
import ./reader { Sighting }
import ./trial { Lab, Mishap, Trial, mishap_in }
import ./way_tester { WayTester }

// Recovers from a kill, reads the document and saves again.
fn check_restart(edit trial: Trial, edit tester: WayTester, kill: Kill) {
  // A save that has finished may not be undone.
  var allowed: List<Sighting> = [:whole(kill.history.killed)]
  if kill.steps_done < tester.way.steps.size { allowed.push(:whole(kill.history.previous())) }

  recovery_mishap = mishap_in(() => tester.recover(edit trial))
  damage = recovery_mishap else trial.check(:document, allowed)
  save_mishap =
    recovery_mishap else mishap_in(() => tester.save_to(edit trial, :second_writer, :document))

  tester.record_kill(kill, [(:survives_kill, damage), (:saves_after_kill, save_mishap)])
  if save_mishap is none { trial.release(:second_writer) }
}

// Makes a trial for each step, in which `bring_about` gets as far as that kill. Returns the kills
// that left the recovery something to do.
fn kill_after_each_step<E>(
  edit lab: Lab,
  edit tester: WayTester,
  history: History,
  bring_about: fn(edit Trial, edit WayTester, Kill) fails E | Mishap,
) -> List<Kill> {
  var to_recover = List<Kill>()
  last = tester.way.steps.size
  for steps_done in 1..=last {
    kill = Kill { history, steps_done }
    mishap = lab.attempt(trial => {
      bring_about(edit trial, edit tester, kill)
      if tester.needs_recovery(trial) { to_recover.push(kill) }
      check_restart(edit trial, edit tester, kill)
    })

    // A Mishap that ends the trial came before the kill, so the save itself is at fault.
    if mishap is not none { tester.record(:saving, last, mishap) }
  }

  to_recover
}

fn watch_until_killed(edit trial: Trial, edit tester: WayTester, kill: Kill) {
  steps = tester.way.steps
  for at, step in steps[..kill.steps_done] {
    tester.record(:whole_for_readers, at + 1, tester.run_watched(edit trial, step))
  }

  if kill.steps_done == steps.size {
    tester.record(:saving, steps.size, trial.check(:document, [trial.saved_by(:first_writer)]))
    tester.record(:keeps_previous, steps.size, trial.check(:backup, [:whole(:original)]))
  }

  trial.kill(:first_writer)
}

// On their way to each kill, these trials also check what a reader finds during a save and after
// it. Returns the kills that left the recovery something to do.
pub fn try_usual_history(edit lab: Lab, edit tester: WayTester) -> List<Kill> {
  kill_after_each_step(edit lab, edit tester, usual_history, watch_until_killed)
}

// Returns the kills that left the recovery something to do.
pub fn try_other_histories(edit lab: Lab, edit tester: WayTester) -> List<Kill> {
  var to_recover = List<Kill>()
  for history in History.all.filter(history => history != usual_history) {
    // A way that doesn't save is rejected for that alone, and can't give a document its history.
    if has_failure(tester.results.checks, :saving) { break }
    to_recover += kill_after_each_step(edit lab, edit tester, history, (trial, saver, kill) => {
      saver.save_until_killed(edit trial, kill)
    })
  }

  to_recover
}

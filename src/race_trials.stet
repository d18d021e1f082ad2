// The trial of `one_writer`, in which a second writer tries to get in during a save.
import ./trial { Lab, Trial, mishap_in }
import ./way_tester { WayTester }

// After each step a second writer tries to begin a save, which it may only do after the last.
fn race_writers(edit trial: Trial, edit tester: WayTester) {
  steps = tester.way.steps
  for at, step in steps {
    tester.run(edit trial, :first_writer, [step])
    mishap = mishap_in(() => {
      if at + 1 < steps.size {
        trial.confirm_kept_out(:second_writer, steps[0])
      } else {
        if tester.needs_recovery(trial) { tester.recover(edit trial) }
        tester.run(edit trial, :second_writer, steps[..1])
      }
    })

    tester.record(:one_writer, at + 1, mishap)
    if mishap is not none { return }  // The second writer may have disturbed the first.
  }
}

pub fn try_second_writer(edit lab: Lab, edit tester: WayTester) {
  if lab.attempt(trial => race_writers(edit trial, edit tester)) is some(mishap) {
    tester.record(:one_writer, tester.way.steps.size, mishap)
  }
}

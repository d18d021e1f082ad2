// Puts the saving methods through their trials, and records a check for each need at each step.
import file_details
import ./evidence { Check, Evidence, Finding }
import ./methods { Method }
import ./needs { Need }
import ./reader { Sighting }
import ./trial { Lab, Mishap, Trial, mishap_in }

// The writers' new files start as 0o600, so this can only come from the old document.
const unusual_mode = 0o640

// The checks of one method so far.
type Results { method: Method, checks: List<Check> = [] }

fn Results.add(edit self, need: Need, steps_done: Int, take mishap: Mishap?) {
  finding: Finding = if mishap is some(found) { :failed(found.sequence) } else { :worked }
  @checks.push(Check { method: @method, need, steps_done, finding })
}

fn recover(edit trial: Trial, method: Method) {
  if method.recovery().is_empty() { return }
  if method.lock is some(lock) { trial.run(:second, [:lock(lock)]) }
  if trial.folder().exists(trial.name(:undo)) { trial.run(:second, method.recovery()) }
  if method.lock is some(lock) { trial.run(:second, [:unlock(lock)]) }
}

// Saves as far as one step while the reader watches, kills the writer there and starts another.
fn kill_after(edit trial: Trial, steps_done: Size, edit results: Results) {
  steps = results.method.steps()
  for at, step in steps[..steps_done] {
    results.add(:whole_for_readers, at + 1, trial.run_watched(step))
  }

  // A save that has finished may not be undone.
  var allowed: List<Sighting> = [:whole(:first)]
  if steps_done < steps.size {
    allowed.push(:whole(:original))
  } else {
    results.add(:saving, steps_done, trial.check(:document, allowed))
    results.add(:keeps_previous, steps_done, trial.check(:backup, [:whole(:original)]))
  }

  trial.kill(:first)
  recovery_mishap = mishap_in(() => recover(edit trial, results.method))
  results.add(:survives_kill, steps_done, recovery_mishap else trial.check(:document, allowed))
  results.add(:saves_after_kill, steps_done, recovery_mishap else mishap_in(() => {
    trial.run(:second, steps)
    trial.confirm(:document, :whole(:second))
  }))
}

// A document that's in use has been saved before, so a save meets whatever the last one left.
fn save_twice(edit trial: Trial, edit results: Results) {
  steps = results.method.steps()
  trial.run(:first, steps)
  trial.confirm(:document, :whole(:first))
  trial.run(:second, steps)
  trial.confirm(:document, :whole(:second))
  results.add(:keeps_previous, steps.size, trial.check(:backup, [:whole(:first)]))
}

// After each step a second writer tries to begin a save, which it may only do after the last.
fn race_writers(edit trial: Trial, edit results: Results) {
  steps = results.method.steps()
  for at, step in steps {
    trial.run(:first, [step])
    mishap = mishap_in(() => {
      if at + 1 < steps.size {
        trial.confirm_kept_out(:second, steps[0])
      } else {
        trial.run(:second, steps[..1])
      }
    })

    results.add(:one_writer, at + 1, mishap)
    if mishap is not none { return }  // The second writer may have disturbed the first.
  }
}

fn save_with_permissions(edit trial: Trial, method: Method) {
  trial.set_mode(unusual_mode)
  trial.run(:first, method.steps())
  if trial.check_mode(unusual_mode) is some(mishap) { fail mishap }
}

fn save_with_hard_link(edit trial: Trial, method: Method) {
  (document, other) = (trial.name(:document), trial.name(:other_name))
  trial.set_up("give the document another name, by a hard link", folder => {
    file_details.make_hard_link_in(folder, document, other)
  })

  trial.run(:first, method.steps())
  trial.confirm(:other_name, :whole(:first))
}

fn save_through_symlink(edit trial: Trial, method: Method) {
  (document, other) = (trial.name(:document), trial.name(:other_name))
  trial.set_up(
    "move the document to another name",
    folder => folder.rename(document, other, durable: false),
  )
  trial.make_symlink(:document, to: :other_name)
  trial.run(:first, method.steps())
  trial.confirm(:other_name, :whole(:first))
  if trial.folder().stat(document)?.kind is not some(:link) {
    fail trial.ending_in("reader: finds that the link is gone")
  }
}

fn try_method(edit lab: Lab, method: Method, evidence: Evidence) -> List<Check> {
  var results = Results { method }
  last = method.steps().size

  // A Mishap that ends one of these trials is a step that failed, so the save itself is at fault.
  for steps_done in 1..=last {
    if lab.attempt(trial => kill_after(edit trial, steps_done, edit results)) is some(mishap) {
      results.add(:saving, last, mishap)
    }
  }

  results.add(:saving, last, lab.attempt(trial => save_twice(edit trial, edit results)))

  if lab.attempt(trial => race_writers(edit trial, edit results)) is some(mishap) {
    results.add(:one_writer, last, mishap)
  }

  if evidence.shows(:permissions) {
    results.add(
      :keeps_permissions,
      last,
      lab.attempt(trial => save_with_permissions(edit trial, method)),
    )
  }

  if evidence.shows(:hard_links) {
    results.add(
      :keeps_hard_links,
      last,
      lab.attempt(trial => save_with_hard_link(edit trial, method)),
    )
  }

  if evidence.shows(:symbolic_links) {
    results.add(
      :keeps_symbolic_links,
      last,
      lab.attempt(trial => save_through_symlink(edit trial, method)),
    )
  }

  results.checks
}

// Tries each method whose features the probes have shown to work. The rest are rejected anyway.
pub fn try_all(edit lab: Lab, edit evidence: Evidence) {
  for method in Method.all {
    if method.features().all(feature => evidence.shows(feature)) {
      evidence.checks += try_method(edit lab, method, evidence)
    }
  }
}

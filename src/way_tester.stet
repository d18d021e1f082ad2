// Carries out one way's saves and recoveries in trials, and collects what those trials find.
import ./evidence { Check, Evidence, Finding, Lapse, Results }
import ./features { Feature }
import ./histories { History, Kill }
import ./names { Role }
import ./needs { Need }
import ./reader { Sighting }
import ./samples { Version }
import ./steps { Lock, Step }
import ./trial { Mishap, Trial, Watched }
import ./ways { Way }
import ./writer { Actor }

pub type WayTester {
  pub readonly way: Way,
  pub readonly working: List<Feature>,  // As far as was known before this way's trials.
  pub readonly results: Results = Results {},
}

pub fn WayTester.new(take way: Way, evidence: Evidence) -> WayTester {
  WayTester { way, working: Feature.all.filter(feature => evidence.shows(feature)) }
}

fn finding_from(take mishap: Mishap?) -> Finding {
  if mishap is some(found) { :failed(found.sequence) } else { :worked }
}

// Records how a need fared in a save that wasn't killed.
pub fn WayTester.record(edit self, need: Need, steps_done: Int, take mishap: Mishap?) {
  @results.checks.push(Check { need, steps_done, finding: finding_from(mishap) })
}

// Records one trial of a kill, and how each need fared that it checked.
pub fn WayTester.record_kill(edit self, kill: Kill, outcomes: [(Need, Mishap?)]) {
  @results.kill_count += 1
  for (need, mishap) in outcomes {
    @results.checks.push(Check {
      need,
      steps_done: kill.steps_done,
      killed_in: kill.history,
      finding: finding_from(mishap),
    })
  }
}

// A step that puts one whole version in the place of another. If the reader finds anything but
// those two, that's the folder's doing, whatever steps came before.
data Swap { feature: Feature, versions: List<Sighting> }

// Returns the swap that this step would be now, unless its feature is known not to work.
fn WayTester.swap_by(self, trial: Trial, actor: Actor, step: Step) -> Swap? {
  (source, feature) = try step.swaps_in()
  if not @working.has(feature) { return none }
  versions = [Role.document, actor.file(source)].map(role => trial.look(role))
  if versions.all(seen => seen is :whole(_)) { Swap { feature, versions } } else { none }
}

// A reader that a swap disturbs is a lapse of its feature, even if the step is then refused.
fn WayTester.watch_swap(
  edit self,
  edit trial: Trial,
  actor: Actor,
  step: Step,
  swap: Swap,
) -> Watched {
  watched = trial.watch_step(actor, step, swap.versions)
  if watched.disturbance is some(mishap) {
    @results.lapses.push(Lapse { feature: swap.feature, sequence: mishap.sequence })
  }

  watched
}

// Has a writer carry out steps, all of which have to succeed. The reader watches each swap.
pub fn WayTester.run(edit self, edit trial: Trial, actor: Actor, steps: [Step]) {
  for step in steps {
    if @swap_by(trial, actor, step) is some(swap) {
      if @watch_swap(edit trial, actor, step, swap).refusal is some(mishap) { fail mishap }
    } else {
      trial.take_step(actor, step)
    }
  }
}

// Has the first writer carry out a step of a document's first save, which the reader watches
// whatever it is. Returns the sequence, if the reader saw anything but a whole version.
pub fn WayTester.run_watched(edit self, edit trial: Trial, step: Step) -> Mishap? {
  watched = if @swap_by(trial, :first_writer, step) is some(swap) {
    @watch_swap(edit trial, :first_writer, step, swap)
  } else {
    trial.watch_step(:first_writer, step, [:whole(:original), trial.saved_by(:first_writer)])
  }

  if watched.refusal is some(mishap) { fail mishap }
  watched.disturbance
}

// An application's next draft has a new name, but a writer's here doesn't. So one that it has left
// has to go. If it won't, the next save or recovery runs into it.
fn discard_draft(edit trial: Trial, actor: Actor) {
  if trial.folder().exists(trial.name(actor.draft)) { _ = trial.ask(actor, :remove(:draft)) }
}

pub fn WayTester.recover_holding(edit self, edit trial: Trial, held: Lock?) {
  if @way.recovery.is_empty() { return }
  discard_draft(edit trial, :second_writer)
  if held is some(lock) { trial.take_step(:second_writer, :lock(lock)) }
  if trial.folder().exists(trial.name(:undo)) { @run(edit trial, :second_writer, @way.recovery) }
  if held is some(lock) { trial.take_step(:second_writer, :unlock(lock)) }
  discard_draft(edit trial, :second_writer)
}

pub fn WayTester.recover(edit self, edit trial: Trial) { @recover_holding(edit trial, @way.lock()) }

// An application can't tell a finished save's undo copy from a killed one's.
pub fn WayTester.needs_recovery(self, trial: Trial) -> Bool {
  not @way.recovery.is_empty() and trial.folder().exists(trial.name(:undo))
}

// Carries out a whole save. What it leaves has to pass `check`, both before any recovery and after.
// Returns true if a recovery ran.
pub fn WayTester.save<E>(
  edit self,
  edit trial: Trial,
  actor: Actor,
  check: fn(Trial) fails E,
) -> Bool {
  @run(edit trial, actor, @way.steps)
  check(trial)
  if not @needs_recovery(trial) { return false }
  @recover(edit trial)
  check(trial)
  true
}

// Carries out a whole save, which has to leave the writer's version in this file.
pub fn WayTester.save_to(edit self, edit trial: Trial, actor: Actor, role: Role) {
  _ = @save(edit trial, actor, saved => saved.confirm_saved(role, actor))
}

// The steps don't say which version they write, so the sequence has to.
fn announce(edit trial: Trial, version: Version, previous: Version) {
  length = if version.is_longer_than(previous) { "longer" } else { "shorter" }
  trial.note("writer: begins to save {version.title}, which is {length}")
}

// Brings a trial to where the save that will be killed begins.
fn WayTester.play_history(edit self, edit trial: Trial, history: History, contents_at: Role) {
  if history.earlier is some(earlier) {
    trial.assign(:first_writer, earlier)
    announce(edit trial, earlier, previous: :original)
    @save_to(edit trial, :first_writer, contents_at)
    discard_draft(edit trial, :first_writer)
  }

  trial.assign(:first_writer, history.killed)
  trial.assign(:second_writer, history.next)
  if history.is_announced { announce(edit trial, history.killed, history.previous()) }
}

// Plays the kill's history, saves as far as its step and kills the writer there. `contents_at` is
// the file that the document's name leads to.
pub fn WayTester.save_until_killed(
  edit self,
  edit trial: Trial,
  kill: Kill,
  contents_at: Role = :document,
) {
  @play_history(edit trial, kill.history, contents_at)
  steps = @way.steps
  @run(edit trial, :first_writer, steps[..kill.steps_done])
  trial.kill(:first_writer)
}

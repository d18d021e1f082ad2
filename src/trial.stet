// One experiment in the test subfolder: fresh files, up to two child writers, and a record of what
// has happened so far. Probes and the trials of saving methods are both written with it.
import file_details
import io
import system
import tasks
import ./child { Child }
import ./evidence { Sequence }
import ./histories { usual_history }
import ./names { Role }
import ./reader { Sighting }
import ./samples { Version }
import ./scratch { Scratch }
import ./steps { Step }
import ./writer { Actor, Answer, Order }

// The failure that ends a trial when the folder or a method doesn't do what it should.
pub data Mishap { sequence: Sequence }

// Someone else has removed a trial's files, so what it saw is no evidence about the folder.
pub data Disturbed {}

Disturbed is Shown {
  fn text(self) -> LogLine {
    "the test files were removed during the check. Does another desktop have this host name?"
  }
}

pub type Mode = Int where 0 <= it <= 0o777

// Where trials take place.
pub type Lab {
  parent: Path,  // The folder under test, which child writers open again.
  scratch: Scratch,
  trial_count: Int = 0,
  spare: Child? = none,  // A writer that the last trial released.
}

pub fn Lab.new(parent: Path, take scratch: Scratch) -> Lab { Lab { parent, scratch } }

pub type Trial {
  lab: read Lab,
  number: Int,
  writers: Map<Actor, Child> = Map(),
  spare: Child?,
  versions: Map<Actor, Version> = Map(),
  events: Sequence = [],
}

pub fn mishap_in<E>(script: fn() fails E | Mishap) -> Mishap? {
  script() catch Mishap(mishap) { return mishap }
  none
}

// Runs a trial that starts with the old version of the document at `start_at`, and returns the
// sequence that ended it, if something went wrong. Its files are gone afterward, and so is any
// writer that it didn't release.
pub fn Lab.attempt<E>(
  edit self,
  script: fn(edit Trial) fails E | Mishap,
  start_at: Role = :document,
) -> Mishap? {
  @trial_count += 1
  spare = @spare.take()
  var trial = Trial { lab: self, number: @trial_count, spare }
  trial.put(:witness, [])
  trial.put(start_at, Version.original.bytes())
  failure = mishap_in(() => script(edit trial))
  for actor in Actor.all { trial.end_writer(actor) }
  if not trial.folder().exists(trial.name(:witness)) { fail Disturbed {} }
  released = take trial.spare
  @spare = released
  _ = @scratch.sweep()
  failure
}

pub fn Trial.folder(self) -> read io.Folder { @lab.scratch.folder }

pub fn Trial.name(self, role: Role) -> Text { @lab.scratch.run.file_name(@number, role) }

pub fn Trial.path(self, role: Role) -> Path {
  "{@lab.parent}/{@lab.scratch.run.folder_name}/{@name(role)}"
}

fn Trial.place(self, role: Role) -> system.At { @folder().handle.below(@name(role)) }

pub fn Trial.look(self, role: Role) -> Sighting { reader.look(@place(role)) }

// Makes a file that's there before the trial starts.
fn Trial.put(self, role: Role, contents: [u8]) {
  file = @folder().create_new(@name(role), none, mode: 0o600)
  file.write_at(0, contents)
  file.close()
}

pub fn Trial.note(edit self, take event: Text) { @events.push(event) }

// Returns the events so far, and then one that went wrong.
pub fn Trial.ending_in(self, take event: Text) -> Mishap { Mishap { sequence: @events + [event] } }

// Does something that the folder may refuse, in this process, and records it as an event.
pub fn Trial.set_up(edit self, event: Str, action: fn(io.Folder) fails io.Error) {
  action(@folder()) catch e { fail @ending_in("{event}: fails, {e.reason}") }
  @note(event)
}

pub fn Trial.make_symlink(edit self, at: Role, to: Role) {
  (link, target) = (@name(at), @name(to))
  @set_up(
    "make {at.title} a symbolic link to {to.title}",
    folder => file_details.make_symlink_below(folder, link, target),
  )
}

pub fn Trial.set_mode(edit self, mode: Mode) {
  document = @name(:document)
  @set_up(
    "set the document's permissions to {mode.to_radix(8)}",
    folder => file_details.set_metadata(folder, document, mode: mode),
  )
}

// Returns the sequence, unless the document has these permissions.
pub fn Trial.check_mode(self, mode: Mode) -> Mishap? {
  metadata = file_details.metadata_in(@folder(), @name(:document))
    else return @ending_in("reader: finds the document missing")
  if metadata.mode == mode { return none }
  @ending_in("reader: finds that its permissions are {metadata.mode.to_radix(8)}")
}

// Has a writer save this version from now on.
pub fn Trial.assign(edit self, actor: Actor, version: Version) { @versions[actor] = version }

fn Trial.version_of(self, actor: Actor) -> Version {
  @versions.get(actor) else match actor {
    :first_writer => usual_history.killed
    :second_writer => usual_history.next
  }
}

// Returns what the reader finds in a file that this writer has saved.
pub fn Trial.saved_by(self, actor: Actor) -> Sighting { :whole(@version_of(actor)) }

// Asks a writer for one step, and starts the writer if need be. It isn't recorded as an event.
pub fn Trial.ask(edit self, actor: Actor, step: Step) -> Answer {
  if not @writers.has(actor) {
    @writers[actor] = @spare.take() else Child.start(@lab.parent, @lab.scratch.run)
  }

  version = @version_of(actor)
  edit writer = @writers.get(actor) else panic("it has been started")
  answer = writer.ask(Order { trial: @number, actor, version, step })
  answer else fail @ending_in("{describe(actor, step)}: no answer in {child.patience}")
}

pub fn describe(actor: Actor, step: Step) -> Text { "{actor.title}: {step.title()}" }

pub fn Trial.take_step(edit self, actor: Actor, step: Step) {
  match @ask(actor, step) {
    :done => @note(describe(actor, step))
    :held(why) | :failed(why) => fail @ending_in("{describe(actor, step)}: fails, {why}")
  }
}

// Has a writer carry out steps, all of which have to succeed.
pub fn Trial.run(edit self, actor: Actor, steps: [Step]) {
  for step in steps { @take_step(actor, step) }
}

// What went wrong in a step that the reader watched. Both can happen in the same step.
pub data Watched {
  refusal: Mishap?,      // The step failed.
  disturbance: Mishap?,  // The reader saw something that wasn't allowed.
}

// Has a writer carry out a step while the reader keeps reading the document.
pub fn Trial.watch_step(edit self, actor: Actor, step: Step, allowed: [Sighting]) -> Watched {
  document = @place(:document)
  var during: Sighting? = none
  failure = mishap_in(
    () => tasks.cancel_when_with(
      edit during,
      () => @take_step(actor, step),
      seen => { seen = reader.watch(document, allowed) },
    )
  )

  refusal = failure.map(found => @note_watched_refusal(found))
  Watched { refusal, disturbance: @disturbance(during, allowed) }
}

// Some shares refuse to replace a file that's open, so the reader may be the cause.
fn Trial.note_watched_refusal(edit self, refusal: Mishap) -> Mishap {
  @note("{refusal.sequence.last() else ""}, while a reader watches")
  Mishap { sequence: @events }
}

// Reads the document once more. If it's still wrong, that's reported, and not what was seen during
// the step.
fn Trial.disturbance(self, during: Sighting?, allowed: [Sighting]) -> Mishap? {
  if @check(:document, allowed) is some(lasting) { return lasting }
  during.map(seen => @ending_in("reader: reads the document during that step and {seen.title()}"))
}

// Ends the trial unless the step succeeds, and the reader only finds one of these meanwhile.
pub fn Trial.confirm_unseen(edit self, actor: Actor, step: Step, allowed: [Sighting]) {
  watched = @watch_step(actor, step, allowed)
  if (watched.refusal else watched.disturbance) is some(mishap) { fail mishap }
}

fn Trial.end_writer(edit self, actor: Actor) {
  if take @writers.swap_remove(actor) is some(writer) { writer.kill() }
}

// Keeps a writer for the next trial, which saves starting one. It has to have finished its steps,
// so that it holds no file and no lock.
pub fn Trial.release(edit self, actor: Actor) { @spare = @writers.swap_remove(actor) }

pub fn Trial.kill(edit self, actor: Actor) {
  @end_writer(actor)
  @note("{actor.title}: is killed")
}

// Returns the sequence, unless the reader finds one of these.
pub fn Trial.check(self, role: Role, allowed: [Sighting]) -> Mishap? {
  seen = @look(role)
  if allowed.has(seen) { none } else { @ending_in("reader: reads {role.title} and {seen.title()}") }
}

// Ends the trial unless the reader finds this.
pub fn Trial.confirm(self, role: Role, wanted: Sighting) {
  if @check(role, [wanted]) is some(mishap) { fail mishap }
}

// Ends the trial unless the reader finds this writer's version.
pub fn Trial.confirm_saved(self, role: Role, actor: Actor) { @confirm(role, @saved_by(actor)) }

// Ends the trial unless a step is turned away because the lock or the name is taken.
pub fn Trial.confirm_kept_out(edit self, actor: Actor, step: Step) {
  match @ask(actor, step) {
    :held(_) => {}
    :done => fail @ending_in("{describe(actor, step)}: isn't kept out")
    :failed(why) => fail @ending_in("{describe(actor, step)}: fails, {why}")
  }
}

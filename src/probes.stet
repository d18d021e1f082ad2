// A probe for each feature. A call that succeeds isn't enough: a probe looks for its effect too.
// Flushes are the exception, since only a power cut would show what they did.
import file_details
import system { FileTime }
import tasks
import ./evidence { Evidence, Finding, Precision }
import ./features { Feature }
import ./names { Role }
import ./reader
import ./steps { Lock, Step }
import ./trial { Lab, Trial }

// A probe that could pass by luck is repeated. A gap inside one system call is brief, and a coarse
// clock may tick just between two writes.
table rounds(feature: Feature) -> Int {
  :unseen_replacing or :exchanging => 40
  :write_times                     => 3
  else                             => 1
}

// An even second, which even FAT can store.
const base_time_nanos = 1_700_000_000_000_000_000

fn write_new(role: Role) -> List<Step> {
  [:create(role), :write(:first_half), :write(:second_half), :close]
}

const unflushed_rewrite: List<Step> = [
  :open(:document),
  :truncate,
  :write(:first_half),
  :write(:second_half),
  :close,
]

// Some probes have to change the document's contents. Where it can't be rewritten, they `prepare` a
// new one and `write` that, so that they don't fail for want of another feature.
data Change { prepare: List<Step>, write: List<Step> }

fn way_to_change(evidence: Evidence) -> Change {
  if evidence.shows(:rewriting) { return Change { prepare: [], write: unflushed_rewrite } }
  Change {
    prepare: [:remove(:document), :create(:document)],
    write: [:write(:first_half), :write(:second_half), :close],
  }
}

fn probe_writing(edit trial: Trial) {
  trial.run(:first_writer, write_new(:draft))
  trial.confirm_saved(:draft, :first_writer)
}

fn probe_exclusive_create(edit trial: Trial) {
  trial.run(:first_writer, [:create(:lock)])
  trial.confirm_kept_out(:second_writer, :create(:lock))
}

// The second writer's version is shorter than the old one, so it's only whole if emptying worked.
fn probe_rewriting(edit trial: Trial) {
  trial.run(:second_writer, unflushed_rewrite)
  trial.confirm_saved(:document, :second_writer)
}

fn probe_removing(edit trial: Trial) {
  trial.run(:first_writer, [:remove(:document)])
  trial.confirm(:document, :missing)
}

fn probe_renaming(edit trial: Trial) {
  trial.run(:first_writer, [:rename(:document, :backup)])
  trial.confirm(:backup, :whole(:original))
  trial.confirm(:document, :missing)
}

fn probe_replacing(edit trial: Trial) {
  trial.run(:first_writer, write_new(:draft) + [:replace(:draft, :document)])
  trial.confirm_saved(:document, :first_writer)
  trial.confirm(:draft, :missing)
}

// Neither a reader that keeps opening the document nor one that has it open may notice the step.
fn swap_in_unseen(edit trial: Trial, step: Step) {
  held = trial.folder().open(trial.name(:document))
  trial.note("reader: opens the document")
  trial.run(:first_writer, write_new(:draft))
  trial.confirm_unseen(:first_writer, step, [:whole(:original), trial.saved_by(:first_writer)])
  trial.confirm_saved(:document, :first_writer)
  seen = reader.look_into(held.handle)
  if seen != :whole(:original) {
    fail trial.ending_in("reader: reads the file that it had opened and {seen.title()}")
  }
}

fn probe_exchanging(edit trial: Trial) {
  swap_in_unseen(edit trial, :exchange(:draft, :document))
  trial.confirm(:draft, :whole(:original))
}

// A folder that copies the file in place of linking it fails this.
fn probe_hard_links(edit trial: Trial, change: Change) {
  trial.run(:first_writer, change.prepare + [:link(:document, :other_name)] + change.write)
  trial.confirm_saved(:other_name, :first_writer)
}

fn probe_symbolic_links(edit trial: Trial, change: Change) {
  trial.make_symlink(:other_name, to: :document)
  trial.run(:first_writer, change.prepare + change.write)
  seen = reader.look(:path(trial.path(:other_name)))
  if seen != trial.saved_by(:first_writer) {
    fail trial.ending_in("reader: follows the link and {seen.title()}")
  }
}

// Two modes are tried, since a folder that ignores them may happen to show one.
fn probe_permissions(edit trial: Trial) {
  for mode in [0o640, 0o600] {
    trial.set_mode(mode)
    if trial.check_mode(mode) is some(mishap) { fail mishap }
  }
}

// A lock has to keep another process out, and end both when it's given up and when its holder dies.
fn probe_lock(edit trial: Trial, lock: Lock) {
  trial.run(:first_writer, [:lock(lock)])
  trial.confirm_kept_out(:second_writer, :lock(lock))
  trial.run(:first_writer, [:unlock(lock)])
  trial.run(:second_writer, [:lock(lock)])
  trial.confirm_kept_out(:first_writer, :lock(lock))
  trial.kill(:second_writer)
  trial.run(:first_writer, [:lock(lock)])
}

fn modified_time(trial: Trial) -> FileTime {
  stat = trial.folder().stat(trial.name(:document))
  (stat else fail trial.ending_in("reader: finds the document missing")).modified
}

// Returns the finest step in which the document's time can be set and read back.
fn measure_precision(edit trial: Trial) -> Precision? {
  document = trial.name(:document)
  for precision in Precision.all {
    time = FileTime.from_nanos(base_time_nanos + precision.nanos)
    trial.set_up("set the document's time to {precision.title} past an even second", folder => {
      file_details.set_metadata(folder, document, modified: time)
    })

    if modified_time(trial) == time { return precision }
  }

  none
}

fn probe_fine_times(edit trial: Trial, edit precision: Precision?) {
  precision = measure_precision(edit trial)
  found = precision else fail trial.ending_in("reader: never finds the time that was set")
  if found.nanos > Precision.millisecond.nanos {
    fail trial.ending_in("reader: finds that times are only kept to {found.title}")
  }
}

// Returns how far the document's time is from an earlier one.
fn nanos_since(trial: Trial, earlier: FileTime) -> Int {
  time = modified_time(trial)
  seconds = i128(time.seconds) - i128(earlier.seconds)
  nanos = seconds * 1_000_000_000 + i128(time.subsecond_nanos) - i128(earlier.subsecond_nanos)
  Int.of(max(nanos, -nanos)) else fail trial.ending_in("reader: finds that its time is {time}")
}

fn save_after(edit trial: Trial, pause_ms: Int, save: [Step]) {
  _ = tasks.sleep(Duration.from_ms(pause_ms))
  trial.note("{pause_ms} ms pass")
  trial.run(:first_writer, save)
}

const write_gap_ms = 20

// They're uneven, so that a fine clock's times aren't all some longer step apart by chance.
const pauses_ms: List<Int> = [3, 7, 12, 18, 25, 33]

// A coarse clock may tick between two writes by luck, and always does in a slow folder. But its
// times are whole ticks apart, so this saves until no tick longer than the gap fits them all.
fn rule_out_coarse_ticks(edit trial: Trial, save: [Step], first: FileTime) {
  var tick_nanos = nanos_since(trial, first), tries = 0
  while tick_nanos > write_gap_ms * 1_000_000 {
    pause_ms = pauses_ms.get(tries) else fail trial.ending_in(
      "reader: finds that its time moves in {tick_nanos / 1_000_000} ms steps"
    )

    save_after(edit trial, pause_ms, save)
    tick_nanos = tick_nanos.gcd(nanos_since(trial, first))
    tries += 1
  }
}

// The fractions are compared, so that a clock of whole seconds can't pass by ticking just then.
fn probe_write_times(edit trial: Trial, change: Change) {
  save = change.prepare + change.write
  trial.run(:first_writer, save)
  before = modified_time(trial)
  save_after(edit trial, write_gap_ms, save)
  if modified_time(trial).subsecond_nanos == before.subsecond_nanos {
    fail trial.ending_in("reader: finds that the fraction of a second in its time hasn't changed")
  }

  rule_out_coarse_ticks(edit trial, save, before)
}

fn probe_distinct_case(edit trial: Trial) {
  trial.run(:first_writer, write_new(:lower_case))
  trial.run(:second_writer, write_new(:upper_case))
  trial.confirm_saved(:lower_case, :first_writer)
  trial.confirm_saved(:upper_case, :second_writer)
}

fn probe_ignored_case(edit trial: Trial) {
  trial.run(:first_writer, write_new(:lower_case))
  trial.confirm_saved(:upper_case, :first_writer)
}

fn probe(edit trial: Trial, feature: Feature, edit evidence: Evidence) {
  match feature {
    :writing => probe_writing(edit trial)
    :exclusive_create => probe_exclusive_create(edit trial)
    :rewriting => probe_rewriting(edit trial)
    :removing => probe_removing(edit trial)
    :renaming => probe_renaming(edit trial)
    :replacing => probe_replacing(edit trial)
    :unseen_replacing => swap_in_unseen(edit trial, :replace(:draft, :document))
    :exchanging => probe_exchanging(edit trial)
    :hard_links => probe_hard_links(edit trial, way_to_change(evidence))
    :symbolic_links => probe_symbolic_links(edit trial, way_to_change(evidence))
    :permissions => probe_permissions(edit trial)
    :whole_file_locks => probe_lock(edit trial, :flock)
    :range_locks => probe_lock(edit trial, :range)
    :file_flush => trial.run(:first_writer, [:create(:draft), :write(:first_half), :flush])
    :folder_flush => trial.run(:first_writer, [:create(:draft), :flush_folder])
    :fine_times => probe_fine_times(edit trial, edit evidence.precision)
    :write_times => probe_write_times(edit trial, way_to_change(evidence))
    :distinct_case => probe_distinct_case(edit trial)
    :ignored_case => probe_ignored_case(edit trial)
  }
}

fn examine(edit lab: Lab, feature: Feature, edit evidence: Evidence) -> Finding {
  for _ in 0..rounds(feature) {
    failure = lab.attempt(trial => probe(edit trial, feature, edit evidence))
    if failure is some(mishap) { return :failed(mishap.sequence) }
  }

  :worked
}

pub fn probe_all(edit lab: Lab, edit evidence: Evidence) {
  for feature in Feature.all {
    finding = examine(edit lab, feature, edit evidence)
    evidence.features[feature] = finding
  }
}

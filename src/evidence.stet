// What was observed in a folder. Anything that isn't recorded here wasn't observed.
import ./features { Feature }
import ./histories { History }
import ./ways { Way }
import ./needs { Need }

// What happened, in order. The last event is the one that went wrong.
pub type Sequence = List<Text>

pub type Finding = worked | failed(Sequence)

// The steps in which disks keep a file's time, finest first.
pub table Precision | nanos: Int    | title: Str {
  nanosecond        | 1             | "1 ns"
  ntfs_tick         | 100           | "100 ns"
  microsecond       | 1_000         | "1 microsecond"
  millisecond       | 1_000_000     | "1 ms"
  exfat_tick        | 10_000_000    | "10 ms"
  second            | 1_000_000_000 | "1 s"
  fat_tick          | 2_000_000_000 | "2 s"
}

// What was seen of one need, once a way had carried out this many of its steps. If the
// writer was killed there, `killed_in` says in which save.
pub data Check { need: Need, steps_done: Int, killed_in: History? = none, finding: Finding }

pub fn has_failure(checks: [Check], need: Need) -> Bool {
  checks.any(check => check.need == need and check.finding is :failed(_))
}

// A feature that passed its probe, and then disturbed the reader in a trial.
pub data Lapse { feature: Feature, sequence: Sequence }

// What the trials of one way found.
pub data Results { checks: List<Check> = [], lapses: List<Lapse> = [], kill_count: Size = 0 }

pub data Evidence {
  // What each probe found, unless a trial has since ruled its feature out.
  features: Map<Feature, Finding> = Map(),
  precision: Precision? = none,
  checks: Map<Way, List<Check>> = Map(),
  kill_count: Size = 0,  // Of all the ways that were tried.
}

pub fn Evidence.shows(self, feature: Feature) -> Bool { @features.get(feature) is some(:worked) }

// Records that a feature was seen to fail, whatever its probe found. The shortest sequence is kept.
fn Evidence.rule_out(edit self, feature: Feature, take sequence: Sequence) {
  claim not @shows(feature)
  claim every other: Feature {
    if other != feature { @features.get(other) == (old @features).get(other) }
  }

  if @features.get(feature) is some(:failed(known)) and known.size <= sequence.size { return }
  @features[feature] = :failed(sequence)
}

// The checks count for just this way. A lapse counts against every way, tried or not.
pub fn Evidence.add(edit self, way: Way, take results: Results) {
  for lapse in results.lapses { @rule_out(lapse.feature, lapse.sequence) }
  @kill_count += results.kill_count
  @checks[way] = results.checks
}

pub fn Evidence.checks_of(self, way: Way) -> [Check] { @checks.get(way) else [] }

fn Evidence.has_pass(self, way: Way, need: Need, steps_done: Int, killed_in: History?) -> Bool {
  @checks_of(way).has(Check { need, steps_done, killed_in, finding: :worked })
}

fn Evidence.has_pass_at_each_step(self, way: Way, need: Need, killed_in: History?) -> Bool {
  claim result
    == every steps_done in 1..way.steps.size + 1 { @has_pass(way, need, steps_done, killed_in) }

  for steps_done in 1..=way.steps.size {
    if not @has_pass(way, need, steps_done, killed_in) { return false }
  }

  true
}

// These are for the claims. They don't read Need's table, so a slip there fails a proof.
pub spec fn depends_on_method(need: Need) -> Bool {
  need is not :millisecond_times | :times_show_changes | :case_sensitive | :case_insensitive
    | :survives_power_cut
}

spec fn has_to_be_checked(way: Way, need: Need, steps_done: Int, killed_in: History?) -> Bool {
  match need {
    :survives_kill | :saves_after_kill => killed_in is not none
    :whole_for_readers | :one_writer => killed_in is none
    else => killed_in is none and steps_done == way.steps.size
  }
}

pub spec fn Evidence.was_always_met(self, way: Way, need: Need) -> Bool {
  (every steps_done in 1..way.steps.size + 1 {
    every killed_in: History? {
      if has_to_be_checked(way, need, steps_done, killed_in) {
        any check in @checks_of(way) {
          check.need == need and check.steps_done == steps_done and check.killed_in == killed_in
        }
      }
    }
  })
    and (every check in @checks_of(way) {
      if check.need == need { check.finding is :worked }
    })
}

// Returns true if the need was checked wherever it has to be, and never failed. A trial that's
// missing, as after a step that failed, leaves the need unmet.
pub fn Evidence.passed(self, way: Way, need: Need) -> Bool {
  claim result == @was_always_met(way, need)

  last = way.steps.size
  has_every_pass = match need.checked {
    :after_each_step => @has_pass_at_each_step(way, need, none)
    :after_each_kill => History.all.all(history => @has_pass_at_each_step(way, need, history))
    // A way may never call for a recovery, so a pass after one isn't required.
    :after_saves | :after_saves_and_recoveries => @has_pass(way, need, last, none)
    // No trial checks these, so there's no such pass.
    :by_probe | :not_at_all => @has_pass(way, need, last, none)
  }

  has_every_pass and not has_failure(@checks_of(way), need)
}

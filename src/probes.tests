// Each thing that a probe looks for has a fault here which only that look would notice.
import server/scenarios
import ./faulty_folder {
  Fault, LockFault, lacking, probed_with, report_with, rows, trials_with, with_fault,
}
import ./methods { Method }
import ./needs { Need }
import ./needs_file { entry, run_for }
import ./sample_steps { leave_undo_copy }
import ./test_machine { expect_share_as_it_began }
import ./ways { Way }

// These are worked out by hand. None of the folders ignores case, so that's left out.
const broken_by: List<(Fault, List<Feature>)> = [
  (
    :loses_later_writes,
    [
      :writing,
      :rewriting,
      :replacing,
      :unseen_replacing,
      :exchanging,
      :hard_links,
      :symbolic_links,
      :distinct_case,
    ],
  ),
  (:ignores_exclusive, [:exclusive_create]),
  (:ignores_emptying, [:rewriting]),
  (:ignores_removal(:document), [:removing]),
  (:renames_by_copying, [:renaming, :replacing]),
  (:renames_to_nowhere, [:renaming, :replacing, :unseen_replacing]),
  (:refuses_renames, [:renaming, :replacing, :unseen_replacing]),
  (:refuses_to_replace, [:replacing, :unseen_replacing]),
  (:replaces_in_place, [:unseen_replacing]),
  (:has_gap(1), [:unseen_replacing, :exchanging]),
  (:has_gap(20), [:unseen_replacing, :exchanging]),
  (:ignores_exchange, [:exchanging]),
  (:exchanges_one_way, [:exchanging]),
  (:copies_for_hard_link, [:hard_links]),
  (:copies_for_symbolic_link, [:symbolic_links]),
  (:forces_mode(0o600), [:permissions]),
  (:forces_mode(0o640), [:permissions]),
  (:refuses_file_flush, [:file_flush]),
  (:ignores_set_times, [:fine_times]),
]

test "the probes find just what a folder only pretends to do" with scenarios {
  set_time_limit(120s)
  (fault, broken) = each(broken_by)
  expect lacking(report_with(fault)) == broken + [:ignored_case]
}

test "a broken feature costs a way nothing, unless the way or the need relies on it"
    with scenarios {
  // It begins by removing the undo copy, or creating that would serve as a lock, and so rely on the
  // name being refused.
  with_undo_copy = Way {
    steps: [:remove(:undo)] + leave_undo_copy + [:remove(:undo)],
    recovery: [:remove(:undo)],
  }

  way = each(Method.overwrite.way(), with_undo_copy)
  (fault, broken) = each(broken_by.filter(case => not case.1.any(one => way.features().has(one))))
  (faulty, sound) = (trials_with(fault, [way]).0, trials_with(:sound, [way]).0)
  for need in Need.all.filter(need => need.is_tried()) {
    if need.feature_for(way) is some(feature) and broken.has(feature) { continue }
    expect faulty.passed(way, need) == sound.passed(way, need)
  }
}

test "a folder that can't rewrite a file lacks nothing else for that" with scenarios {
  set_time_limit(120s)
  fault = each(Fault.refuses_emptying, :refuses_reopening)
  expect lacking(report_with(fault)) == [:rewriting, :ignored_case]
}

test "a lock has to keep others out, and end with its release or its holder" with scenarios {
  (lock, feature) = each((Lock.flock, Feature.whole_file_locks), (Lock.range, Feature.range_locks))
  expect lacking(probed_with(:locks(lock, each(LockFault.all)))) == [feature, :ignored_case]
}

test "a lock works if it turns away just the second writer, and not by breaking" with scenarios {
  (fault, works) = each(
    (Fault.words_held_locks_as(:denied), true),
    (Fault.words_held_locks_as(:other), false),
    (Fault.refuses_locks(:denied), false),
    (Fault.refuses_locks(:busy), false),
  )

  broken: List<Feature> = if works { [] } else { [:whole_file_locks, :range_locks] }
  expect lacking(probed_with(fault)) == broken + [:ignored_case]
}

const broken_by_rounding: List<(Int, Text, List<Feature>)> = [
  (1, "1 ns", []),
  (100, "100 ns", []),
  (1_000, "1 microsecond", []),
  (1_000_000, "1 ms", []),
  (10_000_000, "10 ms", [:fine_times]),
  (1_000_000_000, "1 s", [:fine_times, :write_times]),
  (2_000_000_000, "2 s", [:fine_times, :write_times]),
  (60_000_000_000, "none", [:fine_times, :write_times]),
]

test "the precision of times is measured, and only a millisecond is fine enough" with scenarios {
  (nanos, finest, broken) = each(broken_by_rounding)
  report = probed_with(:rounds_times(nanos))
  expect lacking(report) == broken + [:ignored_case]
  expect rows(report).has("finest time that was kept {finest}")
}

test "a clock that ticks every 100 ms can't pass by ticking between two writes" with scenarios {
  report = probed_with(:rounds_times(100_000_000), start_after: 20ms * each(0..5))
  expect lacking(report) == [:fine_times, :write_times, :ignored_case]
}

test "a clock that ticks every 25 ms doesn't give writes 20 ms apart new times" with scenarios {
  report = probed_with(:rounds_times(25_000_000), start_after: 5ms * each(0..5))
  expect lacking(report) == [:fine_times, :write_times, :ignored_case]
}

test "however slow a folder is, just a tick of 20 ms or less shows each change" with scenarios {
  tick_ms = each(1, 10, 16, 20, 21, 30, 50, 100)
  report = probed_with(:slow_and_rounds_times(tick_ms * 1_000_000))
  expect lacking(report).has(:write_times) == (tick_ms > 20)
}

// The tests of locks and clocks above stop after the probes, which is much quicker. These put each
// kind of fault through a whole check, for an application with these needs.
fn expect_check(fault: Fault, broken: [Feature], needs: Str, headline: Str, exit_code: Int) {
  with_fault(fault, () => {
    result = run_for("check", [entry("App", needs)])
    expect result.exit_code == exit_code and result.stderr == ""
    expect lacking(result.stdout) == broken + [:ignored_case]
    expect result.stdout.contains("== App: {headline}\n")
    expect_share_as_it_began()
  })
}

const no_method = "NO METHOD meets its needs here"

test "where one kind of lock is faulty, check recommends the other" with scenarios {
  set_time_limit(120s)
  (lock, feature, method) = each(
    (Lock.flock, Feature.whole_file_locks, "range-lock-rename"),
    (Lock.range, Feature.range_locks, "flock-rename"),
  )

  expect_check(
    :locks(lock, each(LockFault.all)),
    [feature],
    "one_writer",
    "recommended: {method}",
    0,
  )
}

test "where locks give odd errors, check only recommends one that still works" with scenarios {
  set_time_limit(120s)
  both: List<Feature> = [:whole_file_locks, :range_locks]
  cases: List<(Fault, List<Feature>, Str, Str, Int)> = [
    (:words_held_locks_as(:denied), [], "one_writer", "recommended: flock-rename", 0),
    (:words_held_locks_as(:other), both, "one_writer saves_after_kill", no_method, 1),
    (:refuses_locks(:denied), both, "one_writer", "recommended: lock-file-rename", 0),
    (:refuses_locks(:busy), both, "one_writer saves_after_kill", no_method, 1),
  ]

  (fault, broken, needs, headline, exit_code) = each(cases)
  expect_check(fault, broken, needs, headline, exit_code)
}

test "check turns an application away just if the clock is too coarse for it" with scenarios {
  set_time_limit(120s)
  both: List<Feature> = [:fine_times, :write_times]
  by_rename = "recommended: rename"
  cases: List<(Fault, List<Feature>, Str, Str, Int)> = [
    (:rounds_times(1_000_000), [], "millisecond_times times_show_changes", by_rename, 0),
    (:rounds_times(2_000_000_000), both, "millisecond_times", no_method, 1),
    (:slow_and_rounds_times(20_000_000), [:fine_times], "times_show_changes", by_rename, 0),
    (:slow_and_rounds_times(21_000_000), both, "times_show_changes", no_method, 1),
  ]

  (fault, broken, needs, headline, exit_code) = each(cases)
  expect_check(fault, broken, needs, headline, exit_code)
}

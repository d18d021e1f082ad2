import ./evidence { Check, flawless }
import ./histories { History }

test "with no evidence, nothing is recommended" (needs: List<Need>) {
  expect advise(Evidence {}, needs) == :nothing_suits
}

test "the most preferred method that suits is recommended" {
  expect advise(flawless(), []) == :recommended(:rename)
  expect advise(flawless(), [:survives_kill, :survives_kill]) == :recommended(:rename)
}

test "a feature that failed, or wasn't probed, rules out the methods that rely on it" {
  var evidence = flawless(needs: Need.all)
  if each(true, false) {
    evidence.features[:folder_flush] = :failed(["refused"])
  } else {
    evidence.features.swap_remove(:folder_flush)
  }

  expect advise(evidence, []) == :recommended(:unflushed_rename)
  expect advise(evidence, [:survives_power_cut]) == :nothing_suits
}

test "a need is unmet without its feature, however well the methods did" {
  (need, feature) = each(
    (Need.whole_for_readers, Feature.unseen_replacing),
    (Need.keeps_permissions, Feature.permissions),
    (Need.keeps_hard_links, Feature.hard_links),
    (Need.keeps_symbolic_links, Feature.symbolic_links),
    (Need.millisecond_times, Feature.fine_times),
    (Need.times_show_changes, Feature.write_times),
    (Need.case_sensitive, Feature.distinct_case),
    (Need.case_insensitive, Feature.ignored_case),
  )

  var evidence = flawless(needs: Need.all)
  expect advise(evidence, [need]) == :recommended(:rename)
  evidence.features[feature] = :failed(["refused"])
  expect advise(evidence, [need]) == :nothing_suits
  expect advise(evidence, []) == :recommended(:rename)
}

test "a step at which no writer was killed isn't a pass" {
  var evidence = flawless()
  (skipped, history) = (each(1..=Method.rename.steps().size), each(History.all))
  evidence.checks.get_or_insert(Method.rename.way(), []).retain(check => {
    not (check.need is :survives_kill
      and check.steps_done == skipped
      and check.killed_in == history)
  })

  expect advise(evidence, [:survives_kill]) == :recommended(:link_backup)
}

test "one failure outweighs a pass at the same step" {
  var evidence = flawless()
  evidence.checks.get_or_insert(Method.rename.way(), [])
    .push(Check { need: :saving, steps_done: 8, finding: :failed(["lost"]) })

  expect advise(evidence, []) == :recommended(:link_backup)
}

test "no evidence confirms a power cut" {
  evidence = flawless(needs: Need.all)
  expect advise(evidence, [:survives_kill, :survives_power_cut]) == :unconfirmed(:rename)
}

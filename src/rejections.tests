fn failed_check(method: Method, need: Need, events: Size) -> Check {
  Check { method, need, steps_done: 1, finding: :failed(List.filled(events, "event")) }
}

test "the shortest is chosen from this method's failures of these needs" {
  evidence = Evidence {
    checks: [
      failed_check(:overwrite, :survives_kill, 5),
      failed_check(:overwrite, :whole_for_readers, 3),
      failed_check(:overwrite, :survives_kill, 4),
      failed_check(:overwrite, :one_writer, 2),
      failed_check(:move_aside, :survives_kill, 1),
    ],
  }

  expect shortest_failure(evidence, :overwrite, [:survives_kill])?.sequence.size == 4
  expect shortest_failure(evidence, :overwrite, [:survives_kill, :whole_for_readers])?.cause
    == :need(:whole_for_readers)
  expect shortest_failure(evidence, :overwrite, [:keeps_previous]) is none
}

test "a probe's failure counts only where its feature is relied on" {
  var evidence = Evidence {}
  evidence.probes[:hard_links] = :failed(["refused"])
  expect shortest_failure(evidence, :link_backup, [])?.cause == :feature(:hard_links)
  expect shortest_failure(evidence, :overwrite, [:keeps_hard_links])?.cause == :feature(:hard_links)
  expect shortest_failure(evidence, :overwrite, []) is none
}

import ./methods { Method }

fn failed_check(need: Need, events: Size) -> Check {
  Check { need, steps_done: 1, finding: :failed(List.filled(events, "event")) }
}

test "the shortest is chosen from this method's failures of these needs" {
  evidence = Evidence {
    checks: Map.of_pairs([
      (
        Method.overwrite.way(),
        [
          failed_check(:survives_kill, 5),
          failed_check(:whole_for_readers, 3),
          failed_check(:survives_kill, 4),
          failed_check(:one_writer, 2),
        ],
      ),
      (Method.move_aside.way(), [failed_check(:survives_kill, 1)]),
    ]),
  }

  expect shortest_failure(evidence, Method.overwrite.way(), [:survives_kill])?.sequence.size == 4
  expect shortest_failure(evidence, Method.overwrite.way(), [
    :survives_kill,
    :whole_for_readers,
  ])?.cause == :need(:whole_for_readers)
  expect shortest_failure(evidence, Method.overwrite.way(), [:keeps_previous]) is none
}

test "a probe's failure counts only where its feature is relied on" {
  var evidence = Evidence {}
  evidence.features[:hard_links] = :failed(["refused"])
  expect shortest_failure(evidence, Method.link_backup.way(), [])?.cause == :feature(:hard_links)
  expect shortest_failure(evidence, Method.overwrite.way(), [:keeps_hard_links])?.cause
    == :feature(:hard_links)
  expect shortest_failure(evidence, Method.overwrite.way(), []) is none
}

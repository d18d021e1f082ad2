import ./evidence { Check, flawless }
import ./methods { Method }

// Evidence in which this way failed just these needs.
fn failing(way: Way, failed: [Need]) -> Evidence {
  var evidence = flawless([way])
  evidence.checks.get_or_insert(way, []) += failed.map(need => Check {
    need,
    steps_done: way.steps.size,
    finding: :failed(["lost"]),
  })

  evidence
}

fn judge_for(evidence: Evidence, take way: Way?, take needs: List<Need>) -> Judgement {
  judge(evidence, Application { name: "App", needs, way })
}

test "an application that states no way isn't judged" (needs: List<Need>) {
  expect judge_for(flawless(), none, needs) == :not_judged
}

test "another way's trials don't count, even if only the recovery differs" {
  way = Method.undo_copy.way()
  expect judge_for(flawless([way]), way, []) == :fits
  expect judge_for(flawless([way]), Way { steps: way.steps }, []) == :misfit([:saving])
}

test "each unmet need is listed once, in the order stated" {
  way = Method.rename.way()
  evidence = failing(way, [:one_writer, :keeps_previous, :keeps_hard_links])
  stated: List<Need> = [:keeps_previous, :saving, :survives_kill, :one_writer, :keeps_previous]
  expect judge_for(evidence, way, stated) == :misfit([:keeps_previous, :one_writer])
}

test "saving is listed alone, as when the steps rely on something that didn't work" {
  way = Method.link_backup.way()
  var evidence = failing(way, [:one_writer])
  evidence.features[:hard_links] = :failed(["refused"])
  expect judge_for(evidence, way, [:one_writer, :keeps_previous]) == :misfit([:saving])
}

test "a power cut is at best unconfirmed, and takes both surviving a kill and flushing" {
  (method, failed, expected) = each(
    (Method.rename, Need.one_writer, Judgement.unconfirmed),
    (Method.rename, Need.survives_kill, Judgement.misfit([:survives_power_cut])),
    (Method.unflushed_rename, Need.one_writer, Judgement.misfit([:survives_power_cut])),
  )

  evidence = failing(method.way(), [failed])
  expect judge_for(evidence, method.way(), [:survives_power_cut]) == expected
}

// The trials have to find a fault that only shows in the middle of a save.
import json
import system { FsError }
import server/scenarios { read_file_bytes, run_command, write_file }
import ./faulty_folder { Fault, SwapCall, lacking, report_with, rows, trials_with, with_fault }
import ./features { Feature }
import ./methods { Method }
import ./names { Owner, Role, Run }
import ./needs { Need }
import ./needs_file { entry, run_for }
import ./sample_steps { write_draft }
import ./samples { Version }
import ./steps { Step }
import ./writer { Actor, Order }

// Worked out by hand. The columns are saves, readers, kill, resave, writers, backup, mode, link and
// symlink, and check_command.tests has the rows for an ordinary folder.
const rows_with: List<(Fault, List<Text>)> = [
  (
    :flushes_old_version,
    [
      "rename FAIL ok FAIL FAIL FAIL FAIL ok FAIL FAIL",
      "flock-undo-copy FAIL FAIL FAIL FAIL ok ok ok FAIL FAIL",
      "unflushed-rename ok ok ok ok FAIL FAIL ok FAIL FAIL",
    ],
  ),
  (
    :refuses_removal(:backup),
    [
      "flock-link-backup FAIL - - FAIL FAIL - FAIL FAIL FAIL",
      "flock-undo-copy ok FAIL ok ok ok ok ok ok ok",
    ],
  ),
  (:refuses_removal(:undo), ["flock-undo-copy ok FAIL FAIL FAIL ok ok ok ok ok"]),
  (:links_empty_backup, ["link-backup ok ok ok ok FAIL FAIL ok FAIL FAIL"]),
  (:replaces_link_and_target, ["rename ok ok ok ok FAIL FAIL ok FAIL FAIL"]),
  (:ignores_removal(:lock), ["lock-file-rename FAIL ok - FAIL FAIL FAIL ok FAIL FAIL"]),
  (
    :forgets_flock_beside_draft,
    [
      "flock-rename ok ok ok ok FAIL FAIL ok FAIL FAIL",
      "range-lock-rename ok ok ok ok ok FAIL ok FAIL FAIL",
    ],
  ),
]

test "the trials find faults that get past every probe" with scenarios {
  set_time_limit(120s)
  (fault, expected) = each(rows_with)
  report = report_with(fault)
  expect lacking(report) == [:ignored_case]
  for row in expected { expect rows(report).has(row) }
}

test "whatever the fault, a rejected method has a sequence" with scenarios {
  set_time_limit(120s)
  fault =
    each(rows_with.map(case => case.0) + [:has_gap(1), :ignores_exclusive, :forces_mode(0o600)])
  report = report_with(fault, needs: Need.all.filter(need => need is not :survives_power_cut))
  rejections = report.split_text("\n\n").filter(paragraph => paragraph.starts_with("  Rejected:"))
  expect rejections.size > 0 and rejections.all(paragraph => paragraph.contains("\n      1. "))
}

test "the writer that recovers takes the lock first, as the report tells applications to"
    with scenarios {
  set_time_limit(120s)
  lines = rows(report_with(:refuses_removal(:undo), needs: [:survives_kill]))
  events = lines.filter_map(line => line.cut_text(". ").1.map(event => Text(event))).join("\n")
  expect events.contains(
    "writer: is killed\nsecond writer: take a whole-file lock\nsecond writer: flush the folder\n"
  )
}

test "a method isn't recommended where its recovery would undo every save" with scenarios {
  set_time_limit(120s)
  report = report_with(:keeps_undo_copy, needs: [:keeps_hard_links])
  expect lacking(report) == [:ignored_case]
  expect rows(report).has("undo-copy FAIL FAIL FAIL FAIL FAIL ok ok FAIL FAIL")
  expect report.contains("== keeps_hard_links: recommended: overwrite\n")
}

test "where every rename is refused, overwriting still keeps symbolic links" with scenarios {
  report = report_with(:refuses_renames, needs: [:keeps_symbolic_links])
  expect report.contains("== keeps_symbolic_links: recommended: overwrite\n")
}

test "a method whose features don't all work isn't tried" with scenarios {
  set_time_limit(120s)
  found = rows(report_with(:locks(:range, :grants_everyone)))
  expect found.filter(row => row.ends_with("- - - - - - - - -")).map(row => Text(row.cut(' ').0))
    == ["range-lock-rename", "range-lock-undo-copy"]
}

test "a replacement that's seen to come in two parts isn't trusted with a kill" with scenarios {
  set_time_limit(120s)
  (fault, method) = each((Fault.replaces_in_place, "exchange"), (Fault.has_gap(20), "undo-copy"))
  report = report_with(fault, needs: [:saving, :survives_kill])
  expect report.contains("== survives_kill: recommended: {method}\n")
  expect report.contains("Relies on replacing without disturbing readers, which didn't work:")
  expect report.contains("== saving: recommended: rename\n")
}

// The probes make the first 41 of these renames.
test "a gap in replacing that the probe missed counts for every method" with scenarios {
  set_time_limit(120s)
  with_fault(:pauses_in(:rename, 42, 51), () => {
    entries = [entry("K", "survives_kill"), entry("R", "whole_for_readers one_writer")]
    report = run_for("check", entries).stdout
    expect rows(report).any(row => row.starts_with("rename ok FAIL "))
    expect lacking(report) == [:unseen_replacing, :ignored_case]
    expect report.contains("== K: recommended: exchange\n")
    expect report.contains("== R: NO METHOD meets its needs here\n")
    expect report.contains("""
          Relies on replacing without disturbing readers, which didn't work:
            1. writer: create a draft
            2. writer: try to give it the document's permissions
            3. writer: write the first half
            4. writer: write the second half
            5. writer: flush it
            6. writer: close it
            7. writer: rename the draft over the document
            8. reader: reads the document during that step and finds it missing
      """)
  })
}

fn broken(evidence: Evidence) -> List<Feature> {
  Feature.all.filter(feature => not evidence.shows(feature))
}

// These only ever swap one whole version for another, and the last does so in its recovery too.
const swapping_ways: List<(SwapCall, Way)> = [
  (:rename, Way { steps: write_draft + [:rename(:draft, :document)] }),
  (:exchange, Way { steps: write_draft + [:exchange(:draft, :document)] }),
  (:exchange, Way { steps: write_draft + [:exchange(:document, :draft)] }),
  (
    :rename,
    Way {
      steps: write_draft + [:link(:document, :undo), :replace(:draft, :document), :remove(:undo)],
      recovery: [:replace(:undo, :document), :remove(:undo)],
    },
  ),
]

test "one gap in any swap of any trial counts against that feature" with scenarios {
  set_time_limit(10m)
  (swap, way) = each(swapping_ways)
  (untroubled, swap_count) = trials_with(:pauses_in(swap, 0, 0), [way])
  expect broken(untroubled) == [] and swap_count > 0

  feature: Feature = if swap is :rename { :unseen_replacing } else { :exchanging }
  for gap_at in 1..=swap_count {
    (evidence, _) = trials_with(:pauses_in(swap, gap_at, gap_at), [way])
    expect broken(evidence) == [feature]
    expect evidence.features[feature] is :failed(sequence)
      and sequence.last() == "reader: reads the document during that step and finds it missing"
  }
}

test "each need is checked just where its row of the table says" with scenarios {
  way = Method.flock_undo_copy.way()
  (evidence, _) = trials_with(:sound, [way])
  for need in Need.all {
    checks = evidence.checks_of(way).filter(check => check.need == need)
    unkilled = checks.filter(check => check.killed_in is none)
    is_mid_save = unkilled.any(check => check.steps_done < way.steps.size)
    is_at_end = unkilled.any(check => check.steps_done == way.steps.size)
    is_after_kill = checks.size > unkilled.size
    match need.checked {
      :after_each_step => expect is_mid_save and is_at_end and not is_after_kill
      :after_each_kill => expect is_after_kill and unkilled == []
      :after_saves => expect is_at_end and not is_mid_save and not is_after_kill
      :after_saves_and_recoveries => expect is_at_end and not is_mid_save and is_after_kill
      :by_probe | :not_at_all => expect checks == []
    }
  }
}

test "whatever a way swaps, and in whatever state, a sound folder isn't blamed" with scenarios {
  drafts: List<List<Step>> = [
    [],
    [:create(:draft)],
    [:create(:draft), :write(:first_half)],
    write_draft,
  ]
  documents: List<List<Step>> = [[], [:remove(:document)], [:open(:document), :truncate, :close]]
  (from, to) = each((Role.draft, Role.document), (Role.document, Role.draft))
  swaps: List<Step> = [:rename(from, to), :replace(from, to), :exchange(from, to)]
  (draft, document) = (each(drafts), each(documents))
  ways = swaps.map(step => Way { steps: draft + document + [step] })
  expect broken(trials_with(:sound, ways).0) == []
}

test "a stale lock file only holds back a recovery that's told to take it" with scenarios {
  locked: List<Step> = [:lock(:file)] + Method.undo_copy.steps() + [:unlock(:file)]
  (steps, is_held_back) = each((locked, true), (locked + [:flush_folder], false))
  way = Way { steps, recovery: [:replace(:undo, :document)] }
  expect trials_with(:sound, [way]).0.passed(way, :keeps_hard_links) == is_held_back
}

test "a method that only works while there's no backup yet isn't recommended" with scenarios {
  set_time_limit(120s)
  report = report_with(:ignores_removal(:backup), needs: [:keeps_previous])
  expect report.contains("== keeps_previous: recommended: exchange\n")
}

// Saves one document three times as an application would, with none of the trials' code.
fn expect_lasting_use(method: Method, keeps_previous: Bool) {
  run = Run(Owner { machine: "desk", pid: 12, start_time: 34 }, u32(Int(method)))
  document = "share/{run.folder_name}/{run.file_name(1, :document)}"
  backup = "share/{run.folder_name}/{run.file_name(1, :backup)}"
  var previous = Version.original
  write_file(document, previous.bytes())
  saves: List<(Actor, Version)> = [
    (:first_writer, :long),
    (:second_writer, :short),
    (:first_writer, :long),
  ]
  for (actor, version) in saves {
    orders =
      method.steps().map(step => { "{json.encode(Order { trial: 1, actor, version, step })}\n" })

    result = run_command("writer share {run.folder_name}", orders.join(""), program: "writer")
    expect result.stdout == "\"done\"\n".repeat(orders.size)
    expect read_file_bytes(document) == version.bytes()
    if keeps_previous { expect read_file_bytes(backup) == previous.bytes() }
    previous = version
  }
}

test "what a report says of saves and backups holds for one save after another" with scenarios {
  set_time_limit(120s)
  fault = each(
    rows_with.map(case => case.0)
      + [:keeps_first_backup, :ignores_removal(:backup), :ignores_exclusive, :ignores_emptying]
  )

  with_fault(fault, () => {
    found = rows(run_command("check share").stdout)
    saving = Method.all.filter(method => found.any(row => row.starts_with("{method.title} ok ")))
    expect saving.size > 0
    for method in saving {
      keeps_previous =
        found.any(row => row.starts_with("{method.title} ok ") and row.words().get(6) == "ok")
      expect_lasting_use(method, keeps_previous)
    }
  })
}

test "however a folder refuses chmod, that only costs keeps_permissions" with scenarios {
  set_time_limit(120s)
  reason = each(FsError.denied, :unsupported, :other, :invalid, :read_only, :busy, :full)
  report = report_with(:refuses_chmod(reason))
  expect lacking(report) == [:permissions, :ignored_case]
  expect rows(report).has("rename ok ok ok ok FAIL FAIL - FAIL FAIL")
}

// The proofs stop at the verdict and the sequence. These tests read them back from the report.
import ./evidence { Check, flawless }
import ./rejections
import ./steps { Lock, Step }
import ./ways { Way }

pub type Length = Int where 1 <= it <= 12

pub type Flaw =
  | failed_probe(Feature, Length)
  | missing_probe(Feature)
  | failed_check(Method, Need, Length)
  | missing_checks(Method, Need)

// Each flaw has events of its own, so that one sequence can't be taken for another.
fn events(flaw_number: Int, length: Length) -> List<Text> {
  List.filled_by(length, at => "event {at} of flaw {flaw_number}")
}

pub fn evidence_with(flaws: [Flaw]) -> Evidence {
  var evidence = flawless()
  for number, flaw in flaws {
    match flaw {
      :failed_probe(feature, length) => evidence.features[feature] = :failed(events(number, length))
      :missing_probe(feature) => _ = evidence.features.swap_remove(feature)
      :failed_check(method, need, length) => if need.is_tried() {
        evidence.checks.get_or_insert(method.way(), [])
          .push(Check { need, steps_done: 1, finding: :failed(events(number, length)) })
      }
      :missing_checks(method, need) => {
        evidence.checks.get_or_insert(method.way(), []).retain(check => check.need != need)
      }
    }
  }

  evidence
}

// The report's paragraphs from the application's headline up to the summary.
fn paragraphs_about(evidence: Evidence, stated: [Need]) -> List<Text> {
  report = render(evidence, [Application { name: "App", needs: stated }])
  (_, some(rest)) = report.cut_text("== App: ") else panic("there's a headline")
  rest.cut_text("\nSUMMARY\n").0.split_text("\n\n").map(paragraph => Text(paragraph))
}

fn methods_named(text: Str) -> List<Method> {
  words = text.words().map(word => word.trim_suffix(","))
  Method.all.filter(method => words.has(method.title))
}

fn numbered_events(paragraph: Str) -> List<Text> {
  paragraph.lines().filter_map(line => {
    (number, event) = line.trim().cut_text(". ")
    _ = try number.to_int()
    Text(try event)
  })
}

test "a report offers just the methods that suit" (flaws: List<Flaw>, stated: List<Need>) {
  evidence = evidence_with(flaws)
  suitable = Method.all.filter(method => advice.suits(evidence, method.way(), stated))
  (headline_text, details) = paragraphs_about(evidence, stated)[0].cut('\n')
  expect methods_named(headline_text) == suitable.first_items(1)

  label = if stated.has(:survives_power_cut) { "Other candidates:" } else { "Also fit:" }
  others = (details else "").cut_text(label).1 else ""
  expect methods_named(headline_text) + methods_named(others) == suitable
}

test "a report rejects each other method once, with its shortest sequence" (
  flaws: List<Flaw>,
  stated: List<Need>,
) {
  evidence = evidence_with(flaws)
  paragraphs = paragraphs_about(evidence, stated)[1..]
  for method in Method.all {
    rejections_of_it = paragraphs.filter(paragraph => { methods_named(paragraph).has(method) })

    if advice.suits(evidence, method.way(), stated) {
      expect rejections_of_it == []
    } else {
      sequence = rejections.shortest_failure(evidence, method.way(), stated)?.sequence else []
      expect rejections_of_it.map(paragraph => numbered_events(paragraph)) == [sequence]
    }
  }
}

test "no part of a report recommends anything for a power cut" (
  flaws: List<Flaw>,
  stated: List<Need>,
) {
  application = Application { name: "App", needs: stated + [:survives_power_cut] }
  report = render(evidence_with(flaws), [application])
  expect not report.contains("recommended") and not report.contains("Also fit")
  expect report.count("NOT CONFIRMED: a power cut wasn't tested") == 2
    or report.count("NO METHOD meets its needs here") == 2
}

test "every report says that a kill is no power cut" (flaws: List<Flaw>) {
  words = render(evidence_with(flaws), []).words().list().join(" ")
  expect words.contains("surviving a kill is no proof of surviving a power cut")
}

test "what wasn't observed is never shown as working" {
  evidence = evidence_with([:missing_probe(:hard_links), :missing_checks(:rename, :survives_kill)])
  expect feature_row(evidence, :hard_links) == ["hard links", "not probed"]
  expect result_cell(evidence, :rename, :survives_kill) == "-"
  expect paragraphs_about(evidence, [:survives_kill])[1]
    == "  Rejected:  rename, link-backup, flock-link-backup\n    Wasn't observed to meet every need.\n"
}

test "the summary gives each application its own verdict" {
  report = render(
    evidence_with([:failed_check(:rename, :survives_kill, 1), :missing_probe(:fine_times)]),
    [
      Application { name: "A", needs: [] },
      Application { name: "B", needs: [:survives_kill] },
      Application { name: "C", needs: [:millisecond_times] },
    ],
  )

  expect report.contains(
    "SUMMARY\n  A  recommended: rename\n  B  recommended: link-backup\n  C  NO METHOD meets its needs here\n"
  )
}

// Someone will write an application's save from these words, so each of them matters.
const instructions: List<(Method, Text)> = [
  (
    :link_backup,
    """
      Steps: create a draft, try to give it the document's permissions, write the first half,
        write the second half, flush it, close it, remove the backup,
        hard-link the document as the backup, rename the draft over the document, flush the folder
      Provided: each save's draft has a new name
      Relies on: creating and writing files, removing a file, replacing a file by renaming,
        hard links, accepting a file's flush, accepting the folder's flush
      """,
  ),
  (
    :exchange,
    """
      Steps: create a draft, try to give it the document's permissions, write the first half,
        write the second half, flush it, close it, exchange the draft with the document,
        rename the draft over the backup, flush the folder
      Provided: each save's draft has a new name
      Relies on: creating and writing files, replacing a file by renaming, exchanging two names,
        accepting a file's flush, accepting the folder's flush
      """,
  ),
  (
    :range_lock_undo_copy,
    """
      Steps: take a byte-range lock, create a draft, try to give it the document's permissions,
        copy in the first half of the document,
        copy in the second half of the document, flush it, close it,
        rename the draft to the undo copy, flush the folder, open the document, empty it,
        write the first half, write the second half, flush it, close it,
        rename the undo copy over the backup, flush the folder, give up the lock
      Recovery: before each open or save, holding the lock, if there's an undo copy,
        flush the folder, open the document, empty it, copy in the first half of the undo copy,
        copy in the second half of the undo copy, flush it, close it, remove the undo copy,
        flush the folder
      Provided: the lock is on a file of its own that is never removed,
        all the document's names and links share one lock, each save's draft has a new name,
        all the document's names and links share one undo copy
      Relies on: creating and writing files, emptying and rewriting a file, removing a file,
        renaming to a free name, replacing a file by renaming, byte-range locks (fcntl),
        accepting a file's flush, accepting the folder's flush
      """,
  ),
]

test "a report spells out each step of the method that it names" {
  (method, expected) = each(instructions)
  expect instructions_for(method) == expected.words().list().join(" ")
}

test "a rejection names its cause" {
  evidence = evidence_with([:failed_probe(:exchanging, 1), :failed_check(:rename, :one_writer, 1)])

  stated: List<Need> = [:one_writer, :survives_power_cut]
  (method, cause) = each(
    (Method.exchange, "Relies on exchanging two names, which didn't work:"),
    (Method.rename, "Fails one_writer (a second writer is kept out until the save is over):"),
    (Method.overwrite, "Never flushes, so it's no candidate for survives_power_cut."),
  )

  expect why_rejected(evidence, method.way(), stated).lines()[0].trim() == cause
}

// Returns what a report tells an application about this method, with single spaces.
fn instructions_for(method: Method) -> Text {
  others = Method.all.filter(other => other != method)
  evidence = evidence_with(others.map(other => :missing_checks(other, :saving)))
  details = paragraphs_about(evidence, [])[0].cut('\n').1 else ""
  details.words().list()[2..].join(" ")
}

test "a report doesn't have a save rolled back while it's under way" {
  expect instructions_for(:undo_copy)
    .contains("Recovery: before each open or save, only while no save is under way,")
}

test "a lock is offered as a recovery's guard just if nobody can get it during a save" {
  lock = each(Lock.all)
  var steps = Method.undo_copy.steps()
  taken_at = each(0..=steps.size)
  steps.insert(taken_at, :lock(lock))
  steps.insert(each(taken_at + 1..=steps.size), :unlock(lock))
  can_get_in = any steps_done in 1..steps.size {
    not steps[..steps_done].has(:lock(lock)) or steps[..steps_done].has(:unlock(lock))
  }

  text = conditions(Way { steps, recovery: Method.undo_copy.recovery() })
  expect text.contains("holding the lock") == not can_get_in
  expect text.contains("only while no save is under way") == can_get_in
}

test "a report says which file to lock" {
  expect instructions_for(:flock_rename).contains("the lock is on a file of its own")
}

// The trials' writers keep each of these conditions, and a method isn't safe without them.
table condition_for(step: Step) -> List<Text> {
  :create(:draft)        => ["each save's draft has a new name"]
  :lock(:flock | :range) => ["the lock is on a file of its own", "is never removed", "share one lock"]
  :lock(:file)           => ["share one lock"]
  :rename(_, :undo)      => ["share one undo copy"]
  else                   => []
}

test "every method's instructions say what its steps take for granted" {
  method = each(Method.all)
  text = instructions_for(method)
  for step in method.steps() {
    for condition in condition_for(step) { expect text.contains(condition) }
  }

  is_guarded = text.contains("holding the lock") or text.contains("only while no save is under way")
  expect is_guarded == not method.recovery().is_empty()
}

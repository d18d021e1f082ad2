// What the reports of `check` and `judge` share: their layout, and what both say about a way.
import printf
import unicode
import ./advice { Verdict }
import ./applications { Application }
import ./evidence { Evidence }
import ./flush_order
import ./needs { Need }
import ./rejections { Cause }
import ./steps { Step }
import ./ways { Way }

const page_width = 100

pub const scope_section = """
  WHAT THIS DOESN'T SHOW
    No power cut was tested. A killed writer's data is still in the system's memory, so surviving a
    kill is no proof of surviving a power cut, and nor is a flush that was accepted.
    Writers were killed between steps, and never in the middle of one or during a recovery.
    All the writers and the reader ran on this machine, as this user. On a network share, locks and
    replacements may look different from another desktop.

  """

// Lines up the rows' columns, and indents them.
pub fn table_of(rows: [List<Text>]) -> Text {
  unicode.format_table(rows, []).lines().map(line => "  {line}\n").join("")
}

// Lists items after a label, and starts a new line wherever the next item wouldn't fit.
pub fn listing(label: Str, items: [Text]) -> Text {
  var text = "", line = Text(label)
  for at, item in items {
    piece = if at + 1 < items.size { " {item}," } else { " {item}" }
    if at > 0 and line.size + piece.size > page_width {
      text.add("{line}\n")
      line = " ".repeat(label.size)
    }

    line.add(piece)
  }

  "{text}{line}\n"
}

pub fn heading(application: Application, verdict: Str) -> Text {
  "== {printf.replace_control_chars(application.name)}: {verdict}\n"
}

// Returns no section if there are no applications.
pub fn summary(applications: [Application], verdict: fn(Application) -> Text) -> List<Text> {
  if applications.is_empty() { return [] }
  rows: List<List<Text>> = applications.map(application => [application.name, verdict(application)])
  ["SUMMARY\n{table_of(rows)}"]
}

pub fn advice_headline(verdict: Verdict) -> Text {
  match verdict {
    :recommended(method) => "recommended: {method.title}"
    :unconfirmed(method) =>
      "NOT CONFIRMED: a power cut wasn't tested. The candidate is {method.title}"
    :nothing_suits => "NO METHOD meets its needs here"
  }
}

// What the trials' writers do as a matter of course, and an application has to do too.
fn provisos(step: Step) -> List<Text> {
  match step {
    :lock(:file) => ["all the document's names and links share one lock"]
    :lock(_) => [
      "the lock is on a file of its own that is never removed",
      "all the document's names and links share one lock",
    ]
    else => match step.new_name() {
      some(:draft) => ["each save's draft has a new name"]
      some(:undo) => ["all the document's names and links share one undo copy"]
      else => []
    }
  }
}

// What an application has to keep to, apart from the steps of a save.
pub fn conditions(way: Way) -> Text {
  var text = ""
  if not way.recovery.is_empty() {
    guard = if way.covering_lock() is none {
      "only while no save is under way"
    } else {
      "holding the lock"
    }

    condition = "before each open or save, {guard}, if there's an undo copy"
    text.add(listing("  Recovery: ", [condition] + way.recovery.map(step => step.title())))
  }

  provided = Set.of((way.steps + way.recovery).flat_map(step => provisos(step))).keys()
  if not provided.is_empty() { text.add(listing("  Provided: ", provided)) }
  text
}

fn cause_line(cause: Cause) -> Text {
  match cause {
    :feature(feature) => "Relies on {feature.title}, which didn't work:"
    :need(need) => "Fails {need.name} ({needs.meaning(need)}):"
  }
}

pub fn why_rejected(evidence: Evidence, way: Way, stated: [Need]) -> Text {
  failure = rejections.shortest_failure(evidence, way, stated) else {
    if stated.has(:survives_power_cut) and not way.flushes() {
      return "    Never flushes, so it's no candidate for survives_power_cut.\n"
    }

    if stated.has(:survives_power_cut) and not flush_order.is_right(way) {
      return "    Flushes too little or too late, so it's no candidate for survives_power_cut.\n"
    }

    return "    Wasn't observed to meet every need.\n"
  }

  var text = "    {cause_line(failure.cause)}\n"
  for at, event in failure.sequence { text.add("    {"{at + 1}".pad_start(3)}. {event}\n") }
  text
}

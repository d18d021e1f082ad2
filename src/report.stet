// The report, as text.
import printf
import unicode
import ./advice { Verdict }
import ./applications { Application }
import ./evidence { Evidence }
import ./features { Feature }
import ./flush_order
import ./judging { Judgement }
import ./methods { Method }
import ./needs { Need }
import ./rejections { Cause }
import ./steps { Step }
import ./ways { Way }

const page_width = 100

const scope_section = """
  WHAT THIS DOESN'T SHOW
    No power cut was tested. A killed writer's data is still in the system's memory, so surviving a
    kill is no proof of surviving a power cut, and nor is a flush that was accepted.
    Writers were killed between steps, and never in the middle of one or during a recovery.
    All the writers and the reader ran on this machine, as this user. On a network share, locks and
    replacements may look different from another desktop.

  """

const stated_scope_line = "  The stated steps were tried, and not the applications themselves.\n"

fn indented(text: Str) -> Text { text.lines().map(line => "  {line}\n").join("") }

fn feature_row(evidence: Evidence, feature: Feature) -> List<Text> {
  match evidence.features.get(feature) {
    some(:worked) => [feature.title, "yes"]
    some(:failed(sequence)) => [feature.title, "NO", sequence.last() else ""]
    none => [feature.title, "not probed"]
  }
}

fn features_section(evidence: Evidence) -> Text {
  var rows = Feature.all.map(feature => feature_row(evidence, feature))
  rows.push(["finest time that was kept", evidence.precision?.title else "none"])
  "WHAT WORKS IN THIS FOLDER\n{indented(unicode.format_table(rows, []))}"
}

fn result_cell(evidence: Evidence, method: Method, need: Need) -> Text {
  if evidence.passed(method.way(), need) {
    "ok"
  } else if evidence.has_failure(method.way(), need) {
    "FAIL"
  } else {
    "-"
  }
}

fn methods_section(evidence: Evidence) -> Text {
  tried = Need.all.filter(need => need.is_tried())
  var rows: List<List<Text>> = [["method"] + tried.map(need => Text(need.heading))]
  for method in Method.all {
    rows.push([Text(method.title)] + tried.map(need => result_cell(evidence, method, need)))
  }

  var key: List<List<Text>> = tried.map(need => [need.heading, need.name, needs.meaning(need)])
  key.push(["-", "not tried", "something that it relies on doesn't work here"])

  // A kill that's checked for saves_after_kill is checked for survives_kill too.
  kills = Method.all.sum(method => {
    evidence.checks_of(method.way())
      .count(check => check.killed_in is not none and check.need is not :saves_after_kill)
  })

  "HOW THE METHODS DID ({kills.with_noun("writer", "writers")} killed, one after each step)\n"
    + "{indented(unicode.format_table(rows, []))}\n{indented(unicode.format_table(key, []))}"
}

// Lists items after a label, and starts a new line wherever the next item wouldn't fit.
fn listing(label: Str, items: [Text]) -> Text {
  var text = "", line = Text(label)
  for at, item in items {
    piece = if at + 1 < items.size { " {item}," } else { " {item}" }
    if at > 0 and line.size + piece.size > page_width {
      text.add("{line}\n")
      line = " ".repeat(label.size)
    }

    line.add(piece)
  }

  "{text}{line}\n"
}

fn headline(verdict: Verdict) -> Text {
  match verdict {
    :recommended(method) => "recommended: {method.title}"
    :unconfirmed(method) =>
      "NOT CONFIRMED: a power cut wasn't tested. The candidate is {method.title}"
    :nothing_suits => "NO METHOD meets its needs here"
  }
}

// What the trials' writers do as a matter of course, and an application has to do too.
fn provisos(step: Step) -> List<Text> {
  match step {
    :lock(:file) => ["all the document's names and links share one lock"]
    :lock(_) => [
      "the lock is on a file of its own that is never removed",
      "all the document's names and links share one lock",
    ]
    else => match step.new_name() {
      some(:draft) => ["each save's draft has a new name"]
      some(:undo) => ["all the document's names and links share one undo copy"]
      else => []
    }
  }
}

// What an application has to keep to, apart from the steps of a save.
fn conditions(way: Way) -> Text {
  var text = ""
  if not way.recovery.is_empty() {
    guard = if way.covering_lock() is none {
      "only while no save is under way"
    } else {
      "holding the lock"
    }

    condition = "before each open or save, {guard}, if there's an undo copy"
    text.add(listing("  Recovery: ", [condition] + way.recovery.map(step => step.title())))
  }

  provided = Set.of((way.steps + way.recovery).flat_map(step => provisos(step))).keys()
  if not provided.is_empty() { text.add(listing("  Provided: ", provided)) }
  text
}

fn method_details(method: Method) -> Text {
  way = method.way()
  listing("  Steps:    ", way.steps.map(step => step.title()))
    + conditions(way)
    + listing("  Relies on:", way.features().map(feature => Text(feature.title)))
}

fn cause_line(cause: Cause) -> Text {
  match cause {
    :feature(feature) => "Relies on {feature.title}, which didn't work:"
    :need(need) => "Fails {need.name} ({needs.meaning(need)}):"
  }
}

fn why_rejected(evidence: Evidence, way: Way, stated: [Need]) -> Text {
  failure = rejections.shortest_failure(evidence, way, stated) else {
    if stated.has(:survives_power_cut) and not way.flushes() {
      return "    Never flushes, so it's no candidate for survives_power_cut.\n"
    }

    if stated.has(:survives_power_cut) and not flush_order.is_right(way) {
      return "    Flushes too little or too late, so it's no candidate for survives_power_cut.\n"
    }

    return "    Wasn't observed to meet every need.\n"
  }

  var text = "    {cause_line(failure.cause)}\n"
  for at, event in failure.sequence { text.add("    {"{at + 1}".pad_start(3)}. {event}\n") }
  text
}

// Methods that fail in the very same way are listed together.
fn rejected_methods(evidence: Evidence, stated: [Need]) -> Text {
  var by_reason = Map<Text, List<Text>>()
  for method in Method.all {
    if advice.suits(evidence, method.way(), stated) { continue }
    by_reason.get_or_insert(why_rejected(evidence, method.way(), stated), []).push(method.title)
  }

  var text = ""
  for reason, titles in by_reason { text.add("\n{listing("  Rejected: ", titles)}{reason}") }
  text
}

fn heading(application: Application, verdict: Str) -> Text {
  "== {printf.replace_control_chars(application.name)}: {verdict}\n"
}

fn application_section(evidence: Evidence, application: Application) -> Text {
  verdict = advice.advise(evidence, application.needs)
  var text = heading(application, headline(verdict))
  text.add(
    listing(
      "  Needs:    ",
      ["saving"]
        + application.needs.filter(need => need is not :saving).map(need => Text(need.name)),
    )
  )
  if verdict is :recommended(best) | :unconfirmed(best) {
    text.add(method_details(best))
    others = Method.all.filter(
      method => method != best and advice.suits(evidence, method.way(), application.needs)
    )
    label = if verdict is :recommended(_) { "  Also fit: " } else { "  Other candidates:" }
    if not others.is_empty() {
      text.add(listing(label, others.map(method => Text(method.title))))
    }
  }

  text + rejected_methods(evidence, application.needs)
}

// Returns no section if there are no applications.
fn summary(applications: [Application], verdict: fn(Application) -> Text) -> List<Text> {
  if applications.is_empty() { return [] }
  rows: List<List<Text>> = applications.map(application => [application.name, verdict(application)])
  ["SUMMARY\n{indented(unicode.format_table(rows, []))}"]
}

pub fn render(evidence: Evidence, applications: [Application]) -> Text {
  var sections: List<Text> = [features_section(evidence), methods_section(evidence)]
  for application in applications { sections.push(application_section(evidence, application)) }
  sections += summary(
    applications,
    application => headline(advice.advise(evidence, application.needs)),
  )
  sections.push(scope_section)
  sections.join("\n")
}

table judgement_headline(judgement: Judgement) -> Str {
  :fits        => "fits"
  :unconfirmed => "NOT CONFIRMED: a power cut wasn't tested"
  :misfit(_)   => "DOESN'T FIT"
  :not_judged  => "NOT JUDGED: no way of saving is stated"
}

fn why_unmet(evidence: Evidence, way: Way, unmet: [Need]) -> Text {
  var reasons = List<Text>()
  for need in unmet {
    at_fault = judging.need_at_fault(evidence, way, need) else panic("the need is unmet")
    reasons.push_unique(why_rejected(evidence, way, [at_fault]))
  }

  listing("  Unmet:    ", unmet.map(need => Text(need.name))) + reasons.join("")
}

fn judgement_section(evidence: Evidence, application: Application) -> Text {
  judgement = judging.judge(evidence, application)
  text = heading(application, judgement_headline(judgement))
  way = application.way else return text
  :misfit(unmet) = judgement else return text + conditions(way)
  instead = headline(advice.advise(evidence, application.needs))
  text + why_unmet(evidence, way, unmet) + listing("  Instead:  ", [instead])
}

pub fn render_judgements(evidence: Evidence, applications: [Application]) -> Text {
  var sections = applications.map(application => judgement_section(evidence, application))
  sections += summary(applications, application => {
    Text(judgement_headline(judging.judge(evidence, application)))
  })

  sections.push(scope_section + stated_scope_line)
  sections.join("\n")
}

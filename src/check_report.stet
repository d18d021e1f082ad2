// The report of `check`: what works in the folder, how the methods did, and the advice.
import ./advice
import ./applications { Application }
import ./evidence { Evidence, has_failure }
import ./features { Feature }
import ./methods { Method }
import ./needs { Need }
import ./report {
  advice_headline, conditions, heading, listing, scope_section, summary, table_of, why_rejected,
}

fn feature_row(evidence: Evidence, feature: Feature) -> List<Text> {
  match evidence.features.get(feature) {
    some(:worked) => [feature.title, "yes"]
    some(:failed(sequence)) => [feature.title, "NO", sequence.last() else ""]
    none => [feature.title, "not probed"]
  }
}

fn features_section(evidence: Evidence) -> Text {
  var rows = Feature.all.map(feature => feature_row(evidence, feature))
  rows.push(["finest time that was kept", evidence.precision?.title else "none"])
  "WHAT WORKS IN THIS FOLDER\n{table_of(rows)}"
}

fn result_cell(evidence: Evidence, method: Method, need: Need) -> Text {
  if evidence.passed(method.way(), need) {
    "ok"
  } else if has_failure(evidence.checks_of(method.way()), need) {
    "FAIL"
  } else {
    "-"
  }
}

fn methods_section(evidence: Evidence) -> Text {
  tried = Need.all.filter(need => need.is_tried())
  var rows: List<List<Text>> = [["method"] + tried.map(need => Text(need.heading))]
  for method in Method.all {
    rows.push([Text(method.title)] + tried.map(need => result_cell(evidence, method, need)))
  }

  var key: List<List<Text>> = tried.map(need => [need.heading, need.name, needs.meaning(need)])
  key.push(["-", "not tried", "something that it relies on doesn't work here"])

  writers = evidence.kill_count.with_noun("writer", "writers")
  "HOW THE METHODS DID ({writers} killed, one after each step)\n"
    + "{table_of(rows)}\n{table_of(key)}"
}

fn method_details(method: Method) -> Text {
  way = method.way()
  listing("  Steps:    ", way.steps.map(step => step.title()))
    + conditions(way)
    + listing("  Relies on:", way.features().map(feature => Text(feature.title)))
}

// Methods that fail in the very same way are listed together.
fn rejected_methods(evidence: Evidence, stated: [Need]) -> Text {
  var by_reason = Map<Text, List<Text>>()
  for method in Method.all {
    if advice.suits(evidence, method.way(), stated) { continue }
    by_reason.get_or_insert(why_rejected(evidence, method.way(), stated), []).push(method.title)
  }

  var text = ""
  for reason, titles in by_reason { text.add("\n{listing("  Rejected: ", titles)}{reason}") }
  text
}

fn application_section(evidence: Evidence, application: Application) -> Text {
  verdict = advice.advise(evidence, application.needs)
  var text = heading(application, advice_headline(verdict))
  text.add(
    listing(
      "  Needs:    ",
      ["saving"]
        + application.needs.filter(need => need is not :saving).map(need => Text(need.name)),
    )
  )
  if verdict is :recommended(best) | :unconfirmed(best) {
    text.add(method_details(best))
    others = Method.all.filter(
      method => method != best and advice.suits(evidence, method.way(), application.needs)
    )
    label = if verdict is :recommended(_) { "  Also fit: " } else { "  Other candidates:" }
    if not others.is_empty() {
      text.add(listing(label, others.map(method => Text(method.title))))
    }
  }

  text + rejected_methods(evidence, application.needs)
}

pub fn render(evidence: Evidence, applications: [Application]) -> Text {
  var sections: List<Text> = [features_section(evidence), methods_section(evidence)]
  for application in applications { sections.push(application_section(evidence, application)) }
  sections += summary(
    applications,
    application => advice_headline(advice.advise(evidence, application.needs)),
  )
  sections.push(scope_section)
  sections.join("\n")
}

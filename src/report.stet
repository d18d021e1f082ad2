// The report, as text.
import unicode
import ./evidence { Evidence }
import ./features { Feature }
import ./methods { Method }
import ./needs { Need }

fn indented(text: Str) -> Text { text.lines().map(line => "  {line}\n").join("") }

fn feature_row(evidence: Evidence, feature: Feature) -> List<Text> {
  match evidence.probes.get(feature) {
    some(:worked) => [feature.title, "yes"]
    some(:failed(sequence)) => [feature.title, "NO", sequence.last() else ""]
    none => [feature.title, "not probed"]
  }
}

pub fn features_section(evidence: Evidence) -> Text {
  var rows = Feature.all.map(feature => feature_row(evidence, feature))
  rows.push(["finest time that was kept", evidence.precision?.title else "none"])
  "WHAT WORKS IN THIS FOLDER\n{indented(unicode.format_table(rows, []))}"
}

fn result_cell(evidence: Evidence, method: Method, need: Need) -> Text {
  if evidence.passed(method, need) {
    "ok"
  } else if evidence.has_failure(method, need) {
    "FAIL"
  } else {
    "-"
  }
}

pub fn methods_section(evidence: Evidence) -> Text {
  tried = Need.all.filter(need => need.is_tried())
  var rows: List<List<Text>> = [["method"] + tried.map(need => Text(need.heading))]
  for method in Method.all {
    rows.push([Text(method.title)] + tried.map(need => result_cell(evidence, method, need)))
  }

  var key: List<List<Text>> = tried.map(need => [need.heading, need.name, needs.meaning(need)])
  key.push(["-", "not tried", "something that it relies on doesn't work here"])
  kills = evidence.checks.count(check => check.need is :survives_kill)
  "HOW THE METHODS DID ({kills.with_noun("writer", "writers")} killed, one after each step)\n"
    + "{indented(unicode.format_table(rows, []))}\n{indented(unicode.format_table(key, []))}"
}

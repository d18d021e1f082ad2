// The report, as text.
import unicode
import ./evidence { Evidence }
import ./features { Feature }

fn indented(text: Str) -> Text { text.lines().map(line => "  {line}\n").join("") }

fn feature_row(evidence: Evidence, feature: Feature) -> List<Text> {
  match evidence.probes.get(feature) {
    some(:worked) => [feature.title, "yes"]
    some(:failed(sequence)) => [feature.title, "NO", sequence.last() else ""]
    none => [feature.title, "not probed"]
  }
}

pub fn features_section(evidence: Evidence) -> Text {
  var rows = Feature.all.map(feature => feature_row(evidence, feature))
  rows.push(["finest time that was kept", evidence.precision?.title else "none"])
  "WHAT WORKS IN THIS FOLDER\n{indented(unicode.format_table(rows, []))}"
}

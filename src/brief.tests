import ./check_report { Flaw, evidence_with }
import ./judge_report
import ./needs { Need }

// A name has a letter after these, so it's never blank.
table Oddity  | text: Str {
  tab         | "\t"
  line_feed   | "\n"
  return_key  | "\r"
  next_line   | "\u{85}"
  separator   | "\u{2028}"
  quote       | "\""
  like_a_line | "\tyes\t-\n"
}

data Sketch { oddities: List<Oddity>, name: Text, needs: List<Need>, method: Method? }

fn Sketch.application(self) -> Application {
  Application {
    name: "{@oddities.map(oddity => oddity.text).join("")}A{@name}",
    needs: @needs,
    way: @method?.way(),
  }
}

// Works out an application's brief line from its part of either full report, as a person would.
fn line_copied_from(report: Str) -> Text {
  (_, some(section)) = report.cut_text("== ") else panic("there's a heading")
  (heading, some(rest)) = section.cut('\n') else panic("the heading is a line")
  var readings = List<(Text, Text)>()
  for method in Method.all {
    readings.push(("recommended: {method.title}", "yes\t{method.title}"))
    readings.push(
      (
        "NOT CONFIRMED: a power cut wasn't tested. The candidate is {method.title}",
        "no\tnot confirmed",
      )
    )
  }

  readings += [
    ("NO METHOD meets its needs here", "no\t-"),
    ("fits", "yes\t-"),
    ("NOT CONFIRMED: a power cut wasn't tested", "no\tnot confirmed"),
    ("NOT JUDGED: no way of saving is stated", "no\tnot judged"),
    ("DOESN'T FIT", "no\t{listed_as_unmet(rest).join(",")}"),
  ]

  for (verdict, fields) in readings {
    if heading.strip_suffix(": {verdict}") is some(name) { return "{name}\t{fields}\n" }
  }

  panic("the verdict is unknown")
}

fn listed_as_unmet(section: Str) -> List<Text> {
  var listed = List<Text>()
  for word in (section.strip_prefix("  Unmet:") else "").words() {
    listed.push(word.trim_suffix(","))
    if not word.ends_with(",") { break }
  }

  listed
}

type FewSketches = List<Sketch> where it.size <= 4

test "each application has one brief line of three fields, which says what the report does" (
  flaws: List<Flaw>,
  sketches: FewSketches,
) {
  evidence = evidence_with(flaws)
  applications = sketches.map(sketch => sketch.application())
  advised = render_advice(evidence, applications)
  judged = render_judgements(evidence, applications)
  expect advised
    == applications.map(one => line_copied_from(check_report.render(evidence, [one]))).join("")
  expect judged
    == applications.map(one => line_copied_from(judge_report.render(evidence, [one]))).join("")

  for text in [advised, judged] {
    expect text.chars.filter(char => char.is_unsafe_to_print())
      == applications.flat_map(_ => "\t\t\n".char_list())
  }
}

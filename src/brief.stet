// The report in brief: one line for each application, to paste into a spreadsheet.
import printf
import ./advice { has_earned_it }
import ./applications { Application }
import ./evidence { Evidence }
import ./judging
import ./methods { Method }

data Line { is_yes: Bool, detail: Text }

fn yes(take detail: Text) -> Line { Line { is_yes: true, detail } }

fn no(take detail: Text) -> Line { Line { is_yes: false, detail } }

// A line has no room for the report's warning, so a yes would pass for surviving a power cut.
const not_confirmed = "not confirmed"

fn advice_line(evidence: Evidence, application: Application) -> Line {
  claim result.is_yes
    == (not application.needs.has(:survives_power_cut)
      and any method in Method.all { has_earned_it(evidence, method.way(), application.needs) })

  claim if result.is_yes {
    any method in Method.all {
      result.detail == method.title and has_earned_it(evidence, method.way(), application.needs)
    }
  }

  match advice.advise(evidence, application.needs) {
    :recommended(method) => yes(method.title)
    :unconfirmed(_) => no(not_confirmed)
    :nothing_suits => no("-")
  }
}

fn judgement_line(evidence: Evidence, application: Application) -> Line {
  claim result.is_yes
    == (not application.needs.has(:survives_power_cut)
      and application.way is some(way)
      and has_earned_it(evidence, way, application.needs))

  match judging.judge(evidence, application) {
    :fits => yes("-")
    :unconfirmed => no(not_confirmed)
    :misfit(unmet) => no(unmet.map(need => need.name).join(","))
    :not_judged => no("not judged")
  }
}

fn Line.text(self, application: Application) -> Text {
  answer = if @is_yes { "yes" } else { "no" }
  "{printf.replace_control_chars(application.name)}\t{answer}\t{@detail}\n"
}

pub fn render_advice(evidence: Evidence, applications: [Application]) -> Text {
  applications.map(application => advice_line(evidence, application).text(application)).join("")
}

pub fn render_judgements(evidence: Evidence, applications: [Application]) -> Text {
  applications.map(application => judgement_line(evidence, application).text(application)).join("")
}

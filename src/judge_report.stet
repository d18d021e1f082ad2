// The report of `judge`: whether the way that each application saves fits, and if not, why.
import ./advice
import ./applications { Application }
import ./evidence { Evidence }
import ./judging { Judgement }
import ./needs { Need }
import ./report {
  advice_headline, conditions, heading, listing, scope_section, summary, why_rejected,
}
import ./ways { Way }

const stated_scope_line = "  The stated steps were tried, and not the applications themselves.\n"

table judgement_headline(judgement: Judgement) -> Str {
  :fits        => "fits"
  :unconfirmed => "NOT CONFIRMED: a power cut wasn't tested"
  :misfit(_)   => "DOESN'T FIT"
  :not_judged  => "NOT JUDGED: no way of saving is stated"
}

fn why_unmet(evidence: Evidence, way: Way, unmet: [Need]) -> Text {
  var reasons = List<Text>()
  for need in unmet {
    at_fault = judging.need_at_fault(evidence, way, need) else panic("the need is unmet")
    reasons.push_unique(why_rejected(evidence, way, [at_fault]))
  }

  listing("  Unmet:    ", unmet.map(need => Text(need.name))) + reasons.join("")
}

fn judgement_section(evidence: Evidence, application: Application) -> Text {
  judgement = judging.judge(evidence, application)
  text = heading(application, judgement_headline(judgement))
  way = application.way else return text
  :misfit(unmet) = judgement else return text + conditions(way)
  instead = advice_headline(advice.advise(evidence, application.needs))
  text + why_unmet(evidence, way, unmet) + listing("  Instead:  ", [instead])
}

pub fn render(evidence: Evidence, applications: [Application]) -> Text {
  var sections = applications.map(application => judgement_section(evidence, application))
  sections += summary(applications, application => {
    Text(judgement_headline(judging.judge(evidence, application)))
  })

  sections.push(scope_section + stated_scope_line)
  sections.join("\n")
}

// Matches methods to an application's needs, from the evidence alone.
import ./evidence { Evidence }
import ./methods { Method }
import ./needs { Need }

pub type Verdict =
  | recommended(Method)
  | unconfirmed(Method)  // It meets every need but a power cut's, and asks for the flushes.
  | nothing_suits

fn meets(evidence: Evidence, method: Method, need: Need) -> Bool {
  if need.feature is some(feature) and not evidence.shows(feature) { return false }
  match need.checked {
    :at_each_step | :at_the_end => evidence.passed(method, need)
    :by_probe => true
    // A power cut isn't tested, but a method that doesn't flush is ruled out without one.
    :not_at_all => method.flushes
  }
}

// Returns true if all that can be observed speaks for this method.
pub fn suits(evidence: Evidence, method: Method, needs: [Need]) -> Bool {
  method.features().all(feature => evidence.shows(feature))
    and meets(evidence, method, :saving)
    and needs.all(need => meets(evidence, method, need))
}

pub fn advise(evidence: Evidence, needs: [Need]) -> Verdict {
  best = Method.all.first_where(method => suits(evidence, method, needs)) else return :nothing_suits
  if needs.has(:survives_power_cut) { :unconfirmed(best) } else { :recommended(best) }
}

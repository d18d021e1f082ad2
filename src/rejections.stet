// Explains why a method doesn't suit an application.
import ./evidence { Evidence, Sequence }
import ./features { Feature }
import ./methods { Method }
import ./needs { Need }

pub type Cause = feature(Feature) | need(Need)

pub data Failure { cause: Cause, sequence: Sequence }

fn is_required(feature: Feature, method: Method, needs: [Need]) -> Bool {
  method.features().has(feature) or needs.any(need => need.feature == feature)
}

// Of all that was seen to go wrong and that counts against this method for these needs, returns
// the failure with the fewest events. On a tie, a probe's comes first, and then the earliest.
pub fn shortest_failure(evidence: Evidence, method: Method, needs: [Need]) -> Failure? {
  var shortest: Failure? = none
  for feature, finding in evidence.probes {
    if finding is :failed(sequence) and is_required(feature, method, needs) {
      keep_shorter(edit shortest, :feature(feature), sequence)
    }
  }

  for check in evidence.checks {
    is_needed = check.need is :saving or needs.has(check.need)
    if check.finding is :failed(sequence) and check.method == method and is_needed {
      keep_shorter(edit shortest, :need(check.need), sequence)
    }
  }

  shortest
}

fn keep_shorter(edit shortest: Failure?, cause: Cause, sequence: [Text]) {
  if shortest is some(known) and known.sequence.size <= sequence.size { return }
  shortest = Failure { cause, sequence }
}

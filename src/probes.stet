// A probe for each feature. A call that succeeds isn't enough: a probe looks for its effect too.
import ./features { Feature }
import ./names { Role }
import ./steps { Step }
import ./trial { Lab, Sequence, Trial }

fn write_new(role: Role) -> List<Step> { [:create(role), :write(:first), :write(:second), :close] }

fn probe_replacing(edit trial: Trial) {
  trial.run(:first, write_new(:draft) + [:replace(:draft, :document)])
  trial.confirm(:document, :whole(:first))
  trial.confirm(:draft, :missing)
}

pub fn probe_all(edit lab: Lab) -> List<(Feature, Sequence?)> {
  [(:replacing, lab.attempt(probe_replacing))]
}

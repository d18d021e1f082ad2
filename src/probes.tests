// Each thing that a probe looks for has a fault here which only that look would notice.
import server/scenarios
import ./faulty_folder { Fault, lacking, report_with }

// These are worked out by hand. None of the folders ignores case, so that's left out.
const broken_by: List<(Fault, List<Feature>)> = [
  (
    :loses_later_writes,
    [
      :writing,
      :rewriting,
      :replacing,
      :unseen_replacing,
      :exchanging,
      :hard_links,
      :symbolic_links,
      :distinct_case,
    ],
  ),
  (:ignores_exclusive, [:exclusive_create]),
  (:ignores_emptying, [:rewriting]),
  (:ignores_removal, [:removing]),
  (:renames_by_copying, [:renaming, :replacing]),
  (:renames_to_nowhere, [:renaming, :replacing, :unseen_replacing]),
  (:refuses_to_replace, [:replacing, :unseen_replacing]),
  (:replaces_in_place, [:unseen_replacing]),
  (:has_gap(1), [:unseen_replacing, :exchanging]),
  (:has_gap(20), [:unseen_replacing, :exchanging]),
  (:ignores_exchange, [:exchanging]),
  (:exchanges_one_way, [:exchanging]),
  (:copies_for_hard_link, [:hard_links]),
  (:copies_for_symbolic_link, [:symbolic_links]),
  (:forces_mode(0o600), [:permissions]),
  (:forces_mode(0o640), [:permissions]),
]

test "the probes find just what a folder only pretends to do" with scenarios {
  (fault, broken) = each(broken_by)
  expect lacking(report_with(fault)) == broken + [:ignored_case]
}

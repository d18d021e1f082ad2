import ./sample_steps { write_draft }

fn saving_by(steps: [Step], take recovery: List<Step> = []) -> Way {
  Way { steps: write_draft + steps, recovery }
}

test "a rename onto the document is a replacement, however it's worded" {
  way = saving_by([each(Step.rename(:draft, :document), :replace(:draft, :document))])
  expect way.features() == [:writing, :replacing] and way.replaces_document()
}

test "a rename onto a name that has just been freed isn't a replacement" {
  way = saving_by([:remove(:backup), :rename(:document, :backup), :rename(:draft, :document)])
  expect way.features() == [:writing, :removing, :renaming] and not way.replaces_document()
}

test "a rename is a replacement too if only a later save finds the name taken" {
  // If the backup is removed again, it's a kill that leaves it.
  tidy_up = each(List<Step>(), [:remove(:backup)])
  way = saving_by([:rename(:document, :backup), :rename(:draft, :document)] + tidy_up)
  expect way.features().has(:renaming) and way.features().has(:replacing)
  expect not way.replaces_document()
}

test "an undo copy's name is free only if the recovery leaves it so" {
  (tidy_up, recovery, is_free) = each(
    (Step.remove(:undo), Step.remove(:undo), true),
    (Step.remove(:undo), Step.flush_folder, false),
    (Step.flush_folder, Step.remove(:undo), true),
    (Step.flush_folder, Step.flush_folder, false),
  )

  expect saving_by([:rename(:draft, :undo), tidy_up], [recovery]).features().has(:replacing)
    == not is_free
}

test "a recovery's rename onto the document is a replacement" {
  way = saving_by([:rename(:draft, :undo), :remove(:undo)], [:rename(:undo, :document)])
  expect way.replaces_document()
}

test "a document that's renamed over its own hard link is still there to be replaced" {
  way = saving_by([
    :link(:document, :backup),
    :replace(:document, :backup),
    :rename(:draft, :document),
  ])

  expect way.replaces_document()
}

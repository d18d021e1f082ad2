import ./methods { Method }

const flushed_fill: List<Step> = [:write(:first_half), :write(:second_half), :flush, :close]

const flushed_copy: List<Step> = [
  :create(:draft),
  :write_copy(:document, :first_half),
  :write_copy(:document, :second_half),
  :flush,
  :close,
]

test "just the methods that flush are in order" {
  method = each(Method.all)
  expect is_right(method.way()) == method.flushes
}

test "a candidate can't do without any one of its flushes" {
  way = each(Method.all.filter(method => method.flushes)).way()
  for at, step in way.steps {
    if step is :flush | :flush_folder {
      expect not is_right(Way { ..way, steps: way.steps[..at] + way.steps[at + 1..] })
    }
  }

  for at, step in way.recovery {
    if step is :flush | :flush_folder {
      expect not is_right(Way { ..way, recovery: way.recovery[..at] + way.recovery[at + 1..] })
    }
  }
}

test "flushes don't make up for taking the document away" {
  away = each(Step.remove(:document), :rename(:document, :backup), :replace(:document, :backup))
  steps: List<Step> =
    [:create(:draft)] + flushed_fill + [away, :rename(:draft, :document), :flush_folder]
  expect not is_right(Way { steps })
}

test "however the document comes to be written in, an undo copy's name is flushed first" {
  flushed_undo_copy = flushed_copy + [each(Step.rename(:draft, :undo), :replace(:draft, :undo))]
  openings: List<List<Step>> = [
    [:open(:document)],
    [:link(:document, :draft), :open(:draft)],
    [:create(:draft), :replace(:draft, :document)],
  ]

  opening = each(openings)
  flushed_rewrite = [:truncate] + flushed_fill + [:remove(:undo), :flush_folder]
  expect not is_right(Way { steps: flushed_undo_copy + opening + flushed_rewrite })
  expect not is_right(Way { steps: opening + [:flush_folder] + flushed_rewrite })
  expect is_right(Way {
    steps: flushed_undo_copy + [:flush_folder] + opening + [:flush_folder] + flushed_rewrite,
  })
}

test "a draft may be opened again without an undo copy" {
  reopen: List<Step> = [:create(:draft), :close, :link(:document, :backup), :open(:draft)]
  expect is_right(Way {
    steps: reopen + flushed_fill + [:replace(:draft, :document), :flush_folder],
  })
}

test "setting permissions never changes whether flushes are in order" {
  way = each(Method.all).way()
  for left_out in 0..=way.steps.size {
    steps = way.steps[..left_out] + way.steps[min(left_out + 1, way.steps.size)..]
    expected = is_right(Way { ..way, steps })
    for at in 1..=steps.size {
      expect is_right(Way { ..way, steps: steps[..at] + [:adopt_permissions] + steps[at..] })
        == expected
    }
  }

  for at in 1..=way.recovery.size {
    recovery = way.recovery[..at] + [:adopt_permissions] + way.recovery[at..]
    expect is_right(Way { ..way, recovery }) == is_right(way)
  }
}

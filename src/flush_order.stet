// Decides whether a way's flushes are in the order that durability.stet asks of a candidate for
// surviving a power cut.
import ./durability
import ./steps { Step }
import ./tracking
import ./ways { Way }

fn changes_data(step: Step) -> Bool { step is :truncate | :write(_) | :write_copy(_, _) }

fn is_flush_next(steps: [Step], start: Size) -> Bool {
  claim result == durability.flushes_next(steps, start)

  for at in start..steps.size {
    step = steps[at]
    if not changes_data(step) and step is not :adopt_permissions { return step is :flush }
  }

  false
}

fn is_data_flushed(steps: [Step]) -> Bool {
  claim result == durability.flushes_data_first(steps)

  for at, step in steps {
    if changes_data(step) and not is_flush_next(steps, at) { return false }
  }

  true
}

fn are_names_flushed(steps: [Step], end: Size) -> Bool {
  require end <= steps.size
  claim result == durability.flushes_names_before(steps, end)

  for at in reverse 0..end {
    match steps[at] {
      :flush_folder => return true
      :create(_) | :rename(_, _) | :replace(_, _) | :exchange(_, _) | :link(_, _) | :remove(_) =>
        return false
      else => {}
    }
  }

  true
}

fn is_document_covered(steps: [Step]) -> Bool {
  claim result == durability.never_risks_only_copy(steps)

  for at, step in steps {
    if step is :remove(:document) | :rename(:document, _) | :replace(:document, _) { return false }
    if step is :open(:document) or (changes_data(step) and tracking.is_document_open(steps[..at])) {
      has_undo_copy = steps[..at].any(earlier => earlier is :rename(_, :undo) | :replace(_, :undo))
      if not has_undo_copy or not are_names_flushed(steps, at) { return false }
    }
  }

  true
}

fn flushes_everything(steps: [Step]) -> Bool {
  is_data_flushed(steps) and are_names_flushed(steps, steps.size)
}

pub fn is_right(way: Way) -> Bool {
  claim result == durability.flushes_in_time(way)

  flushes_everything(way.steps)
    and is_document_covered(way.steps)
    and way.recovery.first() is none | some(:flush_folder)
    and flushes_everything(way.recovery)
}

// What a way has to do to be a candidate for surviving a power cut, for the claims alone. It's
// about the order of its flushes. Whether a disk honors them is something that no run can show.
import ./methods { Method }
import ./steps { Step }
import ./tracking
import ./ways { Way }

spec fn changes_data(step: Step) -> Bool { step is :truncate | :write(_) | :write_copy(_, _) }

spec fn changes_names(step: Step) -> Bool {
  step is :create(_) | :rename(_, _) | :replace(_, _) | :exchange(_, _) | :link(_, _) | :remove(_)
}

pub spec fn flushes_next(steps: [Step], start: Int) -> Bool {
  any flush_at, flush in steps {
    flush is :flush and start <= flush_at and every at, step in steps {
      if start <= at < flush_at { changes_data(step) or step is :adopt_permissions }
    }
  }
}

// Once a file's data has changed, nothing else is done until that has been flushed, apart from
// setting its permissions. So a file is never closed, renamed or relied on while a power cut could
// still take its data.
pub spec fn flushes_data_first(steps: [Step]) -> Bool {
  every at, step in steps {
    if changes_data(step) { flushes_next(steps, at) }
  }
}

pub spec fn flushes_names_before(steps: [Step], end: Int) -> Bool {
  every at, step in steps {
    if at < end and changes_names(step) {
      any later, other in steps { at < later < end and other is :flush_folder }
    }
  }
}

// The document keeps its name throughout. It's only opened for writing, or written in by any name,
// once the name of an undo copy has been flushed.
pub spec fn never_risks_only_copy(steps: [Step]) -> Bool {
  every at, step in steps {
    step is not :remove(:document) | :rename(:document, _) | :replace(:document, _)
      and (if step is :open(:document)
          or (changes_data(step) and tracking.is_document_open(steps[..at])) {
            flushes_names_before(steps, at)
              and (any earlier, other in steps {
                earlier < at and other is :rename(_, :undo) | :replace(_, :undo)
              })
          })
  }
}

// A recovery can't tell which names the killed writer had flushed.
spec fn begins_by_flushing_names(recovery: [Step]) -> Bool {
  recovery.first() is none | some(:flush_folder)
}

pub spec fn flushes_in_time(way: Way) -> Bool {
  (save, recovery) = (way.steps, way.recovery)
  flushes_data_first(save)
    and flushes_names_before(save, save.size)
    and never_risks_only_copy(save)
    and begins_by_flushing_names(recovery)
    and flushes_data_first(recovery)
    and flushes_names_before(recovery, recovery.size)
}

// These methods write twice before there's an undo copy, but only in the draft that becomes it.
proof fn undo_copy_comes_first(method: Method) {
  require method.technique is :undo_copy
  claim never_risks_only_copy(method.steps())

  spec start = if method.lock is none { 0 } else { 1 }
  prove not tracking.is_document_open(method.steps()[..start + 2]) by { cases method }
  prove not tracking.is_document_open(method.steps()[..start + 3]) by { cases method }
  prove method.steps()[start + 6] == :rename(:draft, :undo) by { cases method }
  prove method.steps()[start + 7] == :flush_folder by { cases method }
}

pub proof fn flushing_methods_flush_in_time(method: Method) {
  claim method.flushes == flushes_in_time(method.way())

  if method.flushes {
    prove flushes_data_first(method.steps()) by { cases method }
    prove flushes_data_first(method.recovery()) by { cases method }
    prove flushes_names_before(method.steps(), method.steps().size) by { cases method }
    prove flushes_names_before(method.recovery(), method.recovery().size) by { cases method }
    if method.technique is :undo_copy {
      undo_copy_comes_first(method)
    } else {
      prove never_risks_only_copy(method.steps()) by { cases method }
    }
  } else {
    prove not flushes_data_first(method.steps()) by { cases method }
  }
}

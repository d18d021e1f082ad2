// What a way has to do to be a candidate for surviving a power cut, for the claims alone. It's
// about the order of its flushes. Whether a disk honors them is something that no run can show.
import ./flush_order
import ./methods { Method }
import ./steps { Step }
import ./tracking
import ./ways { Way }

spec fn changes_data(step: Step) -> Bool { step is :truncate | :write(_) | :write_copy(_, _) }

spec fn changes_names(step: Step) -> Bool {
  step is :create(_) | :rename(_, _) | :replace(_, _) | :exchange(_, _) | :link(_, _) | :remove(_)
}

// Once a file's data has changed, nothing else is done until that has been flushed. So a file is
// never closed, renamed or relied on while a power cut could still take its data.
pub spec fn flushes_data_first(steps: [Step]) -> Bool {
  every at, step in steps {
    if changes_data(step) {
      at + 1 < steps.size and (changes_data(steps[at + 1]) or steps[at + 1] is :flush)
    }
  }
}

pub spec fn flushes_names_before(steps: [Step], end: Int) -> Bool {
  every at, step in steps {
    if at < end and changes_names(step) {
      any later, other in steps { at < later < end and other is :flush_folder }
    }
  }
}

// The document keeps its name throughout. It's only opened for writing, or written in by any name,
// once the name of an undo copy has been flushed.
pub spec fn never_risks_only_copy(steps: [Step]) -> Bool {
  every at, step in steps {
    step is not :remove(:document) | :rename(:document, _) | :replace(:document, _)
      and (if step is :open(:document)
          or (changes_data(step) and tracking.is_document_open(steps[..at])) {
            flushes_names_before(steps, at)
              and (any earlier, other in steps {
                earlier < at and other is :rename(_, :undo) | :replace(_, :undo)
              })
          })
  }
}

// A recovery can't tell which names the killed writer had flushed.
spec fn begins_by_flushing_names(recovery: [Step]) -> Bool {
  recovery.first() is none | some(:flush_folder)
}

pub spec fn flushes_in_time(way: Way) -> Bool {
  (save, recovery) = (way.steps, way.recovery)
  flushes_data_first(save)
    and flushes_names_before(save, save.size)
    and never_risks_only_copy(save)
    and begins_by_flushing_names(recovery)
    and flushes_data_first(recovery)
    and flushes_names_before(recovery, recovery.size)
}

// The build works this out, since a proof can't follow a file through a long list of steps.
const methods_in_order = Method.all.filter(method => flush_order.is_right(method.way()))

pub proof fn flushing_methods_flush_in_time(method: Method) {
  claim method.flushes == flushes_in_time(method.way())

  prove methods_in_order.has(method) == method.flushes
  prove methods_in_order.has(method) == flush_order.is_right(method.way())
}

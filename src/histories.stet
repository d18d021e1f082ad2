// The saves in which writers are killed. A recovery can get by in one and not in another, as when
// it leaves a longer version's tail behind, or trips over the last save's backup.
import ./samples { Version }

// The document starts as the original. It gets any `earlier` version in a save that finishes, and
// the save of `killed` is cut short. After the restart, `next` is saved. If it `is_announced`, a
// sequence says which version the killed save writes.
pub table History | earlier: Version? | killed: Version | next: Version | is_announced: Bool {
  first_longer    | none              | :long           | :short        | false
  first_shorter   | none              | :short          | :long         | true
  later_shorter   | :long             | :short          | :original     | true
  later_longer    | :short            | :long           | :original     | true
}

// Every trial's writers save this one's versions, unless the trial plays another.
pub const usual_history = History.first_longer

// Returns the version that the document has when the killed save begins.
pub fn History.previous(self) -> Version { @earlier else :original }

pub fn History.lengthens(self) -> Bool { @killed.is_longer_than(@previous()) }

// One point at which a writer is killed.
pub data Kill { history: History, steps_done: Size }

test "a first save and a later one are each killed while lengthening and while shortening" {
  (is_first, change) = (each(true, false), each(1, -1))
  expect History.all.any(history => {
    growth = history.killed.bytes().size - history.previous().bytes().size
    (history.earlier is none) == is_first and growth.sign() == change
  })
}

test "the save after a kill can't pass by leaving the document as it was" {
  history = each(History.all)
  expect history.next != history.killed and history.next != history.previous()
}

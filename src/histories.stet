// The saves in which writers are killed. A recovery can get by in one and not in another, as when
// it leaves a longer version's tail behind, or trips over the last save's backup.
import ./samples { Version }

// The document starts as the original. It gets any `earlier` version in a save that finishes, and
// the save of `killed` is cut short. After the restart, `next` is saved.
pub table History | earlier: Version? | killed: Version | next: Version {
  first_longer    | none              | :long           | :short
  first_shorter   | none              | :short          | :long
  later_shorter   | :long             | :short          | :original
  later_longer    | :short            | :long           | :original
}

// Every trial's writers save this one's versions, unless the trial plays another.
pub const usual_history = History.first_longer

// Returns the version that the document has when the killed save begins.
pub fn History.previous(self) -> Version { @earlier else :original }

test "a first save and a later one are each killed while lengthening and while shortening" {
  (is_first, change) = (each(true, false), each(1, -1))
  expect History.all.any(history => {
    growth = history.killed.bytes().size - history.previous().bytes().size
    (history.earlier is none) == is_first and growth.sign() == change
  })
}

test "the save after a kill can't pass by leaving the document as it was" {
  history = each(History.all)
  expect history.next != history.killed and history.next != history.previous()
}

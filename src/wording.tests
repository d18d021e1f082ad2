// Returns what's wrong with some steps that have commas between them.
fn mistake_in(part: Part, steps: Str) -> Text? {
  wordings = steps.split_text(", ").map(words => Text(words))
  _ = read_steps(part, wordings) catch mistake { return mistake.text() }
  none
}

const mistakes: List<(Text, Int, Problem)> = [
  ("remove ../budget", 1, :unknown),
  ("flush the folder, Flush the folder", 2, :unknown),
  ("flush the folder ", 1, :unknown),
  ("create the draft", 1, :unknown),
  ("remove the witness", 1, :unknown),
  ("remove the lock file", 1, :unknown),
  ("rename the document to the other name", 1, :unknown),
  ("rename the draft to the draft", 1, :same_file),
  ("rename the backup over the backup", 1, :same_file),
  ("exchange the document with the document", 1, :same_file),
  ("hard-link the undo copy as the undo copy", 1, :same_file),
  ("empty it", 1, :nothing_open),
  ("write the second half", 1, :nothing_open),
  ("copy in the first half of the backup", 1, :nothing_open),
  ("try to give it the document's permissions", 1, :nothing_open),
  ("create a draft, close it, flush it", 3, :nothing_open),
  ("create a draft, close it, close it", 3, :nothing_open),
  ("create a draft, open the document", 2, :already_open),
  ("open the document, create the backup", 2, :already_open),
  ("give up the lock", 1, :no_lock),
  ("create a draft, close it, open the draft, flush it", 3, :left_open),
]

test "a mistake is reported with its step, in a save or a recovery" {
  (steps, number, problem) = each(mistakes)
  expect mistake_in(:save, steps) == "step {number} {problem.message}"
  expect mistake_in(:recovery, steps) == "recovery step {number} {problem.message}"
}

test "a save takes one lock and gives it up" {
  (steps, number, problem) = each(
    ("take a lock file, take a byte-range lock", 2, Problem.second_lock),
    ("take a lock file, give up the lock, take a lock file", 3, Problem.second_lock),
    ("take a lock file, give up the lock, give up the lock", 3, Problem.no_lock),
    ("flush the folder, take a whole-file lock", 2, Problem.left_locked),
  )

  expect mistake_in(:save, steps) == "step {number} {problem.message}"
}

test "a recovery takes no lock" {
  expect mistake_in(:recovery, "take {each(Lock.all).title}, give up the lock")
    == "recovery step 1 {Problem.lock_in_recovery.message}"
}

test "a save has 1 to 40 steps, and a recovery up to 40" {
  (part, count) = (each(Part.all), each(0, 1, 40, 41))
  wordings = List.filled(count, Text("flush the folder"))
  if count == 41 or (count == 0 and part is :save) {
    expect read_steps(part, wordings) fails Mistake.wrong_length(_)
  } else {
    expect read_steps(part, wordings).size == count
  }
}

test "each step is read back from its wording" {
  step = each(list_statable())
  if step is :rename(a, b) | :replace(a, b) | :exchange(a, b) | :link(a, b) and a == b { return }
  steps: List<Step> = match step {
    :create(_) | :open(_) => [step, :close]
    :lock(lock) | :unlock(lock) => [:lock(lock), :unlock(lock)]
    :close => [:create(:draft), :close]
    else => [:create(:draft), step, :close]
  }

  expect read_steps(:save, steps.map(each_one => each_one.title())) == steps
}

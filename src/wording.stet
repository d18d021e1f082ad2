// Reads an application's own steps, which are worded as reports print them.
import ./names { Role }
import ./steps { Lock, Step }

pub const max_steps = 40

pub table Part | title: Str      | field: Str | min_steps: Int {
  save         | "step"          | "steps"    | 1
  recovery     | "recovery step" | "recovery" | 0
}

pub table Problem  | message: Str {
  unknown          | "isn't a known step (README.md lists the wordings)"
  same_file        | "names one file twice"
  nothing_open     | "uses the open file, but none is open"
  already_open     | "opens a file while another is open"
  second_lock      | "takes a second lock"
  lock_in_recovery | "takes a lock, but a recovery runs holding the save's"
  no_lock          | "gives up a lock that it hasn't taken"
  left_open        | "opens a file that's still open at the end"
  left_locked      | "takes a lock that's still held at the end"
}

// `at` counts from 0.
pub type Mistake = wrong_length(Part) | in_step(Part, at: Size, Problem)

pub fn Mistake.text(self) -> Text {
  match self {
    :wrong_length(part) => "\"{part.field}\" has to list {part.min_steps} to {max_steps} steps"
    :in_step(part, at, problem) => "{part.title} {at + 1} {problem.message}"
  }
}

const named_files: List<Role> = [:document, :draft, :backup, :undo]

pub fn list_statable() -> List<Step> {
  var steps: List<Step> = [
    :truncate,
    :write(:first_half),
    :write(:second_half),
    :adopt_permissions,
    :flush,
    :close,
    :flush_folder,
  ]
  for lock in Lock.all { steps += [:lock(lock), :unlock(lock)] }
  for file in named_files {
    steps += [:create(file), :open(file), :remove(file)]
    steps += [:write_copy(file, :first_half), :write_copy(file, :second_half)]
    for to in named_files {
      steps += [:rename(file, to), :replace(file, to), :exchange(file, to), :link(file, to)]
    }
  }

  steps
}

const by_wording: Map<Text, Step> = Map.of(list_statable(), step => (step.title(), step))

// A list that's being read. `opened_at` and `locked_at` are the steps that are yet to be undone.
type Reading { part: Part, lock: Lock? = none, opened_at: Size? = none, locked_at: Size? = none }

fn Reading.step_for(edit self, at: Size, words: Str) -> Step {
  step = by_wording.get(words) else fail Problem.unknown
  match step {
    :create(_) | :open(_) => {
      if @opened_at is not none { fail Problem.already_open }
      @opened_at = at
    }
    :truncate | :write(_) | :write_copy(_, _) | :adopt_permissions | :flush | :close => {
      if @opened_at is none { fail Problem.nothing_open }
      if step is :close { @opened_at = none }
    }
    :rename(one, other) | :replace(one, other) | :exchange(one, other) | :link(one, other) => {
      if one == other { fail Problem.same_file }
    }
    :lock(lock) => {
      if @part is :recovery { fail Problem.lock_in_recovery }
      if @lock is not none { fail Problem.second_lock }
      @lock = lock
      @locked_at = at
    }
    // The wording doesn't say which kind of lock, so it's the one that was taken.
    :unlock(_) => {
      if @locked_at.take() is none { fail Problem.no_lock }
      return :unlock(@lock else panic("it was taken"))
    }
    :flush_folder | :remove(_) => {}
  }

  step
}

// Fails with the first Mistake.
pub fn read_steps(part: Part, wordings: [Text]) -> List<Step> {
  claim if succeeds {
    result.size == wordings.size and part.min_steps <= result.size <= 40
  }

  if not part.min_steps <= wordings.size <= max_steps { fail Mistake.wrong_length(part) }
  var reading = Reading { part }, steps = List<Step>()
  for at, words in wordings {
    step = reading.step_for(at, words) catch problem { fail Mistake.in_step(part, at, problem) }
    steps.push(step)
  }

  if reading.opened_at is some(at) { fail Mistake.in_step(part, at, :left_open) }
  if reading.locked_at is some(at) { fail Mistake.in_step(part, at, :left_locked) }
  steps
}

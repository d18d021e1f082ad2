// Follows files and names through a list of steps, for what a step's wording doesn't tell.
import ./names { Role }
import ./steps { Step }

// Tells files apart, by the name that one had before any steps or by the step that created it.
type Origin = named(Role) | created(at: Int)

// Returns which file has this name after these steps.
fn origin(steps: [Step], name: Role) -> Origin {
  var role = name
  for at, step in reverse steps {
    match step {
      :create(made) if made == role => return :created(at)
      :rename(from, to) | :replace(from, to) | :link(from, to) if to == role => role = from
      :exchange(one, other) if one == role => role = other
      :exchange(one, other) if other == role => role = one
      else => {}
    }
  }

  :named(role)
}

// Returns true if the file that these steps opened last is the document after them. It may have
// been opened by another name, or have got the document's name since.
pub fn is_document_open(steps: [Step]) -> Bool {
  for at, step in reverse steps {
    if step is :create(role) | :open(role) {
      return origin(steps[..at + 1], role) == origin(steps, :document)
    }
  }

  false
}

// The names that may be taken at some point. With `has_links`, two may be names of one file.
pub data TakenNames { taken: Set<Role>, has_links: Bool }

// Returns what a step does from here: a rename onto a name that may be taken is a replacement.
fn TakenNames.carry_out(edit self, step: Step) -> Step {
  claim result
    == if step is :rename(from, to) and (old @taken).has(to) {
      Step.replace(from, to)
    } else {
      step
    }

  var action = step
  if step is :rename(from, to) and @taken.has(to) { action = :replace(from, to) }
  match action {
    :remove(role) | :rename(role, _) => @taken.swap_remove(role)
    // Renaming a file over another of its own names leaves both.
    :replace(from, to) => if not (@has_links and @taken.has(to)) { @taken.swap_remove(from) }
    else => {}
  }

  if step.new_name() is some(role) { @taken.add(role) }
  action
}

// An action may differ from its step only by being the same rename as a replacement.
pub spec fn is_action_of(action: Step, step: Step) -> Bool {
  action == step or (step is :rename(from, to) and action == :replace(from, to))
}

pub spec fn keeps_document(steps: [Step], end: Int) -> Bool {
  every at, step in steps {
    if at < end {
      step is not :remove(:document) | :rename(:document, _) | :replace(:document, _)
    }
  }
}

pub fn TakenNames.follow(edit self, steps: [Step]) -> List<Step> {
  claim result.size == steps.size and every at, step in steps { is_action_of(result[at], step) }
  claim every at, step in steps {
    if step is :rename(from, :document)
        and (old @taken).has(:document)
        and keeps_document(steps, at) {
      result[at] == :replace(from, :document)
    }
  }

  var actions = List<Step>()
  for at, step in steps {
    invariant if (old @taken).has(:document) and keeps_document(steps, at) { @taken.has(:document) }

    actions.push(@carry_out(step))
  }

  actions
}

expect is_document_open([:open(:document), :truncate])
expect is_document_open([:create(:draft), :replace(:draft, :document)])
expect is_document_open([:create(:draft), :exchange(:document, :draft)])
expect is_document_open([:link(:document, :backup), :rename(:backup, :draft), :open(:draft)])
expect not is_document_open([:create(:draft), :close, :link(:document, :backup), :open(:draft)])
expect not is_document_open([:open(:document), :exchange(:document, :backup)])

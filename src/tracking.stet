// Follows files and names through a list of steps, for what a step's wording doesn't tell.
import ./names { Role }
import ./steps { Step }

// Tells files apart, by the name that one had before any steps or by the step that created it.
type Origin = named(Role) | created(at: Int)

// Returns which file has this name after these steps.
fn origin(steps: [Step], name: Role) -> Origin {
  var role = name
  for at, step in reverse steps {
    match step {
      :create(made) if made == role => return :created(at)
      :rename(from, to) | :replace(from, to) | :link(from, to) if to == role => role = from
      :exchange(one, other) if one == role => role = other
      :exchange(one, other) if other == role => role = one
      else => {}
    }
  }

  :named(role)
}

// Returns true if the file that these steps opened last is the document after them. It may have
// been opened by another name, or have got the document's name since.
pub fn is_document_open(steps: [Step]) -> Bool {
  for at, step in reverse steps {
    if step is :create(role) | :open(role) {
      return origin(steps[..at + 1], role) == origin(steps, :document)
    }
  }

  false
}

expect is_document_open([:open(:document), :truncate])
expect is_document_open([:create(:draft), :replace(:draft, :document)])
expect is_document_open([:create(:draft), :exchange(:document, :draft)])
expect is_document_open([:link(:document, :backup), :rename(:backup, :draft), :open(:draft)])
expect not is_document_open([:create(:draft), :close, :link(:document, :backup), :open(:draft)])
expect not is_document_open([:open(:document), :exchange(:document, :backup)])

// The reader, which looks at a file as another application would: it opens it and reads it once.
import system { FsError, OpenFile }
import tasks
import ./samples { Version }

pub type Sighting = whole(Version) | missing | damaged(size: Size) | unreadable(FsError)

pub fn Sighting.title(self) -> Text {
  match self {
    :whole(version) => "finds {version.title}"
    :missing => "finds it missing"
    :damaged(0) => "finds it empty"
    :damaged(size) => "finds {size.with_noun("byte", "bytes")}, not a whole version"
    :unreadable(reason) => "can't read it: {reason}"
  }
}

fn classify(bytes: [u8]) -> Sighting {
  version =
    Version.all.first_where(each_one => each_one.bytes() == bytes) else return :damaged(bytes.size)

  :whole(version)
}

// The library's reads try again if the file changes, which would hide a torn one.
pub fn look_into(file: OpenFile) -> Sighting {
  var buffer = List.filled(samples.max_bytes + 1, u8(0))
  match Disk.read_at(file, 0, edit buffer) {
    :ok(size) => classify(buffer[..size])
    :failed(reason) => :unreadable(reason)
  }
}

pub fn look(at: system.At) -> Sighting {
  match Disk.open(at, :read, :private) {
    :ok(file) => look_into(file)
    :failed(:missing) => :missing
    :failed(reason) => :unreadable(reason)
  }
}

// A step is often over sooner than the shortest sleep, so the reader only rests after this many
// looks. That lets the writer run on a machine with one processor.
const looks_between_rests = 32

// Keeps looking until it's canceled, and returns the first thing it saw that isn't allowed.
pub fn watch(at: system.At, allowed: [Sighting]) -> Sighting? {
  var worst: Sighting? = none
  loop {
    for _ in 0..looks_between_rests {
      if tasks.sleep(0s) is not :woke { return worst }
      sighting = look(at)
      if worst is none and not allowed.has(sighting) { worst = sighting }
    }

    _ = tasks.sleep(10us)
  }
}

expect classify(Version.long.bytes()) == :whole(:long)
expect classify(Version.long.bytes()[..100]) == :damaged(100)
expect classify(concat([Version.original.bytes(), "x"])) is :damaged(_)

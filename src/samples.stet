// The only bytes that the tester ever writes: three versions of a sample document.
import json { Json }

// Each version spans several disk blocks, and they differ in length, so that a stale size shows.
// `label` is in a version's bytes, by which cleanup knows what any earlier release has left.
pub table Version | title: Str               | label: Str | line_count: Int {
  original        | "the old version"        | "original" | 240
  long            | "the new version"        | "first"    | 320
  short           | "the second new version" | "second"   | 160
}

pub Version is Json {
  long as "first"
  short as "second"
}

fn make_sample(version: Version) -> Text {
  var text = ""
  for line in 0..version.line_count {
    text.add("{version.label} version of will-saves-work's test data, line {line}\n")
  }

  text
}

const samples: List<Text> = Version.all.map(version => make_sample(version))

// No file of the tester's is larger than this.
pub const max_bytes = samples.map(sample => sample.size).max() else 0

pub fn Version.bytes(self) -> [u8] { samples[Int(self)].bytes }

pub fn Version.is_longer_than(self, other: Version) -> Bool { @bytes().size > other.bytes().size }

// Returns true if the tester could have written every one of these bytes. That includes a part of
// a version, and the zeros or the mixture of versions that a power cut may leave.
pub fn is_test_data(bytes: [u8]) -> Bool {
  claim result
    == (bytes.size <= max_bytes and every at, byte in bytes {
      byte == 0 or any sample in samples { at < sample.size and sample.bytes[at] == byte }
    })

  if bytes.size > max_bytes { return false }
  for at, byte in bytes {
    if byte != 0 and not samples.any(sample => sample.get(at) == byte) { return false }
  }

  true
}

test "whatever a crash leaves of a version is test data" (version: Version, cut: u16, hole: u16) {
  var bytes = copy version.bytes().first_items(cut)
  if hole < bytes.size { bytes[hole] = 0 }
  expect is_test_data(bytes)
}

test "a version that someone has edited isn't test data" (version: Version, at: u16) {
  var bytes = copy version.bytes()
  bytes[Int(at) % bytes.size] = '!'
  expect not is_test_data(bytes)
  expect not is_test_data(concat([version.bytes(), "My own notes"]))
}

test "what an earlier release left behind is still test data" {
  label = each("original", "first", "second")
  expect is_test_data("{label} version of will-saves-work's test data, line 0\n")
}

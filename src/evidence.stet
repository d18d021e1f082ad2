// What was observed in a folder. Anything that isn't recorded here wasn't observed.
import ./features { Feature }

// What happened, in order. The last event is the one that went wrong.
pub type Sequence = List<Text>

pub type Finding = worked | failed(Sequence)

// The steps in which disks keep a file's time, finest first.
pub table Precision | nanos: Int    | title: Str {
  nanosecond        | 1             | "1 ns"
  ntfs_tick         | 100           | "100 ns"
  microsecond       | 1_000         | "1 microsecond"
  millisecond       | 1_000_000     | "1 ms"
  exfat_tick        | 10_000_000    | "10 ms"
  second            | 1_000_000_000 | "1 s"
  fat_tick          | 2_000_000_000 | "2 s"
}

pub data Evidence { probes: Map<Feature, Finding> = Map(), precision: Precision? = none }

pub fn Evidence.shows(self, feature: Feature) -> Bool { @probes.get(feature) is some(:worked) }

// What a folder may or may not do. Each has a probe, and saving steps and needs rely on them.

pub table Feature  | title: Str {
  writing          | "creating and writing files"
  exclusive_create | "creating only if the name is free"
  rewriting        | "emptying and rewriting a file"
  removing         | "removing a file"
  renaming         | "renaming to a free name"
  replacing        | "replacing a file by renaming"
  unseen_replacing | "replacing without disturbing readers"
  exchanging       | "exchanging two names"
  hard_links       | "hard links"
  symbolic_links   | "symbolic links"
  permissions      | "setting permissions"
  whole_file_locks | "whole-file locks (flock)"
  range_locks      | "byte-range locks (fcntl)"
  file_flush       | "accepting a file's flush"
  folder_flush     | "accepting the folder's flush"
  fine_times       | "keeping times to the millisecond"
  write_times      | "a new time for writes 20 ms apart"
  distinct_case    | "telling names apart by case"
  ignored_case     | "finding a name in any case"
}

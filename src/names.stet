// The names of a run's subfolder and files. Each has a seal, which is a checksum of the run's
// identity, so the name alone shows that the tester made it. A marker file or a list of files
// couldn't do that, since a crash may come between making a file and recording it.
import codec
import sha256

const prefix = "will-saves-work-"

// The process that made a subfolder. With `start_time`, a reused pid isn't taken for it.
pub data Owner { machine: Text, pid: Pid, start_time: Int }
pub type Pid = Int where it > 0

// One run of the tester.
pub type Run { pub readonly owner: Owner, pub readonly folder_name: Text, seal: Text }

// What a file is for, in one trial. The witness's name sorts first, so a cleanup removes it first.
pub table Role | suffix: Str    | title: Str {
  witness      | "0-witness"    | "the witness"
  document     | "document"     | "the document"
  draft        | "draft"        | "the draft"
  second_draft | "second-draft" | "the draft"
  backup       | "backup"       | "the backup"
  undo         | "undo"         | "the undo copy"
  lock         | "lock"         | "the lock file"
  other_name   | "other-name"   | "the other name"
  lower_case   | "case"         | "\"case\""
  upper_case   | "CASE"         | "\"CASE\""
}

fn checksum(text: Str) -> Text { codec.hex(sha256.sha256(text)[..8]) }

// Stands for a host name, which may be too long for a file's name or have odd characters.
pub fn machine_tag(host_name: Str) -> Text { checksum(host_name) }

pub fn Run.new(owner: Owner, nonce: u32) -> Run {
  identity = "{owner.machine}-{owner.pid}-{owner.start_time}-{nonce}"
  seal = checksum(identity)
  Run { owner, folder_name: "{prefix}{identity}-{seal}", seal }
}

// Returns the run that made the folder of this name, or none if no run did.
pub fn Run.of_folder(name: Str) -> Run? {
  claim if result is some(found) { found.folder_name == name }

  parts = (try name.strip_prefix(prefix)).split('-').list()
  [machine, pid, start_time, nonce, _] = parts else return none
  owner = Owner { machine, pid: try Pid.of(try pid.to_int()), start_time: try start_time.to_int() }
  run = Run(owner, try u32.of(try nonce.to_int()))
  if run.folder_name == name { run } else { none }
}

// Each trial has names of its own, so nothing that's cached about one can reach the next.
pub fn Run.file_name(self, trial: Int, role: Role) -> Text { "{@seal}-{trial}-{role.suffix}" }

// Returns true if this run could have given a file this name.
pub fn Run.has_file_name(self, name: Str) -> Bool {
  claim if result { name.starts_with(@seal) }
  claim if result {
    any trial: Int, role: Role { name == @file_name(trial, role) }
  }

  trial = name.split('-').get(1)?.to_int() else return false
  Role.all.any(role => @file_name(trial, role) == name)
}

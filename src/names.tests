const owner = Owner { machine: machine_tag("desk"), pid: 12, start_time: 3400 }

test "a run is known by its folder's name" (host: Text, pid: Pid, start_time: Size, nonce: u32) {
  run = Run(Owner { machine: machine_tag(host), pid, start_time }, nonce)
  expect Run.of_folder(run.folder_name) == run
}

test "a name that only looks like a run's is nobody's" (at: u8, letter: Char) {
  name = Run(owner, 7).folder_name
  cut = Int(at) % name.size
  changed = "{name[..cut]}{letter}{name[cut + 1..]}"
  expect changed == name or Run.of_folder(changed) is none
  expect Run.of_folder("{name} (copy)") is none
  expect Run.of_folder(name[..cut]) is none
}

test "a run knows its own files' names, and no others" (trial: Size, role: Role) {
  run = Run(owner, 7)
  name = run.file_name(trial, role)
  expect run.has_file_name(name)
  expect not Run(owner, 8).has_file_name(name)
  expect not run.has_file_name("{name}.bak")
  expect not run.has_file_name(role.suffix)
}

// The simulated machine on which tests run the real main. Its folder "share" has one file of a
// user's.
import io
import server/scenarios { main_host, read_file, write_file }
import ./main
import ./names { Owner, Run }

// Runs a test's commands. Each is a call of `tester`, and any other program, such as a child
// writer, is a call of `other` with its name.
pub fn with_programs(tester: concurrent fn() -> u8, other: concurrent fn(Str) -> u8, scene: fn()) {
  scenarios.run(
    tester,
    autostart: false,
    files: [("share/budget", "figures")],
    other_programs: other,
    scene,
  )
}

// A container has its host's name, but can't see the host's processes.
data Container {}

Container is Machine {
  fn process(self, _pid: Int) -> Machine.process { :failed(:missing) }

  forward memory, system, stay_awake
}

// Runs a test's commands with an ordinary folder. The program "container" is main in a container.
pub fn with_share(scene: fn()) {
  with_programs(
    main.main,
    name => match name {
      "container" => with Machine = Container {} { main.main() }
      else => main.main()
    },
    scene,
  )
}

pub fn names_in(folder: Path) -> List<Text> {
  main_host()
    .run_function(() => io.list_names(folder) catch _ { panic("the test made this folder") })
}

pub fn expect_share_as_it_began() {
  expect names_in("share") == ["budget"] and read_file("share/budget") == "figures"
}

// A run whose process is gone. This machine's host name is "server".
pub fn crashed_run(host: Str) -> Run {
  Run(Owner { machine: names.machine_tag(host), pid: 99_999, start_time: 1 }, 7)
}

// Puts a file in a run's subfolder, and returns its path.
pub fn leave_file(run: Run, name: Str, contents: [u8]) -> Text {
  path = "share/{run.folder_name}/{name}"
  write_file(path, contents)
  path
}

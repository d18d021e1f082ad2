// The command line, and the exit codes.
import cli
import io
import printf
import sockets
import system
import ./advice
import ./applications { Application }
import ./brief
import ./check_report
import ./evidence { Evidence }
import ./judge_report
import ./judging
import ./method_trials
import ./methods { Method }
import ./names { Run }
import ./probes
import ./scratch { Leftover, Scratch }
import ./trial { Lab }
import ./writer

// Tests how a folder treats saved files.
type Command =
  | check(folder: cli.File, CheckOptions)  // test a folder, and recommend ways to save there
  | judge(folder: cli.File, JudgeOptions)  // test a folder with the ways that applications save
  | clean(folder: cli.File, CleanOptions)  // remove what crashed runs have left in a folder
  | writer(folder: cli.File, run: Text)    // (internal) be one of a run's child writers

data CheckOptions {
  needs: cli.File?,  // a JSON file of applications and their needs
  brief: Bool,       // print just one line for each application
} where not brief or needs is not none, "--brief has to be given with --needs"

data JudgeOptions {
  needs: cli.File,  // a JSON file of applications, their needs and their ways of saving
  brief: Bool,      // print just one line for each application
}

data CleanOptions {
  other_machines: Bool,  // also clean up after other machines, whose runs must have ended
}

Command is cli.Cli
CheckOptions is cli.Cli
JudgeOptions is cli.Cli
CleanOptions is cli.Cli

// Cleanup is the only way to remove anything, apart from a writer's steps on the run's own names.
claim never uses Fs.remove except [Scratch.sweep, scratch.remove, writer.serve]

const exit_ok: u8 = 0
const exit_unmet: u8 = 1
const exit_usage: u8 = 2
const exit_unfinished: u8 = 3

fn complain(exit_code: u8, message: Str) -> u8 {
  io.report(exit_code, "will-saves-work: {system.unquoted_line(message)}")
}

fn warn(leftover: Leftover) { _ = complain(exit_ok, leftover.text()) }

fn exit_code_for_advice(evidence: Evidence, applications: [Application]) -> u8 {
  // A script that only reads the exit code is never told that a power cut is safe, either.
  claim (result == 0) == every application in applications {
    not application.needs.has(:survives_power_cut)
      and any method in Method.all { advice.suits(evidence, method.way(), application.needs) }
  }

  all_served =
    applications.all(application => advice.advise(evidence, application.needs) is :recommended(_))
  if all_served { exit_ok } else { exit_unmet }
}

fn exit_code_for_judgements(evidence: Evidence, applications: [Application]) -> u8 {
  claim result <= 1
  claim (result == 0) == every application in applications {
    not application.needs.has(:survives_power_cut)
      and application.way is some(way)
      and advice.has_earned_it(evidence, way, application.needs)
  }

  all_fit = applications.all(application => judging.judge(evidence, application) is :fits)
  if all_fit { exit_ok } else { exit_unmet }
}

// All that differs between the two commands that test a folder.
data Purpose {
  tries_stated_ways: Bool,
  full_report: fn(Evidence, [Application]) -> Text,
  brief_report: fn(Evidence, [Application]) -> Text,
  exit_code: fn(Evidence, [Application]) -> u8,
}

const to_check = Purpose {
  tries_stated_ways: false,
  full_report: check_report.render,
  brief_report: brief.render_advice,
  exit_code: exit_code_for_advice,
}

const to_judge = Purpose {
  tries_stated_ways: true,
  full_report: judge_report.render,
  brief_report: brief.render_judgements,
  exit_code: exit_code_for_judgements,
}

fn test_and_report(
  take lab: Lab,
  purpose: Purpose,
  applications: [Application],
  is_brief: Bool,
) -> u8 {
  // `judge` tries the methods too, so that it can say what to use instead.
  var ways = Method.all.map(method => method.way())
  if purpose.tries_stated_ways {
    ways += applications.filter_map(application => application.way)
  }

  var evidence = Evidence {}
  probes.probe_all(edit lab, edit evidence)
  method_trials.try_all(edit lab, edit evidence, ways)

  render = if is_brief { purpose.brief_report } else { purpose.full_report }
  io.write_stdout(render(evidence, applications))
  purpose.exit_code(evidence, applications)
}

fn test_folder(folder: Path, purpose: Purpose, needs: Path?, is_brief: Bool) -> u8 {
  // It removes the subfolder that it made, and those of this machine's runs that have ended.
  claim before scratch.remove_leftovers(_, other_machines) { not other_machines }
  claim before scratch.remove(_, removed) {
    (any scratch.create(_) returned made { made == removed })
      or last scratch.may_be_running(removed.owner) returned false
  }

  var stated = List<Application>()
  if needs is some(file) {
    stated = applications.load(file) catch e { return complain(exit_usage, "--needs: {e}") }
  }

  parent = io.Folder.open_to_edit(folder)
  for leftover in scratch.remove_leftovers(parent, other_machines: false) { warn(leftover) }
  run = scratch.create(parent)
  exit_code = test_and_report(
    Lab(folder, Scratch.occupy(parent, run)),
    purpose,
    stated,
    is_brief,
  ) catch e {
    complain(exit_unfinished, "{e}")
  }

  outcome = as_cleanup(() => scratch.remove(parent, run))
  if outcome is :removed { return exit_code }
  warn(Leftover { name: run.folder_name, outcome })
  exit_unfinished
}

fn clean(folder: Path, options: CleanOptions) -> u8 {
  claim before scratch.remove_leftovers(_, others) { others == options.other_machines }
  claim never uses files except [files.read, io.Folder.open_to_edit, scratch.remove_leftovers]

  leftovers = scratch.remove_leftovers(io.Folder.open_to_edit(folder), options.other_machines)
  for leftover in leftovers { Console.print(printf.replace_control_chars(leftover.text())) }
  if leftovers.all(leftover => leftover.outcome is :removed) { exit_ok } else { exit_unmet }
}

fn be_writer(folder: Path, subfolder: Str) -> u8 {
  run = Run.of_folder(subfolder) else return complain(exit_usage, "that isn't a test subfolder")
  writer.serve(Scratch.open(io.Folder.open_to_edit(folder), run))
  exit_ok
}

fn dispatch(command: Command) -> u8 {
  match command {
    :check(folder, options) =>
      test_folder(folder.path(), to_check, options.needs?.path(), options.brief)
    :judge(folder, options) =>
      test_folder(folder.path(), to_judge, options.needs.path(), options.brief)
    :clean(folder, options) => clean(folder.path(), options)
    :writer(folder, run) => be_writer(folder.path(), run)
  } catch e {
    complain(exit_unfinished, "{e}")
  }
}

fn main() -> u8 {
  command = cli.read<Command>("will-saves-work", reject_repeats: true) catch e {
    return cli.report(e)
  }

  // A signal cancels the work, which then cleans up. Shells expect to see that signal end it.
  (exit_code, received) = sockets.until_signal([:int, :term, :hup], 10s, () => dispatch(command))
  if received is some(signal) { Signals.exit_with_signal(signal) }
  exit_code
}

// Starts, instructs and kills a child writer, which is another copy of this program.
import exec { any_argument }
import json
import net
import streams
import system
import tasks
import ./names { Run }
import ./writer { Answer, Order }

// A step that takes longer than this has failed, as when a share's lock server is down.
pub const patience = 60s

pub type Child {
  process: exec.Child,
  input: net.ConnId,
  output: net.ConnId,
  lines: streams.LineReader,
}

// These say nothing about the folder, so they end the run and don't become evidence.
pub table ChildError | message: LogLine {
  not_started        | "couldn't start a child writer"
  lost               | "a child writer ended unexpectedly"
  not_killed         | "a child writer didn't end when it was killed"
  interrupted        | "interrupted"
}

ChildError is Shown {
  fn text(self) -> LogLine { @message }
}

pub fn Child.start(folder: Path, run: Run) -> Child {
  options = exec.Start {
    input: :pipe,
    output: :pipe,
    group: :new_group,  // Ctrl-C mustn't kill it at some step that wasn't planned.
    input_permit: exec.any_input(),
  }

  command: Command =
    "/proc/self/exe writer -- {any_argument(folder)} {any_argument(run.folder_name)}"
  :started(process) = exec.start(command, options) else fail ChildError.not_started
  input = Exec.stream(process, :input) else panic("the input is a pipe")
  output = Exec.stream(process, :output) else panic("the output is a pipe")
  Child { process, input, output, lines: streams.LineReader.new(system.no_limit) }
}

// Has the child carry out one step. Returns none if it doesn't answer in time.
pub fn Child.ask(edit self, order: Order) -> Answer? {
  outcome = tasks.within(patience, () => @exchange(order))
  if tasks.is_canceled() { fail ChildError.interrupted }
  match outcome {
    :whole(answer) => answer else fail ChildError.lost
    :cut_short(answer) => answer
  }
}

fn Child.exchange(edit self, order: Order) -> Answer? {
  {
    @input.add("{json.encode(order)}\n")
    if @output.next_line(edit @lines) {
      json.try_decode<Answer>(try @lines.line().utf8())
    } else {
      none
    }
  } catch _ {
    none
  }  // `ask` tells the causes apart.
}

// Sends SIGKILL, and returns once the child is dead, even after Ctrl-C.
pub fn Child.kill(take self) {
  // With any other signal, the writer could tidy up first.
  claim before Exec.signal(_, signal, _) { signal is :kill }

  if Exec.signal(@process, :kill, false) is :failed(_) { fail ChildError.lost }
  match as_cleanup(() => tasks.limit_waits(patience, () => exec.wait_for_end(@process))) {
    :killed(_) => {}
    :exited(_) | :gone => fail ChildError.lost
    :timed_out => fail ChildError.not_killed
  }
}

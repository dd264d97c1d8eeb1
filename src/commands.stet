// Runs the commands that the operator gave for a service.
import exec { StopOptions }
import io
import ./config { Words }

// A command that couldn't be started says nothing about the files. Nor does one that got SIGKILL
// or SIGTERM from outside, as when memory runs out or the machine shuts down.
pub type Verdict =
  | passed
  | failed(reason: Text)
  | undecided(reason: Text)
  | starved(reason: Text)  // The renderer lacked the open files, processes or memory to ask.

// How much of the end of a failed command's output goes in the log.
const excerpt_bytes = 400

// Whether a command has exited with 0.
pub spec fn has_succeeded() -> Bool {
  (any exec.run(_, _, _, _, _, _) returned ending { ending.status is :exited(0) })
    or any exec.run(_, _, _, _, _, _) failed error { error.result.status is :exited(0) }
}

// Whether a command couldn't start for lack of resources. The system says `busy` if it's out of
// processes, and `other` if it's out of memory.
pub spec fn was_starved() -> Bool {
  any exec.run(_, _, _, _, _, _) failed error {
    error.result.status is :failed(:too_many | :busy | :full | :other)
  }
}

// Runs a command that only looks at something. Whatever it leaves running is killed, and if it
// runs out of time, it has given no answer, and is ended as `stop` says.
pub fn ask(
  words: Words,
  timeout: Duration,
  output: Path,
  stop: StopOptions = StopOptions {},
) -> Verdict {
  claim (result is :passed) == has_succeeded()
  claim (result is :starved(_)) == was_starved()
  claim before run(given, time, _, _, _) { given == words and time == timeout }

  kept = if_writable(output)
  status = run(words, timeout, kept, :tree(0s), stop)
  if status is :timed_out { return :undecided("{words[0]} didn't answer in {timeout}") }
  judge(words[0], status, kept)
}

// Runs a reload command, which may leave a restarted service running.
pub fn reload(words: Words, timeout: Duration, output: Path) -> Verdict {
  claim (result is :passed) == has_succeeded()
  claim (result is :starved(_)) == was_starved()
  claim before run(given, time, _, _, _) { given == words and time == timeout }

  kept = if_writable(output)
  judge(words[0], run(words, timeout, kept, :tree_until_exit), kept)
}

// A disk that's full or broken mustn't stop a command or make it fail, so its output is then lost.
fn if_writable(output: Path) -> Path? {
  io.open_to_write(output, durable: false).write_at(0, "\n") catch _ { return none }
  output
}

// The output goes to a file, since a service that inherited a pipe would keep it open.
fn run(
  words: Words,
  timeout: Duration,
  output: Path?,
  group: exec.ProcessGroup,
  stop: StopOptions = StopOptions {},
) -> exec.ExitStatus {
  claim before exec.run(command, _, time, _, _, _) {
    identical(command, exec.any_program(words[0], words[1..])) and time == timeout
  }

  stream: exec.Stdio = if output is some(path) { :file(path, :truncate) } else { :discard }
  options = exec.Start { output: stream, error: :same_as_output, group }
  command = exec.any_program(words[0], words[1..])
  result = exec.run(command, options, timeout, stop: stop) catch e { e.result }
  result.status
}

fn judge(program: Str, status: exec.ExitStatus, output: Path?) -> Verdict {
  claim (result is :passed) == (status is :exited(0))

  ending: Text = match status {
    :exited(0) => return :passed
    :exited(code) => "exited with {code}"
    :killed(9 | 15) => return :undecided("{program} was killed")
    :killed(signal) => "was killed by signal {signal}"
    :timed_out => "ran out of time"
    :needs_terminal => "needed a terminal"
    :too_large => panic("the output has no limit")
    :canceled => return :undecided("{program} was interrupted")
    :not_runnable => return :undecided("{program} isn't a program")
    :failed(cause) => {
      reason = "{program} couldn't be started: {cause}"
      is_shortage = cause is :too_many | :busy | :full | :other
      return if is_shortage { :starved(reason) } else { :undecided(reason) }
    }
  }

  path = output else return :failed("{program} {ending} (its output couldn't be kept)")
  said = excerpt(path) catch e { "(its output can't be read: {e.unquoted()})" }
  :failed(if said.is_empty() { "{program} {ending}" } else { "{program} {ending}: {said}" })
}

fn excerpt(output: Path) -> Text {
  file = io.open(output)
  file.reader(at: max(file.size() - excerpt_bytes, 0)).read_all().utf8_lossy().trim()
}

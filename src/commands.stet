// Runs the commands that the operator gave for a service.
import exec
import io
import ./config { Words }

// A command that couldn't be started says nothing about the files.
pub type Verdict = passed | failed(reason: Text) | not_run(reason: Text)

// How much of the end of a failed command's output goes in the log.
const excerpt_bytes = 400

// Runs a command that only looks at something. Whatever it leaves running is killed.
pub fn ask(words: Words, timeout: Duration, output: Path) -> Verdict {
  run(words, timeout, output, :tree(0s))
}

// Runs a reload command, which may leave a restarted service running.
pub fn reload(words: Words, timeout: Duration, output: Path) -> Verdict {
  run(words, timeout, output, :tree_until_exit)
}

// The output goes to a file, since a service that inherited a pipe would keep it open.
fn run(words: Words, timeout: Duration, output: Path, group: exec.ProcessGroup) -> Verdict {
  program = words[0]
  options = exec.Start { output: :file(output, :truncate), error: :same_as_output, group }
  result = exec.run(exec.any_program(program, words[1..]), options, timeout) catch e { e.result }
  ending: Text = match result.status {
    :exited(0) => return :passed
    :exited(code) => "exited with {code}"
    :killed(signal) => "was killed by signal {signal}"
    :timed_out => "took more than {timeout}"
    :needs_terminal => "needed a terminal"
    :too_large => panic("the output has no limit")
    :canceled => return :not_run("{program} was interrupted")
    :not_runnable => return :not_run("{program} isn't a program")
    :failed(cause) => return :not_run("{program} couldn't be started: {cause}")
  }

  said = excerpt(output) catch e { "(its output can't be read: {e.unquoted()})" }
  :failed(if said.is_empty() { "{program} {ending}" } else { "{program} {ending}: {said}" })
}

fn excerpt(output: Path) -> Text {
  file = io.open(output)
  file.reader(at: max(file.size() - excerpt_bytes, 0)).read_all().utf8_lossy().trim()
}

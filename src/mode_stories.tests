// Tests of the mode of web's main.conf, on drawn stories. Each word is a secret.
import server/scenarios {
  kill, read_file, remove_file, run_command, set_disk_fault, start_command, wait,
}
import ./modes
import ./world {
  Services, World, chmod, conf, edit_by_hand, mode_bits, set_mode, set_words, settle, with_services,
}

with scenarios, Services = World {}

table Entry  | bits: Int {
  owner      | 0o600
  group      | 0o640
  others     | 0o604
  everyone   | 0o644
  writable   | 0o664
  executable | 0o755
}

table Chmod | bits: Int {
  closed    | 0o000
  read_only | 0o400
  private   | 0o600
  shared    | 0o640
  open      | 0o666
}

// With `down`, the source is unreachable.
type Word = a | b | invalid | sick | down

// When a run is killed, in tenths of a second. On a slow disk, that spans the longest trial.
type Lateness = Int where 0 <= it <= 70

type Step =
  | once(Word, Entry)
  | killed(Word, Entry, Lateness)
  | chmod(Chmod)
  | swap_in(Chmod)  // Someone else's file takes the name.

type Story = List<Step> where it.size <= 8

// The access that each word may have: what it was rendered with, and what it was last left with.
data Rights { rendered: Map<Text, Int> = Map(), left: Map<Text, Int> = Map() }

fn word_in_file() -> Text { read_file(conf) else panic("it's installed") }

fn Rights.configure(edit self, word: Word, entry: Entry) {
  set_mode(modes.spelled(entry.bits))
  set_words(word.name)
  if word is :down { remove_file("app.json") }
  @rendered[word.name] = (@rendered.get(word.name) else 0) | entry.bits
}

fn Rights.expect_no_gain(self) {
  word = word_in_file()
  allowed = (@rendered.get(word) else 0) | (@left.get(word) else 0)
  expect (mode_bits(conf) & ~allowed & 0o666) == 0
}

fn play(story: [Step]) {
  with_services(["web"], () => {
    var rights = Rights {}, is_settled = true
    rights.configure(:a, :group)
    settle()
    for index, step in story {
      // An unfinished change may still go back to the mode that it found.
      if is_settled { rights.left.clear() }
      rights.left[word_in_file()] = (rights.left.get(word_in_file()) else 0) | mode_bits(conf)
      match step {
        :once(word, entry) => {
          rights.configure(word, entry)
          process = start_command("once")
          while process.wait_for_exit(250ms) is none { rights.expect_no_gain() }
          rights.expect_no_gain()
          is_settled = true
        }
        :killed(word, entry, lateness) => {
          rights.configure(word, entry)
          set_disk_fault(:slow(100ms), optional: true)
          _ = start_command("once")
          wait(100ms * lateness)
          kill()
          set_disk_fault(:ok)
          rights.expect_no_gain()
          is_settled = false
        }
        :chmod(to) => chmod(conf, to.bits)
        :swap_in(with_mode) => {
          remove_file(conf)
          edit_by_hand("web", "other {index}")
          chmod(conf, with_mode.bits)
        }
      }
    }
  })
}

test "no contents gain a reader or a writer by a mode that they weren't rendered with" (
  story: Story,
) {
  set_time_limit(120s)
  play(story)
}

test "that holds wherever a private change is killed, if the mode is then widened" {
  play([:killed(each(:b, :sick), :owner, each(0..=70)), :once(each(:invalid, :down), :everyone)])
}

type Changes = List<(Word, Entry)> where it.size <= 5

test "whatever became of the changes so far, a chmod is undone and logged" (
  changes: Changes,
  to: Chmod,
) {
  set_time_limit(120s)
  with_services(["web"], () => {
    var rights = Rights {}
    for (word, entry) in [(Word.a, Entry.group)] + changes {
      rights.configure(word, entry)
      _ = run_command("once")
      settled = mode_bits(conf)
      chmod(conf, to.bits)
      log = run_command("once").stderr
      expect mode_bits(conf) == settled
      expect log.contains("main.conf was {modes.spelled(to.bits)}") == (to.bits != settled)
    }
  })
}

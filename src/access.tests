// Tests of who may read and write web's main.conf, on drawn stories. Each word is a secret.
import server/scenarios { read_file, remove_file, run_command }
import ./modes
import ./world {
  Services, World, chmod, conf, edit_by_hand, mode_bits, set_mode, set_words, with_services,
}

with scenarios, Services = World {}

table Entry  | bits: Int {
  owner      | 0o600
  group      | 0o640
  others     | 0o604
  everyone   | 0o644
  writable   | 0o664
  executable | 0o755
}

table Chmod | bits: Int {
  closed    | 0o000
  read_only | 0o400
  private   | 0o600
  shared    | 0o640
  open      | 0o666
}

// With `down`, the source is unreachable.
type Word = a | b | invalid | sick | down

type Step =
  | once(Word, Entry)
  | chmod(Chmod)
  | swap_in(Chmod)  // Someone else's file takes the name.

type Story = List<Step> where it.size <= 8

// The access that each word may have: what it was rendered with, and what it was last left with.
data Rights { rendered: Map<Text, Int> = Map(), left: Map<Text, Int> = Map() }

fn word_in_file() -> Text { read_file(conf) else panic("it's installed") }

fn Rights.configure(edit self, word: Word, entry: Entry) {
  set_mode(modes.spelled(entry.bits))
  set_words(word.name)
  if word is :down { remove_file("app.json") }
  @rendered[word.name] = (@rendered.get(word.name) else 0) | entry.bits
}

fn Rights.expect_no_gain(self) {
  word = word_in_file()
  allowed = (@rendered.get(word) else 0) | (@left.get(word) else 0)
  expect (mode_bits(conf) & ~allowed & 0o666) == 0
}

fn play(story: [Step]) {
  with_services(["web"], () => {
    var rights = Rights {}
    rights.configure(:a, :group)
    expect run_command("once").exit_code == 0
    for index, step in story {
      match step {
        :once(word, entry) => {
          rights.left[word_in_file()] = mode_bits(conf)
          rights.configure(word, entry)
          _ = run_command("once")
          rights.expect_no_gain()
        }
        :chmod(to) => chmod(conf, to.bits)
        :swap_in(with_mode) => {
          remove_file(conf)
          edit_by_hand("web", "other {index}")
          chmod(conf, with_mode.bits)
        }
      }
    }
  })
}

test "no contents gain a reader or a writer by a mode that they weren't rendered with" (
  story: Story,
) {
  set_time_limit(120s)
  play(story)
}

// Compares the run command with a model of the rules, on drawn stories.
import server/scenarios {
  PeerResponse, Peers, kill, power_loss, remove_file, set_peer, start_command, wait,
}
import ./world {
  Registry, Services, World, add_registry, edit_by_hand, edit_config, installed, set_words,
  with_services,
}

with scenarios, Services = World {}, Peers = Registry {}

table Word   | is_good: Bool {
  a          | true
  b          | true
  invalid    | false
  unloadable | false
  sick       | false
}

// A service's word is in the file app, unless that leaves it to the endpoint.
type Choice = local(Word) | remote

table Outage | response: PeerResponse {
  refused    | :down
  hung       | :stall
  dropped    | :drop
  error      | :status(500)
}

type Change =
  | set(web: Choice, mail: Choice)
  | lose_file
  | rewrite_file
  | answer(Word)
  | outage(Outage)

// The model has no rollback whose own reload fails. once.tests covers that.
type Loadable = Word where it != :unloadable

// How far into a trial a change comes, in seconds. That spans the check and the rollback.
type Lateness = Int where 0 <= it <= 7

type Happening =
  | change(Change)
  | change_during_trial(web: Choice, mail: Choice, Lateness, Change)
  | edit_by_hand(is_web: Bool, Loadable)
  | restart(loses_power: Bool)

type Story = List<Happening> where it.size <= 8

// What the sources hold. `answer` is none during an outage.
data Sources {
  choices: [Choice; 2] = [:local(:a), :remote],
  has_file: Bool = true,
  answer: Word? = :b,
  writes: Int = 0,
}

fn Choice.written(self) -> Str {
  if self is :local(word) { word.name } else { "remote" }
}

// Changes both the model's sources and the program's.
fn Sources.apply(edit self, change: Change) {
  match change {
    :set(web, mail) => {
      @choices = [web, mail]
      @apply(:rewrite_file)
    }
    :rewrite_file => {
      @has_file = true
      @writes += 1
      set_words(@choices[0].written(), @choices[1].written(), unread: @writes)
    }
    :lose_file => {
      if replace(edit @has_file, false) { remove_file("app.json") }
    }
    :answer(word) => {
      @answer = word
      Peers.set_word(word.name)
      set_peer("registry", :ok, optional: true)
    }
    :outage(outage) => {
      @answer = none
      set_peer("registry", outage.response, optional: true)
    }
  }
}

// The values that a service reads, and so the word in its files.
data Values { choice: Choice, word: Word }

fn Sources.values_for(self, index: Int) -> Values? {
  if not @has_file { return none }
  choice = @choices[index]
  Values { choice, word: if choice is :local(word) { word } else { try @answer } }
}

// What the spec says a service should see, worked out from the words alone.
data Model {
  name: Text,
  installed: Word,
  running: Word,
  seen: Values? = none,
  rejected: Values? = none,
  events: List<Text> = [],
}

// `latest` is none if a source that the service reads is unreachable.
fn Model.notice(edit self, latest: Values?) {
  if replace(edit @seen, latest) == latest { return }
  values = latest else return
  if @rejected == values { return }
  @rejected = none
  word = values.word
  if word == @installed { return }

  @events.push("check {@name} {word.name}")
  if word is not :invalid { @events.push("reload {@name} {word.name}") }
  if word is :unloadable | :sick { @events.push("reload {@name} {@installed.name}") }
  if word.is_good { @installed = word } else { @rejected = values }
  if word is not :invalid { @running = @installed }
}

const check_time = 3s

// By then a change has been noticed and has gone quiet, even after a call that hung for a second.
// But a check that waited for the quiet spell of 2s can't have ended.
const notice_time = 4990ms

// The checker, two reloads and a health check that fails.
const longest_trial = 10s

fn play(story: [Happening]) {
  with_services(["web", "mail"], () => {
    add_registry(["web", "mail"])
    edit_config(`"poll": "1s"`, `"poll": "1s", "timeout": "1s"`)
    var sources = Sources {}
    var models = [
      Model { name: "web", installed: :a, running: :a },
      Model { name: "mail", installed: :b, running: :b },
    ]

    sources.apply(:rewrite_file)
    sources.apply(:answer(:b))
    _ = start_command("run")
    wait(5s)
    Services.events.clear()
    for edit model in models {
      Services.delays["check {model.name}"] = check_time
      Services.delays["reload {model.name}"] = 1s
    }

    notice(edit models, sources)
    for happening in story {
      match happening {
        :change(change) => sources.apply(change)
        :change_during_trial(web, mail, _, _) => sources.apply(:set(web, mail))
        :edit_by_hand(is_web, word) => {
          edit model = models[if is_web { 0 } else { 1 }]
          edit_by_hand(model.name, word.name)
          model.installed = word
        }
        :restart(loses_power) => {
          if loses_power { power_loss() } else { kill() }
          _ = start_command("run")
          for edit model in models { model.seen = none }
        }
      }

      notice(edit models, sources)
      wait(notice_time)
      expect Services.events.is_empty()
      if happening is :change_during_trial(_, _, lateness, change) {
        wait(1s * lateness)
        sources.apply(change)
        notice(edit models, sources)
        wait(longest_trial + notice_time)
      }

      wait(longest_trial)
      for edit model in models {
        expect Services.events.filter(event => event.contains(model.name)) == model.events
        expect installed(model.name) == model.installed.name
        expect Services.running[model.name] == model.running.name
        model.events.clear()
      }

      Services.events.clear()
    }
  })
}

fn notice(edit models: [Model], sources: Sources) {
  for index in 0..models.size { models[index].notice(sources.values_for(index)) }
}

test "two services see just the checks and reloads that a model gives" (story: Story) {
  set_time_limit(120s)
  play(story)
}

test "the model agrees on a rollback that's overtaken by an outage, a hand edit and a restart" {
  play([
    :change(:answer(:sick)),
    :change_during_trial(:remote, :remote, each(0..=7), :outage(each(Outage.all))),
    :edit_by_hand(true, :sick),
    :change(:answer(:sick)),
    :edit_by_hand(true, :b),
    :restart(true),
    :change(:answer(:a)),
  ])
}

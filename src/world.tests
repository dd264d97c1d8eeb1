// A simulated machine with two services, web and mail, for the tests that run main.
//
// Each has two files, which hold the same word from the source app. The checker refuses the word
// "invalid", a reload fails on "unloadable", and a service that runs on "sick" is unhealthy. The
// rules that must never be broken are checked here, at every reload.
import file_details
import io
import sockets
import system
import tasks
import server/scenarios {
  FakeResponse, PeerRequest, Peers, main_host, peer_address, read_file, run_command, write_file,
}
import ./main

pub shared type World {
  // Each command that was run, as in "check web a" or "reload web a".
  pub events: List<Text> = [],
  // The word that each service is running on.
  pub running: Map<Text, Text> = Map(),
  // How long each of these commands takes.
  pub delays: Map<Text, Duration> = Map(),
  pub approved: Set<Text> = Set(),
  // How long a service is unhealthy after a reload, and when each one was last reloaded.
  pub warm_up: Duration = 0s,
  pub reloaded: Map<Text, MonotonicTime> = Map(),
  // How long the next few probes take. Those after them go by `delays`.
  pub probe_delays: List<Duration> = [],
}

// A probe's answer is true of the moment when it was asked, however late it comes.
pub data Answer { is_healthy: Bool, delay: Duration }

pub port Services {
  delay(command: Str) -> Duration
  check(service: Str, first: Str, second: Str) -> Bool
  reload(service: Str, first: Str, second: Str) -> Bool
  probe(service: Str) -> Answer
  vouch_for(service: Str, word: Str)
  take_events() -> List<Text>
}

pub World is Services {
  fn delay(self, command: Str) -> Duration { @delays.get(command) else 0s }

  fn check(edit self, service: Str, first: Str, second: Str) -> Bool {
    expect first == second  // The checker sees a whole set.
    @events.push("check {service} {first}")
    if first == "invalid" { return false }
    @approved.add("{service} {first}")
    true
  }

  fn reload(edit self, service: Str, first: Str, second: Str) -> Bool {
    expect first == second  // The service loads a whole set,
    expect first == "(none)" or @approved.has("{service} {first}")  // which was checked.
    @events.push("reload {service} {first}")
    if first == "unloadable" { return false }
    @running[service] = first
    @reloaded[service] = Clock.monotonic()
    true
  }

  fn probe(edit self, service: Str) -> Answer {
    is_healthy = @running.get(service) is some(word)
      and word != "sick"
      and Clock.monotonic() >= @reloaded[service] + @warm_up
    delay = if @probe_delays.is_empty() {
      @delay("health {service}")
    } else {
      @probe_delays.remove(0)
    }

    Answer { is_healthy, delay }
  }

  fn vouch_for(edit self, service: Str, word: Str) { @approved.add("{service} {word}") }
  fn take_events(edit self) -> List<Text> { replace(edit @events, []) }
}

fn word_in(folder: Str, name: Str) -> Text { read_file("{folder}/{name}") else "(none)" }

// Returns the word in a service's installed files.
pub fn installed(service: Str) -> Text {
  word = word_in("etc/{service}", "main.conf")
  expect word_in("etc/{service}", "parts/more.conf") == word
  word
}

// Puts this word in both of a service's files, as an operator might. Such files need no check.
pub fn edit_by_hand(service: Str, word: Str) {
  for name in ["main.conf", "parts/more.conf"] { write_file("etc/{service}/{name}", word) }
  Services.vouch_for(service, word)
}

fn run_program(name: Str) -> u8 {
  [service, folder] = Env.args() else panic("each command names a service and a folder")
  passed = match name {
    "check" | "reload" => {
      _ = tasks.sleep(Services.delay("{name} {service}"))
      (first, second) = (word_in(folder, "main.conf"), word_in(folder, "parts/more.conf"))
      if name == "check" {
        Services.check(service, first, second)
      } else {
        Services.reload(service, first, second)
      }
    }
    "health" => is_healthy(service)
    "stubborn-health" => sockets.receive_signals([:term], _ => is_healthy(service))
    else => panic("there's no such program")
  }

  if passed { 0 } else { io.report(1, "bad word") }
}

fn is_healthy(service: Str) -> Bool {
  answer = Services.probe(service)
  _ = tasks.sleep(answer.delay)
  answer.is_healthy
}

const service_config = `
  "NAME": {
    "folder": "etc/NAME",
    "files": {"main.conf": "NAME.tmpl", "parts/more.conf": "NAME.tmpl"},
    "check": ["check", "NAME", "{staged}"],
    "reload": ["reload", "NAME", "etc/NAME"],
    "health": {"command": ["health", "NAME", "etc/NAME"], "timeout": "3s"}
  }
  `

const whole_config = `
  {"state_folder": "state", "sources": {"app": {"file": "app.json"}}, "services": {SERVICES}}
  `

pub fn set_words(web: Str, mail: Str = "m", unread: Int = 0) {
  write_file("app.json", "\{\"web\": \"{web}\", \"mail\": \"{mail}\", \"unread\": {unread}\}")
}

pub fn edit_config(from: Str, to: Str) {
  text = read_file("confrender.json") else panic("there's a config")
  expect text.contains(from)
  write_file("confrender.json", text.replace(from, to))
}

pub const conf = "etc/web/main.conf"

pub fn mode_bits(path: Str) -> Int {
  file_details.metadata(system.any_path(path), follow: false)?.mode else panic("there's a file")
}

pub fn chmod(path: Str, to: Int) { file_details.chmod(system.any_path(path), to) }

// Makes a link in one step, in place of any file that's there.
pub fn link(at: Str, target: Str) {
  if at.cut_last('/') is (parent, some(_)) { io.make_folders(system.any_path(parent)) }
  file_details.make_symlink(system.any_path(target), "new_link")
  io.rename("new_link", system.any_path(at))
}

// Takes pairs of a link and its target, as in "a b, b c".
pub fn link_pairs(pairs: Str) {
  for pair in pairs.split(',') {
    if pair.trim().cut(' ') is (at, some(target)) { link(at, target) }
  }
}

// Replaces web's whole setting.
pub fn set_modes(modes: Str) {
  text = read_file("confrender.json") else panic("there's a config")
  (before, some(rest)) = text.cut_text(`"folder": "etc/web",`) else panic("it has web")
  (_, some(after)) = rest.cut_text(`"files"`) else panic("web has files")
  write_file(
    "confrender.json",
    before + `"folder": "etc/web", "modes": ` + modes + `, "files"` + after,
  )
}

pub fn set_mode(text: Str) { set_modes("\{\"main.conf\": \"{text}\"\}") }

// The endpoint of a source.
pub shared type Registry { pub body: Text = `{"word": "r"}` }

pub Registry is Peers {
  fn respond(edit self, _request: PeerRequest) -> FakeResponse { FakeResponse { body: @body } }
}

pub fn Registry.set_word(edit self, word: Str) { @body = "\{\"word\": \"{word}\"\}" }

// Has these services' templates read the source registry, if their word in app is "remote".
pub fn add_registry(names: [Str] = ["web"]) {
  source = "\"registry\": \{\"url\": \"{peer_address("registry")}\", \"poll\": \"1s\"\}"
  edit_config(`"sources": {`, `"sources": {` + source + ",")
  template = `{% if app.NAME == "remote" %}{{ registry.word | default("empty") }}{% else %}{{ app.NAME }}{% endif %}`
  for name in names { write_file("{name}.tmpl", template.replace("NAME", name)) }
}

pub fn use_health_url() {
  edit_config(`"command": ["health", "web", "etc/web"]`, "\"url\": \"{peer_address("web")}/up\"")
}

// The word for web starts as "a", and nothing is installed yet.
pub fn with_services(names: [Str], scene: fn()) {
  scenarios.run(main.main, autostart: false, other_programs: run_program, () => {
    services = names.map(name => service_config.replace("NAME", name)).join(",")
    write_file("confrender.json", whole_config.replace("SERVICES", services))
    for name in names {
      write_file("{name}.tmpl", `{{ app.NAME }}`.replace("NAME", name))
    }

    set_words("a")
    scene()
  })
}

// Brings the services up to date, and forgets the commands that this ran.
pub fn settle() {
  expect run_command("once").exit_code == 0
  _ = Services.take_events()
}

// Runs a scene in which these services are already running, web on "a" and any mail on "m".
pub fn with_settled(names: [Str], scene: fn()) {
  with_services(names, () => {
    settle()
    scene()
  })
}

// Expects that neither `once` nor `run` will start, and that their message has each of these parts.
pub fn expect_refusal(parts: [Str]) {
  _ = Services.take_events()
  result = run_command(each("once", "run"))
  expect result.exit_code == 2 and Services.take_events().is_empty()
  for part in parts { expect result.stderr.contains(part) }
}

// The operator's config file, which names the sources and the services.
import json { Json }
import settings
import time
import ./expressions
import ./modes { Mode, Modes }

pub data Config is Json {
  state_folder: Path,
  poll: Period = Period { length: 1s },  // for templates, and sources that don't have their own
  quiet: Period = Period { length: 2s },
  retry: Period = Period { length: 30s },  // after trouble that's no fault of the files
  sources: Map<SourceName, Source>,
  services: Map<ServiceName, Service>,
}

// A service's own part of the state folder.
pub fn Config.workspace(self, service: Str) -> Path { "{@state_folder}/{service}" }

// The folders that others may write to, which no link in them may lead out of.
pub fn Config.fenced_folders(self) -> List<Path> {
  [@state_folder] + @services.map((_, service) => service.folder)
}

pub data Source is Json {
  file: Path? = none,
  url: Setting? = none,
  poll: Period? = none,
  timeout: Period = Period { length: 10s },
  max_bytes: Size = 64 << 20,
}
  where (file is none) != (url is none), "must have either a file or a url",
    is_url_or_none(url), "must have an http or https url"

fn is_url_or_none(url: Setting?) -> Bool {
  if url is some(text) { settings.parse_url(text) is not none } else { true }
}

pub fn url_of(checked: Setting) -> Url {
  settings.parse_url(checked) else panic("a URL is checked when the config is read")
}

// A length of time, written as in "500ms" or "2m".
pub data Period { length: Duration } where length > 0s

pub Period is Shown {
  fn text(self) -> Text { "{@length}" }
}

pub Period is FromText {
  misfit = "must be a length of time above zero, such as 500ms or 2m"

  fn read(text: Str) -> Period? {
    length = try time.parse_duration(text)
    if length > 0s { Period { length } } else { none }
  }
}

pub data Service is Json {
  folder: Path,
  files: Map<FileName, Path> where not it.is_empty(), "must have at least one file",
  modes: Map<Text, ModeSetting> = Map(),
  check: Words,
  reload: Words,
  health: Health,
  timeout: Period = Period { length: 1m },  // for the checker, and for the reload command
} where modes.all((name, _) => files.has(name)), "modes must only name paths that are in files"

pub data Health is Json {
  command: Words? = none,
  url: Setting? = none,
  delay: Period = Period { length: 1s },
  timeout: Period = Period { length: 10s },
}
  where (command is none) != (url is none), "must have either a command or a url",
    is_url_or_none(url), "must have an http or https url"

// This takes any JSON, so that a number such as 600 gets the same advice as a bad text.
type ModeSetting = json.Tree
  where mode_in(it) is not none, `modes must be texts of octal digits from "600" to "777"`

fn mode_in(setting: json.Tree) -> Mode? {
  if setting is :text(text) { modes.parse(text) } else { none }
}

// A program and its arguments.
pub type Words = List<Text> where it.size > 0, "must begin with a program"

pub type SourceName = Text
  where expressions.is_name(it), "must be letters, digits and _, and not one of a template's words"

pub type ServiceName = Text where is_service_name(it), "must be letters, digits, - and _"

pub type FileName = Text
  where is_plain_path(it), "must be a path inside the folder, with no . or .."

fn is_service_name(name: Str) -> Bool {
  not name.is_empty() and name.bytes.all(c => c == '-' or expressions.name_bytes.has(c))
}

// Such a path has one spelling, so two files with different names are different files.
fn is_plain_path(path: Str) -> Bool {
  not path.has(0) and path.split('/').all(part => part is not "" | "." | "..")
}

// The template for each file, by the text of its path.
pub fn Service.layout(self) -> Map<Text, Text> {
  Map.of_pairs(@files.map((name, template) => (name, template.display())))
}

// The modes that were given, in the order of the files.
pub fn Service.file_modes(self) -> Modes {
  claim every name, _ in @files {
    result.get(name) == if @modes.get(name) is some(setting) { mode_in(setting) } else { none }
  }

  claim every name, _ in result { @files.has(name) }

  var given = Modes()
  for name, _ in @files {
    if @modes.get(name) is some(setting) {
      given[name] = mode_in(setting) else panic("a mode is checked when the config is read")
    }
  }

  given
}

// The settings that can decide whether files are rejected, as text to compare.
pub fn Service.outline(self) -> Text {
  outline = json.object()
    .put("folder", @folder.display())
    .put("files", @layout())
    .put("check", @check)
    .put("reload", @reload)
    .put("health_command", @health.command)
    .put("health_url", @health.url.map(url => "{url}"))
    .put("times", [@timeout, @health.delay, @health.timeout])

  // A rejection that was recorded before there were modes still has to match.
  if @modes.is_empty() { outline.finish() } else { outline.put("modes", @file_modes()).finish() }
}

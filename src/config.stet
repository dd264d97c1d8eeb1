// The operator's config file, which names the sources and the services.
import json { Json }
import settings
import time
import ./expressions

pub data Config is Json {
  state_folder: Path,
  poll: Period = Period { length: 1s },  // for templates, and sources that don't have their own
  quiet: Period = Period { length: 2s },
  retry: Period = Period { length: 30s },  // after trouble that's no fault of the files
  sources: Map<SourceName, Source>,
  services: Map<ServiceName, Service>,
}

// A service's own part of the state folder.
pub fn Config.workspace(self, service: Str) -> Path { "{@state_folder}/{service}" }

// The folders that others may write to, which no link in them may lead out of.
pub fn Config.fenced_folders(self) -> List<Path> {
  [@state_folder] + @services.map((_, service) => service.folder)
}

pub data Source is Json {
  file: Path? = none,
  url: Setting? = none,
  poll: Period? = none,
  timeout: Period = Period { length: 10s },
  max_bytes: Size = 64 << 20,
}
  where (file is none) != (url is none), "must have either a file or a url",
    is_url_or_none(url), "must have an http or https url"

fn is_url_or_none(url: Setting?) -> Bool {
  if url is some(text) { settings.parse_url(text) is not none } else { true }
}

pub fn url_of(checked: Setting) -> Url {
  settings.parse_url(checked) else panic("a URL is checked when the config is read")
}

// A length of time, written as in "500ms" or "2m".
pub data Period { length: Duration } where length > 0s

pub Period is Shown {
  fn text(self) -> Text { "{@length}" }
}

pub Period is FromText {
  misfit = "must be a length of time above zero, such as 500ms or 2m"

  fn read(text: Str) -> Period? {
    length = try time.parse_duration(text)
    if length > 0s { Period { length } } else { none }
  }
}

pub data Service is Json {
  folder: Path,
  files: Map<FileName, Path> where not it.is_empty(), "must have at least one file",
  check: Words,
  reload: Words,
  health: Health,
  timeout: Period = Period { length: 1m },  // for the checker, and for the reload command
}

pub data Health is Json {
  command: Words? = none,
  url: Setting? = none,
  delay: Period = Period { length: 1s },
  timeout: Period = Period { length: 10s },
}
  where (command is none) != (url is none), "must have either a command or a url",
    is_url_or_none(url), "must have an http or https url"

// A program and its arguments.
pub type Words = List<Text> where it.size > 0, "must begin with a program"

pub type SourceName = Text
  where expressions.is_name(it), "must be letters, digits and _, and not one of a template's words"

pub type ServiceName = Text where is_service_name(it), "must be letters, digits, - and _"

pub type FileName = Text
  where is_plain_path(it), "must be a path inside the folder, with no . or .."

fn is_service_name(name: Str) -> Bool {
  not name.is_empty() and name.bytes.all(c => c == '-' or expressions.name_bytes.has(c))
}

// Such a path has one spelling, so two files with different names are different files.
fn is_plain_path(path: Str) -> Bool {
  not path.has(0) and path.split('/').all(part => part is not "" | "." | "..")
}

// The template for each file, by the text of its path.
pub fn Service.layout(self) -> Map<Text, Text> {
  Map.of_pairs(@files.map((name, template) => (name, template.display())))
}

// The settings that can decide whether files are rejected, as text to compare.
pub fn Service.outline(self) -> Text {
  json.object()
    .put("folder", @folder.display())
    .put("files", @layout())
    .put("check", @check)
    .put("reload", @reload)
    .put("health_command", @health.command)
    .put("health_url", @health.url.map(url => "{url}"))
    .put("times", [@timeout, @health.delay, @health.timeout])
    .finish()
}

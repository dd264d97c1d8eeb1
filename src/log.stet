// The log, in which each line begins with the service that it's about.
import system

pub fn note(service: Str, message: Str) { Log.line(system.unquoted_line("{service}: {message}")) }

// Long lists are spread over several lines, since log collectors cut a long one short.
const names_per_line = 20

pub fn note_names(service: Str, heading: Str, names: [Text]) {
  for chunk in names.chunks(names_per_line) { note(service, "{heading}: {chunk.join(", ")}") }
}

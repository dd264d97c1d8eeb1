// The log, in which each line begins with the service that it's about.
import system

pub fn note(service: Str, message: Str) { Log.line(system.unquoted_line("{service}: {message}")) }

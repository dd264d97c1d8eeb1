// Reads sources and templates from where they are.
import io
import tasks
import web
import ./config { Config, Source }
import ./reader { Origin, Reading }
import ./values

// Where an origin is read from.
pub type Place = source(Source) | template(Path)

pub fn places(config: Config) -> Map<Origin, Place> {
  var found = Map<Origin, Place>()
  for name, source in config.sources { found[:source(name)] = :source(source) }
  for _, service in config.services {
    for _, path in service.files { found[:template(path.display())] = :template(path) }
  }

  found
}

pub data Unreachable { reason: Text }

pub fn read(place: Place) -> Reading {
  // There's no value without a successful read.
  claim if result is :value(_) { fetch returned _ }

  contents = fetch(place) catch e { return :unreachable(e.reason) }
  match place {
    :source(_) => :value(values.parse(contents) catch e { return :unreachable(e.reason) })
    :template(_) => :value(:text(contents.utf8() else return :unreachable("it isn't UTF-8")))
  }
}

fn fetch(place: Place) -> List<u8> {
  // A missing file isn't an empty one, and nor is an error page.
  claim if succeeds {
    io.read returned _ or web.send returned :response(web.Response { status: 200, .. })
  }

  {
    match place {
      :template(path) => io.read(path)
      :source(source) => if source.url is some(address) {
        download(config.url_of(address), source)
      } else {
        path = source.file else panic("a source has a file or a url")
        tasks.limit_waits(source.timeout.length, () => io.read(path, source.max_bytes))
      }
    }
  } catch io.Error(e) {
    fail Unreachable { reason: e.unquoted() }
  }
}

fn download(url: Url, source: Source) -> List<u8> {
  request = web.Request {
    headers: [("accept", "application/json")],
    timeout: source.timeout.length,
    max_body: source.max_bytes,
    // Such a body may have been cut off, but then it isn't a whole list or object.
    allow_close_delimited: true,
  }

  match web.send(url, request) {
    :response(response) if response.status == 200 => response.body
    :response(response) => fail Unreachable { reason: "it answered with status {response.status}" }
    failure => fail Unreachable { reason: failure.describe() }
  }
}

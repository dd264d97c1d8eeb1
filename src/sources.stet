// Reads sources and templates from where they are.
import io
import tasks
import web
import ./config { Config, Service, Source }
import ./fences { Escape }
import ./reader { Origin, Reading }
import ./values

// Where an origin is read from.
pub type Place = source(Source) | template(Path)

// A place, how often to read it, and the folders that a link on the way mustn't lead out of.
pub data Feed { place: Place, poll: Duration, fenced: Frozen<List<Path>> }

// Returns all the origins that this service could read.
pub fn feeds(config: Config, service: Service) -> Map<Origin, Feed> {
  claim every name, source in config.sources {
    result.get(:source(name)) is some(feed) and identical(feed.place, :source(source))
  }

  claim every origin, feed in result {
    if origin is :template(name) { feed.place is :template(path) and path.display() == name }
  }

  claim every _, feed in result { identical(feed.fenced.value, config.fenced_folders()) }

  fenced = Frozen.of(config.fenced_folders())
  var found = Map<Origin, Feed>()
  for name, source in config.sources {
    found[:source(name)] = Feed {
      place: :source(source),
      poll: (source.poll else config.poll).length,
      fenced,
    }
  }

  for _, path in service.files {
    found[:template(path.display())] = Feed {
      place: :template(path),
      poll: config.poll.length,
      fenced,
    }
  }

  found
}

pub type Fetched = contents(List<u8>) | failure(reason: Text)

pub fn fetch(place: Place, fenced: [Path]) -> Fetched {
  // A missing file isn't an empty one, and nor is an error page.
  claim if result is :contents(contents) {
    (any fences.read(path, _, _) returned whole {
      whole == contents and fences.is_from(path, contents)
    })
      or any web.send(_, _) returned :response(response) {
        response.status == 200 and response.body == contents
      }
  }

  // It reads this place and no other, and doesn't follow a redirect.
  claim never uses files except [fences.read]
  claim before fences.read(path, folders, _) {
    identical(folders, fenced) and match place {
      :template(template) => identical(path, template)
      :source(source) => source.file is some(file) and identical(path, file)
    }
  }

  claim before web.send(url, request) {
    place is :source(source)
      and source.url is some(address)
      and identical(url, config.url_of(address))
      and request.max_redirects == 0
      and not request.truncate_body
  }

  {
    match place {
      :template(path) => Fetched.contents(fences.read(path, fenced))
      :source(source) => if source.url is some(address) {
        download(config.url_of(address), source)
      } else {
        path = source.file else panic("a source has a file or a url")
        :contents(
          tasks.limit_waits(
            source.timeout.length,
            () => fences.read(path, fenced, source.max_bytes),
          )
        )
      }
    }
  } catch e {
    :failure(match e {
      io.Error(error) => error.unquoted()
      Escape(escape) => "the link {escape.link} leads out of {escape.folder}"
    })
  }
}

pub fn interpret(origin: Origin, fetched: Fetched) -> Reading {
  claim if fetched is :failure(_) { result is :unreachable(_) }
  claim if origin is :source(_) and result is :value(value) { value is :list(_) | :object(_) }

  // A source's value is what its contents say, and it has one whenever they can be parsed.
  claim if origin is :source(_) and fetched is :contents(contents) {
    if values.parse(contents) returns value {
      identical(result, :value(value))
    } else {
      result is :unreachable(_)
    }
  }

  contents = match fetched {
    :contents(contents) => contents
    :failure(reason) => return :unreachable(reason)
  }

  match origin {
    :source(_) => :value(values.parse(contents) catch e { return :unreachable(e.reason) })
    :template(_) => :value(:text(contents.utf8() else return :unreachable("it isn't UTF-8")))
  }
}

fn download(url: Url, source: Source) -> Fetched {
  request = web.Request {
    headers: [("accept", "application/json")],
    timeout: source.timeout.length,
    max_body: source.max_bytes,
    // Such a body may have been cut off, but then it isn't a whole list or object.
    allow_close_delimited: true,
  }

  match web.send(url, request) {
    :response(response) if response.status == 200 => :contents(response.body)
    :response(response) => :failure("it answered with status {response.status}")
    failure => :failure(failure.describe())
  }
}

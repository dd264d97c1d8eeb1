// Reads sources and templates from where they are.
import io
import ./config { Config }
import ./reader { Origin, Reading }
import ./values

// Where an origin is read from.
pub type Place = settings_file(Path) | template_file(Path)

pub fn places(config: Config) -> Map<Origin, Place> {
  var found = Map<Origin, Place>()
  for name, source in config.sources { found[:source(name)] = :settings_file(source.file) }
  for _, service in config.services {
    for _, path in service.files { found[:template(path.display())] = :template_file(path) }
  }

  found
}

// A file that's missing or damaged is unreachable.
pub fn read(place: Place) -> Reading {
  {
    Reading.value(match place {
      :settings_file(path) => values.parse(io.read(path))
      :template_file(path) => :text(io.read_text(path))
    })
  } catch e {
    match e {
      io.Error(error) => :unreachable(error.unquoted())
      values.NotSettings(error) => :unreachable(error.reason)
    }
  }
}

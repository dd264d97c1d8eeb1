// Renders a service's files from what its sources hold now.
import ./config { Config, Service }
import ./reader { Lacking, Origin, Reader, Reading }
import ./render { BadTemplate, Rendering }
import ./sources

// A service that's held keeps the files that it has.
pub type Outlook = rendered(Rendering) | held(reason: Text)

// Only rendering can tell which sources are needed, so this starts again each time it meets one.
pub fn survey(config: Config, service: Service) -> Outlook {
  places = sources.places(config)
  var readings = Map<Origin, Reading>()
  loop {
    var reader = Reader.new(readings)
    var rendering = render.render(
      service.layout(),
      Set.of(config.sources.keys()),
      edit reader,
    ) catch e {
      match e {
        BadTemplate(bad) => return :held("{bad.template}:{bad.mistake.line}: {bad.mistake.message}")
        Lacking(Lacking { origin }) => {
          if readings.get(origin) is some(:unreachable(reason)) {
            return :held("{origin} is unreachable: {reason}")
          }

          readings[origin] = sources.read(places[origin])
          continue
        }
      }
    }

    // Mending a wrong checker or health check has to give rejected files another try.
    rendering.inputs.outlines["the service's config"] = service.outline()
    return :rendered(rendering)
  }
}

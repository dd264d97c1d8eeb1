// Stages a service's new files in its workspace, and asks its checker about them.
import io
import ./commands { Verdict }
import ./config { Service }
import ./files
import ./render { FileSet }

fn staging_path(workspace: Path) -> Path { "{workspace}/staged" }

pub fn check(service: Service, workspace: Path, candidate: FileSet) -> Verdict {
  // It passes only if the service's checker exited with 0, when given a folder of these files.
  claim (result is :passed) == commands.has_succeeded()
  claim before commands.ask(words, _, _, _) {
    any files.stage(_, given, _) returned folder {
      identical(given, candidate)
        and words == service.check.map(word => word.replace(`{staged}`, folder))
    }
  }

  // Unchecked files go nowhere but the state folder.
  claim before files.stage(folder, _, _) { identical(folder, staging_path(workspace)) }
  claim before files.stage(_, _, with_modes) { with_modes == service.file_modes() }
  claim never uses files except [io.make_private_folders, files.stage, commands.ask]

  claim commands.ask called or io.make_private_folders failed _ or files.stage failed _

  staged = {
    io.make_private_folders(workspace)  // It may have been removed since the program started.
    files.stage(staging_path(workspace), candidate, service.file_modes())
  } catch e {
    return :undecided(e.unquoted())
  }

  words = service.check.map(word => word.replace(`{staged}`, staged))
  commands.ask(words, service.timeout.length, "{workspace}/check.log")
}

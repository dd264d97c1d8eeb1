// These tests run the real main on a simulated machine.
import server/scenarios { CommandResult, remove_file, run_command, write_file }

with scenarios

const config_text = `
  {
    "sources": {"app": {"file": "app.json"}, "unused": {"file": "nowhere.json"}},
    "services": {"web": {"folder": "etc", "files": {"web.conf": "web.tmpl"}}}
  }
  `

fn with_tool(scene: fn()) {
  files: [(Str, [u8])] = [
    ("confrender.json", config_text),
    ("app.json", `{"port": 80}`),
    ("web.tmpl", `listen {{ app.port }}`),
  ]
  scenarios.run(main, autostart: false, files: files, scene)
}

test "preview prints the files, and needs only the sources that they read" {
  with_tool(() => {
    expect run_command("preview web") == CommandResult { stdout: "listen 80" }
    write_file("confrender.json", config_text.replace(`"web.conf"`, `"a": "web.tmpl", "b/c"`))
    expect run_command("preview web").stdout == "==> a <==\nlisten 80==> b/c <==\nlisten 80"
  })
}

test "a file that's missing, blank or cut off is unreachable" {
  with_tool(() => {
    write_file("web.tmpl", `{{ app.port | default(1) }}`)
    if each<Str?>(none, "", "null", `{"port": 8`) is some(text) {
      write_file("app.json", text)
    } else {
      remove_file("app.json")
    }

    result = run_command("preview web")
    expect result.exit_code == 1 and result.stdout == ""
    expect result.stderr.starts_with("web: source app is unreachable: ")
  })
}

test "a mistake in a template is reported with its place" {
  with_tool(() => {
    write_file("web.tmpl", "\n" + `{{ ap.port }}`)
    expect run_command("preview web")
      == CommandResult { exit_code: 1, stderr: "web: web.tmpl:2: nothing is named ap\n" }
  })
}

test "a mistake in the config or the command line exits with 2" {
  with_tool(() => {
    expect run_command(each("preview other", "-c missing.json preview web", "")).exit_code == 2
    (from, to) = each(
      ("web.conf", "../web.conf"),
      ("web.conf", "/web.conf"),
      (`"unused"`, `"not"`),
      (`"folder"`, `"foldr"`),
      (`"web.conf": "web.tmpl"`, ""),
    )
    write_file("confrender.json", config_text.replace(from, to))
    expect run_command("preview web").exit_code == 2
  })
}

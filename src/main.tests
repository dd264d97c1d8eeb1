// These tests run the real main on a simulated machine.
import server/scenarios {
  CommandResult, PeerResponse, Peers, peer_address, remove_file, run_command, set_peer, write_file,
}
import ./world { Registry }

with scenarios, Peers = Registry { body: `{"hosts": ["a", "b"]}` }

const config_text = `
  {
    "sources": {"app": {"file": "app.json"}, "unused": {"file": "nowhere.json"}},
    "state_folder": "state",
    "services": {
      "web": {
        "folder": "etc", "files": {"web.conf": "web.tmpl"}, "check": ["true"], "reload": ["true"],
        "health": {"command": ["true"]}
      }
    }
  }
  `

fn with_tool(scene: fn()) {
  files: [(Str, [u8])] = [
    ("confrender.json", config_text),
    ("app.json", `{"port": 80}`),
    ("web.tmpl", `listen {{ app.port }}`),
  ]
  scenarios.run(main, autostart: false, files: files, scene)
}

test "preview prints the files, and needs only the sources that they read" {
  with_tool(() => {
    expect run_command("preview web") == CommandResult { stdout: "listen 80" }
    write_file("confrender.json", config_text.replace(`"web.conf"`, `"a": "web.tmpl", "b/c"`))
    expect run_command("preview web").stdout == "==> a <==\nlisten 80==> b/c <==\nlisten 80"
  })
}

test "preview sorts keys, keeps a number's spelling, and leaves out the lines of tags" {
  with_tool(() => {
    write_file(
      "app.json",
      `{"pools": {"west": {"weight": 1.50}, "east": {"weight": 0}, "north": {"weight": 2, "spare": true}}}`,
    )
    lines: [Str] = [
      `{# Keys come sorted. #}`,
      `{% for name, pool in app.pools %}`,
      `  {% if pool.spare %}`,
      `{{ loop.index }} {{ name }} spare`,
      `  {% elif pool.weight %}`,
      `{{ loop.index }} {{ name }} {{ pool.weight }}`,
      `  {% else %}`,
      `{{ loop.index }} {{ name }} off`,
      `  {% endif %}`,
      `{% endfor %}`,
      `{{ "{{" }} {{ app.port | default(80) }}`,
    ]
    write_file("web.tmpl", lines.join("\n") + "\n")
    expect run_command("preview web")
      == CommandResult { stdout: "1 east off\n2 north spare\n3 west 1.50\n\{\{ 80\n" }
  })
}

test "a source that's only in a branch that isn't taken may be missing" {
  with_tool(() => {
    files = `"main.conf": "web.tmpl", "parts/more.conf": "more.tmpl"`
    write_file("confrender.json", config_text.replace(`"web.conf": "web.tmpl"`, files))
    write_file("app.json", `{"port": 81, "use_spare": false}`)
    write_file("web.tmpl", `listen {{ app.port }}` + "\n")
    write_file(
      "more.tmpl",
      `{% if app.use_spare %}{{ unused.host }}{% else %}alone{% endif %}` + "\n",
    )
    expect run_command("preview web")
      == CommandResult { stdout: "==> main.conf <==\nlisten 81\n==> parts/more.conf <==\nalone\n" }
  })
}

test "preview prints nothing if a value is missing partway through" {
  with_tool(() => {
    write_file("web.tmpl", `listen {{ app.port }}` + "\n" + `root {{ app.root }}` + "\n")
    result = run_command("preview web")
    expect result.exit_code == 1 and result.stdout == "" and result.stderr.contains("web.tmpl:2")
  })
}

test "a file that's missing, blank or cut off is unreachable" {
  with_tool(() => {
    write_file("web.tmpl", `{{ app.port | default(1) }}`)
    if each<Str?>(none, "", "null", `{"port": 8`) is some(text) {
      write_file("app.json", text)
    } else {
      remove_file("app.json")
    }

    result = run_command("preview web")
    expect result.exit_code == 1 and result.stdout == ""
    expect result.stderr.starts_with("web: source app is unreachable: ")
  })
}

test "a mistake in a template is reported with its place" {
  with_tool(() => {
    write_file("web.tmpl", "\n" + `{{ ap.port }}`)
    expect run_command("preview web")
      == CommandResult { exit_code: 1, stderr: "web: web.tmpl:2: nothing is named ap\n" }
  })
}

test "a mistake in the config or the command line exits with 2" {
  with_tool(() => {
    expect run_command(each("preview other", "-c missing.json preview web", "")).exit_code == 2
    (from, to) = each(
      ("web.conf", "../web.conf"),
      ("web.conf", "/web.conf"),
      (`"unused"`, `"not"`),
      (`"folder"`, `"foldr"`),
      (`["true"]`, "[]"),
      (`"command": ["true"]`, ""),
      (`"file": "app.json"`, ""),
      (`"file": "app.json"`, `"file": "app.json", "url": "http://a"`),
      (`"file": "app.json"`, `"url": "ftp://a"`),
      (`"file": "app.json"`, `"url": "http://a", "timeout": "0s"`),
      (`"web.conf": "web.tmpl"`, ""),
    )
    write_file("confrender.json", config_text.replace(from, to))
    expect run_command("preview web").exit_code == 2
  })
}

fn with_endpoint(scene: fn()) {
  with_tool(() => {
    source = "\"url\": \"{peer_address("registry")}/hosts\", \"max_bytes\": 100"
    write_file("confrender.json", config_text.replace(`"file": "app.json"`, source))
    write_file("web.tmpl", `{% if app.hosts %}{{ app.hosts | join(",") }}{% else %}none{% endif %}`)
    scene()
  })
}

test "a source can be an endpoint, and may really be empty" {
  with_endpoint(() => {
    expect run_command("preview web") == CommandResult { stdout: "a,b" }
    Peers.body = `{}`
    expect run_command("preview web") == CommandResult { stdout: "none" }
  })
}

test "an endpoint that fails in any way is unreachable" {
  with_endpoint(() => {
    set_peer(
      "registry",
      each<PeerResponse>(
        :down,
        :drop,
        :stall,
        :status(204),
        :status(206),
        :status(302),
        :status(404),
        :status(500),
      ),
    )
    result = run_command("preview web")
    expect result.exit_code == 1 and result.stdout == ""
    expect result.stderr.starts_with("web: source app is unreachable: ")
  })
}

test "an answer that's blank, isn't JSON or is too large is unreachable" {
  with_endpoint(() => {
    Peers.body = each<Text>("", "<html>", `{}` + " ".repeat(99))
    expect run_command("preview web").stderr.starts_with("web: source app is unreachable: ")
  })
}

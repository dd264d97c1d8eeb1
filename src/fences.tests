// Tests that no link brings a file from outside a service's folder or the state folder.
import server/scenarios {
  CommandResult, becomes_true, consistently, main_host, run_command, start_command, wait,
  write_file,
}
import ./world {
  Services, World, edit_config, installed, link, link_pairs, set_words, with_services,
}

with scenarios, Services = World {}

// Both of these work as a source and as a template.
const secret = `{"web": "secret"}`
const harmless = `{"web": "a"}`

// In these, F is a folder, F/real/x and outside/x are harmless, and private/key is the secret.
// `links` has pairs of a link and its target.
table Layout       | path: Str                    | links: Str                      | is_read: Bool {
  no_link          | "F/real/x"                   | ""                              | true
  no_link_but_up   | "F/real/../../../outside/x"  | ""                              | true
  inside           | "F/t"                        | "F/t real/x"                    | true
  absolute_inside  | "F/t"                        | "F/t /here/F/real/x"            | true
  out_and_back     | "F/t"                        | "F/t ../../F/real/x"            | true
  folder_inside    | "F/d/x"                      | "F/d real"                      | true
  from_outside     | "t"                          | "t F/real/x"                    | true
  all_outside      | "t"                          | "t outside/x"                   | true
  longer_name      | "F2/t"                       | "F2/t ../../outside/x"          | true
  out              | "F/t"                        | "F/t ../../private/key"         | false
  absolute_out     | "/here/F/t"                  | "F/t /here/private/key"         | false
  deep_out         | "./F/real/t"                 | "F/real/t ../../../private/key" | false
  folder_out       | "F/d/key"                    | "F/d ../../private"             | false
  second_link_out  | "F/t"                        | "F/t u, F/u ../../private/key"  | false
  in_and_out       | "t"                          | "t F/u, F/u ../../private/key"  | false
  by_another_name  | "d/t"                        | "d F, F/t ../../private/key"    | false
  back_by_the_path | "F/d/F/real/x"               | "F/d ../.."                     | false
  up_after_a_link  | "F/real/d/../../private/key" | "F/real/d .."                   | false
  to_longer_name   | "F/t"                        | "F/t ../../F2/key"              | false
}

test "an input is unreachable exactly if a link on its way leads out of a fenced folder" {
  set_time_limit(120s)
  (layout, folder) = (each(Layout.all), each<Str>("etc/web", "etc/mail", "var/state"))
  is_template = each(true, false)
  with_services(["web", "mail"], () => {
    edit_config(`"state"`, `"var/state"`)
    for path in ["{folder}/real/x", "outside/x"] { write_file(path, harmless) }
    for path in ["private/key", "{folder}2/key"] { write_file(path, secret) }
    link_pairs(layout.links.replace("F", folder))
    edit_config(if is_template { "web.tmpl" } else { "app.json" }, layout.path.replace("F", folder))
    result = run_command("preview web")
    if layout.is_read {
      expect result.exit_code == 0
        and result.stdout.ends_with(if is_template { harmless } else { "a" })
    } else {
      expect result.exit_code == 1 and result.stdout == ""
      expect result.stderr.contains("is unreachable: the link /here/{folder}/")
    }
  })
}

test "a folder counts wherever it really is, and however it's spelled" {
  with_services(["web"], () => {
    main_host().edit_disk(disk => disk.ignores_case = true)
    write_file("private/key", secret)
    link("real/t", "../private/key")
    link("etc/web", "../real")
    edit_config("web.tmpl", each("etc/web/t", "real/t", "REAL/t"))
    expect run_command("once").stderr.contains("unreachable") and Services.events.is_empty()
  })
}

test "with one service's folder inside another's, a link has to stay in each that it's in" {
  with_services(["web", "mail"], () => {
    edit_config(`"folder": "etc/mail"`, `"folder": "etc"`)
    for path in ["etc/x", "etc/web/x"] { write_file(path, harmless) }
    link("etc/down", "web/x")
    link("etc/web/up", "../x")
    (path, exit_code) = each(("etc/down", 0), ("etc/web/up", 1))
    edit_config("app.json", path)
    expect run_command("preview web").exit_code == exit_code
  })
}

test "a link to nothing, or one that goes round in a circle, is unreachable" {
  with_services(["web"], () => {
    write_file("etc/web/x", harmless)
    link("etc/web/t", each("missing", "missing/../x", "t", "../../missing"))
    edit_config("app.json", "etc/web/t")
    expect run_command("preview web").stderr.starts_with("web: source app is unreachable: ")
  })
}

test "a link that's made while it runs holds the service until it's gone" {
  with_services(["web"], () => {
    write_file("private/key", secret)
    write_file("etc/web/t", "a")
    edit_config("web.tmpl", "etc/web/t")
    process = start_command("run")
    wait(5s)
    link("etc/web/t", "../../private/key")
    expect consistently(30s, () => installed("web") == "a")
    expect process.stderr().contains("web: template etc/web/t is unreachable")

    write_file("etc/web/u", "b")
    link("etc/web/t", "u")
    expect becomes_true(5s, () => Services.running["web"] == "b")
  })
}

test "a failing disk lets no link lead out" {
  with_services(["web"], () => {
    write_file("private/key", secret)
    link("etc/web/t", "../../private/key")
    link("t", "etc/web/t")
    edit_config("web.tmpl", "t")
    _ = simulate(() => run_command("once"))
    expect Services.events.is_empty() and installed("web") == "(none)"
  })
}

test "a path with no link leads to its own file, however it's spelled" {
  with_services(["web"], () => {
    folder = each<Str>("outside", "etc/web")
    write_file("{folder}/x", harmless)
    write_file("/{folder}/x", secret)
    spelling = each<Str>("F/x", "./F/x", ".//F/x", "././F//x", "../here/F/x", "//here/F/./x")
    edit_config("app.json", spelling.replace("F", folder))
    expect run_command("once").exit_code == 0 and installed("web") == "a"
  })
}

// How many places an idle run looks up in five polls, if each template's path begins like this.
fn idle_lookups(prefix: Str, services: Size) -> Int {
  names = List.filled_by(services, number => "s{number}")
  var lookups = 0
  with_services(names, () => {
    link("cur", "real")
    link("app/cur", "../real")
    link("etc/s0/cur", "real")
    for name in names {
      for folder in ["real", "etc/s0/real"] { write_file("{folder}/{name}.tmpl", "a") }
      edit_config("{name}.tmpl", "{prefix}/{name}.tmpl")
    }

    _ = start_command("run")
    wait(5500ms)
    expect names.all(name => installed(name) == "a")
    before = Disk.real_path.calls.size
    wait(5s)
    lookups = Disk.real_path.calls.size - before
  })

  lookups
}

test "however its template is reached, a service costs no more for having others beside it" {
  set_time_limit(120s)
  prefix = each<Str>("real", "cur", "app/cur", "app/../real", "/here/cur", "etc/s0/cur")
  expect idle_lookups(prefix, 20) <= 5 * idle_lookups(prefix, 4) * 5 / 4
}

test "a service's folder counts from the first read after it has been pointed somewhere else" {
  with_services(["web", "mail"], () => {
    write_file("private/key", secret)
    for folder in ["first", "second"] { write_file("{folder}/x", "a") }
    link("first/t", "x")
    link("second/t", "../private/key")
    link("etc/mail", "../first")
    edit_config("web.tmpl", "etc/mail/t")
    edit_config(`"sources"`, `"poll": "10ms", "quiet": "1ms", "sources"`)
    process = start_command("run")
    wait(2s + 1ms * each(0..12))
    link("etc/mail", "../second")
    wait(100ms)
    expect installed("web") == "a" and process.stderr().contains("leads out of /here/second")
  })
}

test "whatever fails while linked templates are read at once, none leads out, and the rest recover" {
  set_time_limit(120s)
  with_services(["web", "mail", "news"], () => {
    write_file("private/key", secret)
    link("etc/news/t", "../../private/key")
    link("cur", ".")
    edit_config("news.tmpl", "etc/news/t")
    for name in ["web", "mail"] { edit_config("{name}.tmpl", "cur/{name}.tmpl") }
    process = start_command("run")
    wait(4500ms)
    simulate(() => wait(1s))
    wait(5s)
    if process.exit_code() is not none { _ = start_command("run") }
    set_words("b", mail: "n")
    expect becomes_true(
      1m,
      () => Services.running["web"] == "b" and Services.running["mail"] == "n",
    )
    expect installed("news") == "(none)"
  })
}

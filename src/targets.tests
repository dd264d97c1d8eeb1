// Tests that no file with another use is overwritten or deleted, however its path is spelled.
import file_details
import io
import server/scenarios { kill, main_host, read_file, run_command, start_command, wait, write_file }
import ./world {
  Services, World, edit_config, expect_refusal, installed, link, link_pairs, set_words,
  with_services,
}

with scenarios, Services = World {}

// Makes etc/web/link a second name for the folder etc/web/real.
fn add_link() {
  io.make_folders("etc/web/real")
  link("etc/web/link", "real")
}

fn add_file(service: Str, name: Str) {
  first = "\"main.conf\": \"{service}.tmpl\""
  edit_config(first, "{first}, \"{name}\": \"{service}.tmpl\"")
}

fn add_source(path: Str) {
  edit_config(`"sources": {`, "\"sources\": \{\"other\": \{\"file\": \"{path}\"\}, ")
}

test "it won't start if a file would overwrite a source that isn't there yet" {
  with_services(["web"], () => {
    add_source("etc/web/main.conf")
    result = run_command("once")
    expect result.exit_code == 2 and result.stderr.contains("the source other")
    expect read_file("etc/web/main.conf") is none
  })
}

test "it won't start if a file would overwrite a source through a linked folder" {
  with_services(["web"], () => {
    add_link()
    write_file("etc/web/real/x", "[]")
    add_source("etc/web/real/x")
    add_file("web", "link/x")
    expect run_command("once").exit_code == 2 and read_file("etc/web/real/x") == "[]"
  })
}

test "it won't start with a source in a service's part of the state folder" {
  with_services(["web"], () => {
    path = each("state/web/staged/app.json", "state/web/check.log")
    write_file(path, `{"web": "a"}`)
    edit_config("app.json", path)
    expect_refusal([path])
    expect read_file(path) == `{"web": "a"}` and installed("web") == "(none)"
  })
}

test "it won't start if a source is a link to a file that it has yet to render" {
  with_services(["web"], () => {
    link("link.json", "etc/web/main.conf")
    add_source("link.json")
    expect_refusal(["link.json"])
    expect installed("web") == "(none)"
  })
}

test "it won't start if a command's output would go to a hard link to an input" {
  with_services(["web"], () => {
    path: Path = each<Path>("app.json", "web.tmpl", "confrender.json")
    contents = read_file(path.display())
    io.make_private_folders("state/web")
    file_details.make_hard_link(path, "state/web/check.log")
    expect_refusal([path.display()])
    expect read_file(path.display()) == contents
  })
}

test "it won't start if an unfinished change would roll back a file that's now a source" {
  with_services(["web"], () => {
    add_file("web", "old.json")
    set_words("sick")
    _ = start_command("once")
    wait(500ms)
    kill()
    edit_config(`, "old.json": "web.tmpl"`, "")
    write_file("etc/web/old.json", "[]")
    add_source("etc/web/old.json")
    expect_refusal(["etc/web/old.json"])
    expect read_file("etc/web/old.json") == "[]"
  })
}

// Ways to name a file. `real_name` is where it is in etc/web, and new/ may not exist yet.
table Spelling | folder: Str     | name: Str    | real_name: Str {
  top          | "etc/web"       | "x"          | "x"
  direct       | "etc/web"       | "real/x"     | "real/x"
  linked       | "etc/web"       | "link/x"     | "real/x"
  from_above   | "./etc"         | "web/link/x" | "real/x"
  from_inside  | "etc/web/real"  | "x"          | "real/x"
  from_link    | "etc/web/link/" | "x"          | "real/x"
  below        | "etc/web"       | "real/new/x" | "real/new/x"
  below_link   | "etc/web"       | "link/new/x" | "real/new/x"
}

fn Spelling.path(self) -> Text { "{@folder.trim_suffix("/")}/{@name}" }

type Use = source | template | file

const service_config = `
  {
    "folder": "FOLDER", "files": {"NAME": "TEMPLATE"},
    "check": ["no"], "reload": ["no"], "health": {"command": ["no"]}
  }
  `

fn service_text(folder: Str, name: Str, template: Str) -> Text {
  service_config.replace("FOLDER", folder).replace("NAME", name).replace("TEMPLATE", template)
}

test "it starts exactly if a file and another use are in different places" {
  (target, other) = (each(Spelling.all), each(Spelling.all))
  (use, does_exist) = (each(Use.all), each(true, false))
  with_services([], () => {
    add_link()
    if does_exist { write_file("etc/web/{other.real_name}", "\{\{") }

    // No template can be rendered, so a run that starts does nothing, and exits with 1.
    first = service_text(target.folder, target.name, "none.tmpl")
    second = match use {
      :source => service_text("elsewhere", "x", "none.tmpl")
      :template => service_text("elsewhere", "x", other.path())
      :file => service_text(other.folder, other.name, "none.tmpl")
    }

    edit_config(`"services": {`, "\"services\": \{\"first\": {first}, \"second\": {second}")
    if use is :source { add_source(other.path()) }
    result = run_command("once")
    expect result.exit_code == if target.real_name == other.real_name { 2 } else { 1 }
    expect result.stderr.contains("would overwrite") == (target.real_name == other.real_name)
  })
}

// Where an input may really be. `is_taken` says that the renderer writes there, or may.
table Place      | folder: Str            | name: Str   | is_taken: Bool {
  rendered       | "etc/web"              | "main.conf" | true
  rendered_below | "etc/web/parts"        | "more.conf" | true
  workspace      | "state"                | "web"       | true
  record         | "state/web"            | "record"    | true
  output         | "state/web"            | "check.log" | true
  staged         | "state/web/staged"     | "x"         | true
  unused         | "state/web/deep/below" | "x"         | true
  beside_files   | "etc/web/parts"        | "x"         | false
  in_state       | "state"                | "x"         | false
  longer_name    | "state/web2/staged"    | "x"         | false
  elsewhere      | "data"                 | "main.conf" | false
}

// Ways to reach FOLDER/NAME. `links` has pairs of a link and its target.
table Way       | path: Str              | links: Str {
  direct        | "FOLDER/NAME"          | ""
  roundabout    | "./in/..//FOLDER/NAME" | ""
  absolute      | "/here/FOLDER/NAME"    | ""
  link          | "in/a"                 | "in/a ../FOLDER/NAME"
  absolute_link | "in/a"                 | "in/a /here/FOLDER/NAME"
  two_links     | "a"                    | "a in/b, in/b ../FOLDER/NAME"
  linked_folder | "in/a/NAME"            | "in/a ../FOLDER"
  up            | "a/../../FOLDER/NAME"  | "a in/sub"
}

// Makes the links that this way needs, and returns a path that leads to the place.
fn Way.path_to(self, place: Place) -> Text {
  io.make_folders("in/sub")
  link_pairs(place.fill_in(@links))
  place.fill_in(@path)
}

fn Place.fill_in(self, text: Str) -> Text { text.replace("FOLDER", @folder).replace("NAME", @name) }

test "an input is never touched, and it starts exactly if the input's place is free" {
  set_time_limit(120s)
  (place, way) = (each(Place.all), each(Way.all))
  (is_template, does_exist) = (each(true, false), each(true, false))
  with_services(["web"], () => {
    (real, path) = ("{place.folder}/{place.name}", way.path_to(place))
    if does_exist { write_file(real, `{{`) }  // As a template it's broken, so idle runs nothing.
    if is_template {
      edit_config(`"services": {`, `"services": {"idle": ` + service_text("idle", "x", path) + ",")
    } else {
      add_source(path)
    }

    result = run_command("once")
    expect read_file(real) == if does_exist { `{{` } else { none }
    expect (result.exit_code == 2) == place.is_taken
    if place.is_taken {
      expect result.stderr.contains(path) and Services.events.is_empty()
    }

    if not place.is_taken { expect installed("web") == "a" }
  })
}

test "a link on the way to an input is as safe as the input" {
  with_services(["web"], () => {
    place = each(Place.all.filter(place => place is not :workspace))
    link(place.fill_in("FOLDER/NAME"), "/here/app.json")
    link("a", place.fill_in("FOLDER/NAME"))
    add_source("a")
    result = run_command("once")
    expect (result.exit_code == 2 and result.stderr.contains("the source other")) == place.is_taken
    expect io.read_text("a") == read_file("app.json")
  })
}

test "the state folder and a service's part of it count wherever they really are" {
  with_services(["web"], () => {
    write_file("real/part/staged/app.json", `{"web": "a"}`)
    link("state", "real")
    link("real/web", "part")
    path = "{each("real", "state")}/{each("part", "web")}/staged/app.json"
    edit_config("app.json", path)
    expect_refusal([path])
  })
}

test "on a disk that ignores case, so does the check" {
  with_services(["web"], () => {
    main_host().edit_disk(disk => disk.ignores_case = true)
    path = each("state/web/check.log", "etc/web/main.conf")
    write_file(path, "[]")
    add_source(path.upper_ascii())
    expect_refusal([path.upper_ascii()])
  })
}

test "it won't start with its config in a service's part of the state folder" {
  with_services(["web"], () => {
    path = each(Way.all).path_to(:staged)
    write_file("state/web/staged/x", read_file("confrender.json") else panic("there's a config"))
    result = run_command("--config {path} once")
    expect result.exit_code == 2 and result.stderr.contains(path)
    expect read_file("state/web/staged/x") == read_file("confrender.json")
  })
}

test "links that go round in a circle are harmless" {
  with_services(["web"], () => {
    link_pairs("a b, b a")
    add_source(each("a", "a/x"))
    expect run_command("once").exit_code == 0
  })
}

test "a failing disk hides no link from the check" {
  with_services(["web"], () => {
    write_file("state/web/staged/x", "[]")
    add_source(Way.two_links.path_to(:staged))
    _ = simulate(() => run_command("once"))
    expect read_file("state/web/staged/x") == "[]" and Services.events.is_empty()
  })
}

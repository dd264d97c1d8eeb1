// Tests that no rendered file overwrites a file that has another use, however its path is spelled.
import file_details
import io
import server/scenarios { read_file, run_command, write_file }
import ./world { Services, World, edit_config, with_services }

with scenarios, Services = World {}

// Makes etc/web/link a second name for the folder etc/web/real.
fn add_link() {
  io.make_folders("etc/web/real")
  file_details.make_symlink("real", "etc/web/link")
}

fn add_file(service: Str, name: Str) {
  first = "\"main.conf\": \"{service}.tmpl\""
  edit_config(first, "{first}, \"{name}\": \"{service}.tmpl\"")
}

fn add_source(path: Str) {
  edit_config(`"sources": {`, "\"sources\": \{\"other\": \{\"file\": \"{path}\"\}, ")
}

test "it won't start if a file would overwrite a source that isn't there yet" {
  with_services(["web"], () => {
    add_source("etc/web/main.conf")
    result = run_command("once")
    expect result.exit_code == 2 and result.stderr.contains("the source other")
    expect read_file("etc/web/main.conf") is none
  })
}

test "it won't start if a file would overwrite a source through a linked folder" {
  with_services(["web"], () => {
    add_link()
    write_file("etc/web/real/x", "[]")
    add_source("etc/web/real/x")
    add_file("web", "link/x")
    expect run_command("once").exit_code == 2 and read_file("etc/web/real/x") == "[]"
  })
}

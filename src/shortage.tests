// Tests of reloads and probes that can't start, for lack of open files, processes or memory.
import system { FsError }
import server/scenarios {
  becomes_true, kill, main_host, read_file, run_command, set_disk_fault, start_command, wait,
}
import ./world { Services, World, edit_config, installed, set_words, use_health_url, with_settled }

with scenarios, Services = World {}

// Runs a scene in which web is running on "a", and the next run will try "b". It's checked for a
// second, and then has a second before its first probe.
fn with_timed_check(scene: fn()) {
  with_settled(["web"], () => {
    edit_config(`"sources"`, `"retry": "5s", "sources"`)
    Services.delays["check web"] = 1s
    set_words("b")
    scene()
  })
}

fn refuse_starts(count: Int, cause: FsError) {
  for _ in 0..count { Exec.spawn.answer_next(:failed(cause)) }
}

// That's for open files, processes and memory.
const shortages: List<FsError> = [:too_many, :busy, :other]

test "a reload that can't start for lack of resources is tried again, even after a restart" {
  with_timed_check(() => {
    command = each("once", "run")
    process = start_command(command)
    wait(if command == "run" { 2500ms } else { 500ms })
    refuse_starts(1, each(shortages))
    wait(2s)
    expect process.stderr().contains("reload couldn't be started")
    if command == "once" {
      expect process.exit_code() == 1 and run_command("once").exit_code == 0
    }

    wait(10s)
    expect installed("web") == "b" and Services.events == ["check web b", "reload web b"]
  })
}

// A check of three seconds has seven probes.
const probes = 7

test "if its probes can't start, a change is undone in time, and tried again" {
  with_timed_check(() => {
    process = start_command("once")
    wait(1500ms)
    refuse_starts(probes, each(shortages))
    expect process.wait_for_exit(3500ms + 2s) == 1
    expect installed("web") == "a" and Services.running["web"] == "a"
    expect run_command("once").exit_code == 0 and Services.running["web"] == "b"
  })
}

test "so it is if there's no socket for a URL" {
  with_timed_check(() => {
    use_health_url()
    for _ in 0..probes { Net.connect.answer_next(:too_many) }
    expect run_command("once").exit_code == 1 and Services.running["web"] == "a"
    expect run_command("once").exit_code == 0 and Services.running["web"] == "b"
  })
}

test "a program that's missing, or may not be run, still counts as a failure" {
  with_timed_check(() => {
    process = start_command("once")
    (time, count) = each((500ms, 1), (1500ms, probes))
    wait(time)
    refuse_starts(count, each<FsError>(:missing, :denied))
    expect process.wait_for_exit(1m) == 1 and Services.running["web"] == "a"
    expect run_command("once").stderr.contains("these files were rejected")
  })
}

// In half seconds, which spans a trial.
type Lateness = Int where 0 <= it <= 10
type Count = Int where 1 <= it <= 9
type Cause = FsError where shortages.has(it)

// So many starts are refused from some time in a run, which may be killed some time after that.
data Shortage { begins: Lateness, starts: Count, cause: Cause, kill: Lateness? }
type Shortages = List<Shortage> where it.size <= 3

test "whenever resources run short, good files are never rejected" (
  runs: Shortages,
  warm_up: Lateness,
) {
  with_timed_check(() => {
    Services.warm_up = 400ms * warm_up  // So some probes may really fail.
    for shortage in runs {
      process = start_command("once")
      wait(500ms * shortage.begins)
      refuse_starts(shortage.starts, shortage.cause)
      if shortage.kill is some(lateness) { wait(500ms * lateness) } else { wait(10s) }
      kill()
      expect not process.stderr().contains("rolled back")
    }

    // Each run that fails uses up a refusal.
    var left = runs.sum(shortage => shortage.starts)
    while run_command("once").exit_code != 0 {
      expect left > 0
      left -= 1
    }

    expect installed("web") == "b" and Services.running["web"] == "b"
  })
}

test "a kill while a change is being undone rejects nothing" {
  with_timed_check(() => {
    set_disk_fault(:slow(50ms))
    process = start_command("once")
    expect becomes_true(1m, () => Services.running["web"] == "b")
    refuse_starts(probes, :too_many)
    expect becomes_true(1m, () => process.stderr().contains("couldn't be started"))
    wait(50ms * each(0..20))
    kill()
    _ = run_command("once")
    expect installed("web") == "b" and Services.running["web"] == "b"
  })
}

test "a change isn't undone while there's no open file to record that with" {
  with_timed_check(() => {
    process = start_command("once")
    wait(1500ms)
    refuse_starts(probes, :too_many)
    for _ in 0..2 { Disk.draft.answer_next(:failed(:too_many)) }
    expect process.wait_for_exit(1m) == 1
    expect process.stderr().count("state/web/record: too many files are open") == 2
    expect run_command("once").exit_code == 0
    expect Services.events == ["check web b", "reload web b"]
  })
}

test "it's undone in time on a disk that refuses the record, or is slow" {
  with_timed_check(() => {
    process = start_command("once")
    wait(1500ms)
    refuse_starts(probes, :busy)
    if each(true, false) {
      main_host().edit_disk(disk => disk.denied = ["state/web/record"])
    } else {
      set_disk_fault(:slow(200ms))
    }

    wait(Services.reloaded["web"] + 4s + 2s - Clock.monotonic())
    expect read_file("etc/web/main.conf") == "a"
    expect process.wait_for_exit(1m) == 1
  })
}

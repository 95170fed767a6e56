// Runs that save sheets in the same folder take turns.
import io
import server/scenarios { run_command }
import ../machine { file_names, on_machine }
import ../main { small_wall, with_tool }

test "two runs at once leave one run's sheets" with scenarios {
  with_tool(() => {
    scenarios.check_concurrent(
      "{small_wall} --out wall.svg",
      "{small_wall} --theme dark --out wall.svg",
    )
  })
}

test "a run with --clean takes turns with one that saves a larger wall" with scenarios {
  set_time_limit(120s)
  smaller = "--count 9 --cell-size 1 --top 0 --paper a4 --out wall.svg --clean"
  larger = "{small_wall} --out wall.svg {each("", "--clean")}"
  (first, second) = each((smaller, larger), (larger, smaller))
  with_tool(() => {
    scenarios.write_file("wall-r99-c20.svg", "old")
    scenarios.check_concurrent(first, second)
  })
}

fn waiting_in(folder: Str) -> Text {
  "primewall: waiting for another run that is saving sheets in {folder}\n"
}

test "a run that's held up by a suspended one says so, and Ctrl-C stops it" with scenarios {
  with_tool(() => {
    scenarios.write_file("term/notes.txt", "old")
    scenarios.set_disk_fault(:slow(1s))
    suspended = scenarios.start_command("{small_wall} --out term/wall.svg")
    scenarios.wait(500ms)
    suspended.signal(:stop)

    waiting = scenarios.start_command("{small_wall} --out term/other.svg")
    scenarios.wait(15s)
    expect waiting.stderr() == waiting_in("term") and waiting.exit_code() is none
    waiting.signal(:int)
    expect waiting.wait_for_exit(1s) == 130 and waiting.stdout() == ""

    suspended.signal(:cont)
    expect suspended.wait_for_exit(30s) == 0 and suspended.stderr() == ""
    expect not file_names().any(name => name.contains("other"))
  })
}

test "however long it waits, a run says just that, once and in time, and then saves"
    with scenarios {
  set_time_limit(120s)
  held_for = each(11s, 25s, 130m, 9s, 1s, 0s)
  folders: List<Path> = [".", "term", "/here/café"]
  path = each(folders)
  folder = path.display()
  prefix = if folder == "." { "" } else { "{folder}/" }
  with_tool(() => {
    scenarios.write_file("{prefix}notes.txt", "old")
    command = "{small_wall} --out {prefix}wall.svg"
    alone = run_command(command)
    expect (alone.exit_code, alone.stderr) == (0, "")

    // This takes the turn, as a run that's saving does.
    waiting = on_machine(() => {
      _turn = io.lock("{path}/")
      started = scenarios.start_command(command)
      scenarios.wait(min(held_for, 10s))
      if held_for >= 10s { expect started.stderr() == waiting_in(folder) }
      scenarios.wait(held_for - min(held_for, 10s))
      expect started.exit_code() is none
      started
    })

    expect waiting.wait_for_exit(10s) == 0 and waiting.stdout() == alone.stdout
    expect waiting.stderr() == if held_for > 2s { waiting_in(folder) } else { "" }
  })
}

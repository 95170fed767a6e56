// Stopping a save with Ctrl-C or another signal.
import unix { SignalKind }
import server/scenarios { read_file_bytes, run_command }
import ../machine { file_names, files_in }
import ../main { each_format, small_wall, with_tool }

test "whenever a signal comes, it leaves one whole picture and no other file" with scenarios {
  command = "--count 100 --cell-size 2 --format {each_format()} --out wall"
  signal = each(SignalKind.int, SignalKind.term, SignalKind.hup)
  delay = each(0ms, 500ms, 1500ms)
  with_tool(() => {
    expect run_command(command).exit_code == 0
    whole = read_file_bytes("wall")
    scenarios.write_file("wall", "old")

    // A save syncs the picture and then its folder, so it now takes two seconds.
    scenarios.set_disk_fault(:slow(1s), optional: true)
    running = scenarios.start_command(command)
    scenarios.wait(delay)
    running.signal(signal)
    expect running.wait_for_exit(10s) == Int(signal.exit_code())
    expect file_names() == ["wall"]
    expect read_file_bytes("wall") == whole or scenarios.read_file("wall") == "old"
  })
}

test "whenever signals come, they leave the old sheets and leftovers, or just the new sheets"
    with scenarios {
  (format, cleans) = (each_format(), each(false, true))
  signal = each(SignalKind.int, SignalKind.term, SignalKind.hup)
  is_impatient = each(false, true)  // If so, a Ctrl-C follows the signal.
  command = "{small_wall} --out term/wall.{format} {if cleans { "--clean" } else { "" }}"
  leftovers: List<Text> = if cleans { ["term/wall-r99-c20.{format}"] } else { [] }
  with_tool(() => {
    scenarios.write_file("term/notes.txt", "old")
    expect run_command(command).exit_code == 0
    new_set = files_in("term")
    old_set = (new_set.map(file => file.0) + leftovers).map(name => (name, copy "old".bytes))
    var outcomes = Set<Bool>()

    // Each sync now takes a second, so the first signal comes after each of them in turn.
    scenarios.set_disk_fault(:slow(1s))
    for seconds in 0..20 {
      for (name, contents) in old_set { scenarios.write_file(name, contents) }
      running = scenarios.start_command(command)
      scenarios.wait(1s * seconds + 500ms)
      if running.exit_code() is not none { break }

      running.signal(signal)
      scenarios.wait(300ms)
      if is_impatient and running.exit_code() is none { running.signal(:int) }
      expect running.wait_for_exit(30s) == Int(signal.exit_code()) and running.stdout() == ""
      expect files_in("term") == old_set or files_in("term") == new_set
      outcomes.add(files_in("term") == new_set)
    }

    expect outcomes.size == 2
  })
}

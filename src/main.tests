// These tests run the real main on a simulated machine.
import file_details
import sim
import unix { SignalKind }
import server/scenarios { CommandResult, read_file_bytes, run_command }
import ./machine { file_names, files_in, hidden_folder_in, on_machine, saved_text, write_files }

pub fn with_tool(scene: fn()) { scenarios.run(main, autostart: false, scene) }

// Makes the test try each format, by its name.
pub fn each_format() -> Text { each(Format.all).name }

pub fn refusal(message: Str) -> CommandResult {
  CommandResult { exit_code: 2, stderr: "primewall: {message} (see --help)\n" }
}

pub const euler = "--start 41 --count 1600 --layout triangle --top 2"
pub const euler_report = """
  41 to 1,640 in a triangle: 247 of 1,600 prime.
  The richest rays of at least 20 cells:

  #  Formula        n        Direction  Primes    Richness      Surprise
  1  n² + n + 41    0 to 39  down       40 of 40  5.61 × usual  12.30
  2  n² + 13n + 89  0 to 33  down       21 of 34  3.76 × usual  6.52

  """

// For `--count 100 --top 1`.
pub const hundred_report = """
  1 to 100 in a square spiral: 25 of 100 prime.
  The richest rays of at least 3 cells:

  #  Formula        n       Direction   Primes  Richness      Surprise
  1  4n² + 12n + 7  0 to 3  down-right  4 of 4  3.03 × usual  2.33

  """

// For the default options.
pub const million_report = """
  1 to 1,000,000 in a square spiral: 78,498 of 1,000,000 prime.
  The richest rays of at least 250 cells:

  #  Formula               n         Direction   Primes      Richness      Surprise
  1  4n² + 158n + 1601     0 to 480  up-right    272 of 481  6.71 × usual  36.34
  2  4n² + 162n + 1681     0 to 479  down-left   270 of 480  6.67 × usual  36.09
  3  4n² + 648n + 26407    0 to 418  up-left     227 of 419  6.74 × usual  33.30
  4  4n² + 228n + 3307     0 to 471  down-right  235 of 472  5.96 × usual  31.16
  5  4n² + 1596n + 158803  0 to 300  down-right  163 of 301  7.05 × usual  29.08

  """

// The size of the wall for `--count 100 --top 1 --paper a4`.
pub const one_sheet = "1 across and 1 down on a4: 190 × 230 mm, with cells 17.46 mm wide.\n"

// A wall of several sheets that is quick to draw.
pub const small_wall = "--count 9 --cell-size 1 --top 0 --paper a4 --across 3"

test "it prints the formulas of the most surprising rays" with scenarios {
  with_tool(() => {
    expect run_command(euler) == CommandResult { stdout: euler_report }
    expect not run_command("{euler} --min-length 35").stdout.contains("n² + 13n + 89")
    expect run_command("--start 2 --count 1").stdout
      == "2 to 2 in a square spiral: 1 of 1 prime.\nNo rays of at least 3 cells were ranked.\n"
  })
}

test "a ray with more primes can come before a richer one" with scenarios {
  with_tool(() => {
    expect run_command("--start 41 --count 2500") == CommandResult {
      stdout: """
        41 to 2,540 in a square spiral: 359 of 2,500 prime.
        The richest rays of at least 13 cells:

        #  Formula          n        Direction   Primes    Richness      Surprise
        1  4n² - 2n + 41    0 to 25  up-right    24 of 26  5.39 × usual  9.26
        2  4n² + 2n + 41    0 to 24  down-left   23 of 25  5.40 × usual  9.08
        3  4n² + 16n + 53   0 to 23  up-left     19 of 24  4.87 × usual  7.64
        4  4n² + 68n + 347  0 to 16  down-right  14 of 17  5.69 × usual  7.36
        5  4n² + 52n + 197  0 to 18  down-right  12 of 19  4.22 × usual  5.43

        """,
    }
  })
}

test "a short, lucky ray doesn't beat a real streak" with scenarios {
  with_tool(() => {
    expect run_command("--start 41 --min-length 3 --top 3") == CommandResult {
      stdout: """
        41 to 1,000,040 in a square spiral: 78,490 of 1,000,000 prime.
        The richest rays of at least 3 cells:

        #  Formula             n         Direction  Primes      Richness      Surprise
        1  4n² - 2n + 41       0 to 500  up-right   292 of 501  6.60 × usual  37.26
        2  4n² + 2n + 41       0 to 499  down-left  290 of 500  6.58 × usual  37.06
        3  4n² + 488n + 15047  0 to 438  up-left    238 of 439  6.66 × usual  33.85

        """,
    }

    expect run_command("--layout hex --count 331 --top 3") == CommandResult {
      stdout: """
        1 to 331 in a hexagonal spiral: 67 of 331 prime.
        The richest rays of at least 5 cells:

        #  Formula          n        Direction  Primes   Richness      Surprise
        1  3n² + 3n + 1     0 to 10  right      7 of 11  2.76 × usual  2.81
        2  3n² + 13n + 13   0 to 8   down-left  6 of 9   2.82 × usual  2.66
        3  3n² + 35n + 109  0 to 4   up-left    3 of 5   3.12 × usual  2.08

        """,
    }
  })
}

test "rays that tie for surprise are printed in order of their first numbers" with scenarios {
  with_tool(() => {
    expect run_command("--start 1000000000000 --count 200 --min-length 3 --top 6")
      == CommandResult {
        stdout: """
          1,000,000,000,000 to 1,000,000,000,199 in a square spiral: 10 of 200 prime.
          The richest rays of at least 3 cells:

          #  Formula                    n       Direction   Primes  Richness       Surprise
          1  4n² + 30n + 1000000000063  0 to 3  up-right    2 of 4  13.82 × usual  4.88
          2  4n² + 16n + 1000000000013  0 to 5  up-left     2 of 6  9.21 × usual   3.83
          3  4n² + 4n + 1000000000001   0 to 6  down-right  2 of 7  7.89 × usual   3.47
          4  4n² + 36n + 1000000000089  0 to 2  down-right  1 of 3  9.21 × usual   2.71
          5  4n² + 40n + 1000000000091  0 to 2  up-left     1 of 3  9.21 × usual   2.71
          6  4n² + 28n + 1000000000043  0 to 3  down-right  1 of 4  6.91 × usual   2.25

          """,
      }
  })
}

test "numbers that are out of range are refused" with scenarios {
  with_tool(() => {
    expect run_command("--start -1") == refusal("--start must be at least 0")
    expect run_command("--count 0") == refusal("--count must be at least 1")
    too_wide = refusal("the chart would be over 4194304 pixels wide")
    expect run_command("--count 9223372036854775804") == too_wide
    expect run_command("--count 9223372036854775804 --layout hex") == too_wide
    expect run_command("--cell-size 9223372036854775807 --out wall.ppm") == too_wide
    expect run_command("--min-length 2") == refusal("--min-length must be at least 3")
    expect run_command("--start 9223372036854775800 --count 6")
      == refusal("the range goes past 9,223,372,036,854,775,804")
  })
}

test "--help says which names need a --format, and lists the options for sheets" with scenarios {
  with_tool(() => {
    help = run_command("--help").stdout
    expect help.contains("must end in .svg or .ppm")
    expect ["--paper", "letter", "--across", "--theme", "light"].all(word => help.contains(word))
    expect help.contains("\n  --clean ")
  })
}

test "whenever a signal comes, it leaves one whole picture and no other file" with scenarios {
  command = "--count 100 --cell-size 2 --format {each_format()} --out wall"
  signal = each(SignalKind.int, SignalKind.term, SignalKind.hup)
  delay = each(0ms, 500ms, 1500ms)
  with_tool(() => {
    expect run_command(command).exit_code == 0
    whole = read_file_bytes("wall")
    scenarios.write_file("wall", "old")

    // A save syncs the picture and then its folder, so it now takes two seconds.
    scenarios.set_disk_fault(:slow(1s), optional: true)
    running = scenarios.start_command(command)
    scenarios.wait(delay)
    running.signal(signal)
    expect running.wait_for_exit(10s) == Int(signal.exit_code())
    expect file_names() == ["wall"]
    expect read_file_bytes("wall") == whole or scenarios.read_file("wall") == "old"
  })
}

test "whenever signals come, they leave the old sheets and leftovers, or just the new sheets"
    with scenarios {
  (format, cleans) = (each_format(), each(false, true))
  signal = each(SignalKind.int, SignalKind.term, SignalKind.hup)
  is_impatient = each(false, true)  // If so, a Ctrl-C follows the signal.
  command = "{small_wall} --out term/wall.{format} {if cleans { "--clean" } else { "" }}"
  leftovers: List<Text> = if cleans { ["term/wall-r99-c20.{format}"] } else { [] }
  with_tool(() => {
    scenarios.write_file("term/notes.txt", "old")
    expect run_command(command).exit_code == 0
    new_set = files_in("term")
    old_set = (new_set.map(file => file.0) + leftovers).map(name => (name, copy "old".bytes))
    var outcomes = Set<Bool>()

    // Each sync now takes a second, so the first signal comes after each of them in turn.
    scenarios.set_disk_fault(:slow(1s))
    for seconds in 0..20 {
      for (name, contents) in old_set { scenarios.write_file(name, contents) }
      running = scenarios.start_command(command)
      scenarios.wait(1s * seconds + 500ms)
      if running.exit_code() is not none { break }

      running.signal(signal)
      scenarios.wait(300ms)
      if is_impatient and running.exit_code() is none { running.signal(:int) }
      expect running.wait_for_exit(30s) == Int(signal.exit_code()) and running.stdout() == ""
      expect files_in("term") == old_set or files_in("term") == new_set
      outcomes.add(files_in("term") == new_set)
    }

    expect outcomes.size == 2
  })
}

test "two runs at once leave one run's sheets" with scenarios {
  with_tool(() => {
    scenarios.check_concurrent(
      "{small_wall} --out wall.svg",
      "{small_wall} --theme dark --out wall.svg",
    )
  })
}

test "--clean removes the 16 sheets that a larger wall left, and then finds none" with scenarios {
  set_time_limit(120s)
  with_tool(() => {
    larger = "5 across and 5 down on a4: 947 × 1,181 mm, with cells 0.82 mm wide."
    expect run_command("--paper a4 --across 5 --out wall.svg")
      == CommandResult { stdout: "{million_report}\n{larger}\n" }

    size = "3 across and 3 down on a4: 570 × 711 mm, with cells 0.49 mm wide."
    for count in [16, 0] {
      expect run_command("--paper a4 --across 3 --out wall.svg --clean")
        == CommandResult { stdout: "{million_report}\n{size}\nRemoved {count} leftover sheets.\n" }

      expect file_names().size == 9
      for row in 1..=3 {
        for column in 1..=3 {
          expect saved_text("wall-r0{row}-c0{column}.svg").contains(">row {row} of 3, ")
        }
      }
    }
  })
}

test "--clean keeps every name that's only like a sheet's" with scenarios {
  kept = [
    "wall.svg", "wall-r4-c1.svg", "wall-r00-c01.svg", "wall-r02-c00.svg", "wall-r01-c21.svg",
    "wall-r100-c01.svg", "wall-r04-c01.ppm", "wall-r04-c01.svg.bak", "big-wall-r04-c01.svg",
    "Wall-r05-c01.svg", "wall-r06-c01.SVG", "wall-R07-C01.svg", "wall-r+8-c01.svg",
  ]
  with_tool(() => {
    write_files(kept, "keep\n")
    write_files(["wall-r01-c01.svg", "wall-r99-c20.svg"], "old\n")
    size = "1 across and 1 down on a4: 190 × 230 mm, with cells 17.46 mm wide."
    expect run_command("--count 100 --top 1 --paper a4 --across 1 --out wall.svg --clean")
      == CommandResult { stdout: "{hundred_report}\n{size}\nRemoved 1 leftover sheet.\n" }
    expect kept.all(name => saved_text(name) == "keep\n") and file_names().size == kept.size + 1
    expect saved_text("wall-r01-c01.svg").starts_with("<svg")
  })
}

test "--clean takes a name literally, and looks only in the sheets' folder" with scenarios {
  kept = [
    "term.2/euler1.v2-r07-c01.PPM", "term.2/spare/euler[1].v2-r07-c01.PPM",
    "euler[1].v2-r07-c01.PPM",
  ]
  with_tool(() => {
    write_files(kept, "keep\n")
    for place in ["r01-c02", "r01-c03", "r07-c01"] {
      scenarios.write_file("term.2/euler[1].v2-{place}.PPM", "old\n")
    }

    size = "2 across and 2 down on letter: 391 × 298 mm, with cells 4.60 mm wide."
    expect run_command("{euler} --paper letter --across 2 --out term.2/euler[1].v2.PPM --clean")
      == CommandResult { stdout: "{euler_report}\n{size}\nRemoved 2 leftover sheets.\n" }
    expect kept.all(name => saved_text(name) == "keep\n") and file_names().size == kept.size + 4
    for place in ["r01-c01", "r01-c02", "r02-c01", "r02-c02"] {
      expect read_file_bytes("term.2/euler[1].v2-{place}.PPM") is some(saved)
        and saved.starts_with("P6\n")
    }
  })
}

test "--clean is refused without --paper or --out, and no file is touched" with scenarios {
  options = each("--out wall.svg", "--paper a4", "", "--across 2 --out wall.svg", "--out wall.png")
  with_tool(() => {
    write_files(["wall.svg", "wall-r02-c01.svg"], "keep\n")
    expect run_command("--count 100 {options} --clean")
      == refusal("--clean needs --paper and --out")
    expect file_names().map(name => saved_text(name)) == ["keep\n", "keep\n"]
  })
}

test "a leftover that can't be removed is named, and the old wall stays whole" with scenarios {
  with_tool(() => {
    write_files(["wall-r01-c01.svg", "wall-r02-c01.svg", "wall-r03-c01.svg/notes"], "old\n")
    command = "--count 100 --paper a4 --out wall.svg"
    expect run_command("{command} --clean") == CommandResult {
      exit_code: 1,
      stderr: "primewall: \"./wall-r03-c01.svg\": it's a folder\n",
    }

    expect file_names().map(name => saved_text(name)) == ["old\n", "old\n", "old\n"]
    expect run_command(command).exit_code == 0 and file_names().size == 3
  })
}

test "a run with --clean takes turns with one that saves a larger wall" with scenarios {
  set_time_limit(120s)
  smaller = "--count 9 --cell-size 1 --top 0 --paper a4 --out wall.svg --clean"
  larger = "{small_wall} --out wall.svg {each("", "--clean")}"
  (first, second) = each((smaller, larger), (larger, smaller))
  with_tool(() => {
    scenarios.write_file("wall-r99-c20.svg", "old")
    scenarios.check_concurrent(first, second)
  })
}

test "sheets are saved in a folder whose name ends in /." with scenarios {
  with_tool(() => {
    kept = ["walls/wall-r02-c01.svg", "wall-r01-c01.svg"]
    write_files(kept, "keep\n")
    write_files(["walls/wall-r01-c01.svg"], "old\n")
    expect run_command("--count 100 --top 1 --paper a4 --out walls/./wall.svg")
      == CommandResult { stdout: "{hundred_report}\n{one_sheet}" }
    expect saved_text("walls/wall-r01-c01.svg").starts_with("<svg")
    expect kept.all(name => saved_text(name) == "keep\n") and file_names().size == 3

    size = "2 across and 2 down on letter: 392 × 475 mm, with cells 36.01 mm wide."
    expect run_command("--count 100 --top 1 --paper letter --across 2 --out ././wall.ppm")
      == CommandResult { stdout: "{hundred_report}\n{size}\n" }
    expect read_file_bytes("wall-r02-c02.ppm") is not none and file_names().size == 3 + 4
  })
}

test "--clean works in a folder whose name ends in /./" with scenarios {
  with_tool(() => {
    write_files(["wall-r03-c01.svg"], "keep\n")
    for place in ["r01-c01", "r01-c02", "r02-c01"] {
      scenarios.write_file("walls/wall-{place}.svg", "old\n")
    }

    expect run_command("--count 100 --top 1 --paper a4 --out walls/.//wall.svg --clean")
      == CommandResult { stdout: "{hundred_report}\n{one_sheet}Removed 2 leftover sheets.\n" }
    expect saved_text("walls/wall-r01-c01.svg").starts_with("<svg")
    expect saved_text("wall-r03-c01.svg") == "keep\n" and file_names().size == 2
  })
}

test "a missing folder whose name ends in /. is called missing, and isn't made" with scenarios {
  with_tool(() => {
    write_files(["wall-r01-c01.svg"], "keep\n")
    before = on_machine(() => io.list_names("."))
    expect run_command("--count 100 --top 1 --paper a4 --out missing/./wall.svg") == CommandResult {
      exit_code: 1,
      stderr: "primewall: \"missing/wall-r01-c01.svg\": no such file or folder\n",
    }

    expect on_machine(() => io.list_names(".")) == before
    expect saved_text("wall-r01-c01.svg") == "keep\n"
  })
}

// One part of a path. `link` leads to walls/inner, and `nothing` makes a double or leading slash.
table Step | text: Str {
  nothing  | ""
  dot      | "."
  up       | ".."
  walls    | "walls"
  link     | "link"
}

test "however a folder is spelled, sheets and --clean go where one picture does" with scenarios {
  set_time_limit(120s)
  steps = List.filled_by(each(0..=3), _ => each(Step.all))
  folder = each("", "/here/") + steps.map(step => "{step.text}/").join("")
  command = "--count 9 --cell-size 1 --top 0 --out {folder}wall.svg"
  with_tool(() => {
    on_machine(() => {
      io.make_folders("walls/inner")
      file_details.make_symlink("walls/inner", "link")
    })

    one = run_command(command)
    if one.exit_code != 0 {
      sheets = run_command("{command} --paper a4 --clean")
      expect sheets.exit_code == one.exit_code and file_names().is_empty()
      expect sheets.stderr.cut_last(':').1 == one.stderr.cut_last(':').1
      return
    }

    [picture] = file_names() else panic("one picture is one file")
    stem = picture.trim_suffix(".svg")
    write_files(["{stem}-r01-c01.svg", "{stem}-r02-c01.svg"], "old\n")
    expect run_command("{command} --paper a4 --clean").exit_code == 0
    expect file_names().sorted() == ["{stem}-r01-c01.svg", picture]
    expect saved_text("{stem}-r01-c01.svg").starts_with("<svg")
  })
}

fn waiting_in(folder: Str) -> Text {
  "primewall: waiting for another run that is saving sheets in {folder}\n"
}

test "a run that's held up by a suspended one says so, and Ctrl-C stops it" with scenarios {
  with_tool(() => {
    scenarios.write_file("term/notes.txt", "old")
    scenarios.set_disk_fault(:slow(1s))
    suspended = scenarios.start_command("{small_wall} --out term/wall.svg")
    scenarios.wait(500ms)
    suspended.signal(:stop)

    waiting = scenarios.start_command("{small_wall} --out term/other.svg")
    scenarios.wait(15s)
    expect waiting.stderr() == waiting_in("term") and waiting.exit_code() is none
    waiting.signal(:int)
    expect waiting.wait_for_exit(1s) == 130 and waiting.stdout() == ""

    suspended.signal(:cont)
    expect suspended.wait_for_exit(30s) == 0 and suspended.stderr() == ""
    expect not file_names().any(name => name.contains("other"))
  })
}

test "however long it waits, a run says just that, once and in time, and then saves"
    with scenarios {
  set_time_limit(120s)
  held_for = each(11s, 25s, 130m, 9s, 1s, 0s)
  folders: List<Path> = [".", "term", "/here/café"]
  path = each(folders)
  folder = path.display()
  prefix = if folder == "." { "" } else { "{folder}/" }
  with_tool(() => {
    scenarios.write_file("{prefix}notes.txt", "old")
    command = "{small_wall} --out {prefix}wall.svg"
    alone = run_command(command)
    expect (alone.exit_code, alone.stderr) == (0, "")

    // This takes the turn, as a run that's saving does.
    waiting = on_machine(() => {
      _turn = io.lock("{path}/")
      started = scenarios.start_command(command)
      scenarios.wait(min(held_for, 10s))
      if held_for >= 10s { expect started.stderr() == waiting_in(folder) }
      scenarios.wait(held_for - min(held_for, 10s))
      expect started.exit_code() is none
      started
    })

    expect waiting.wait_for_exit(10s) == 0 and waiting.stdout() == alone.stdout
    expect waiting.stderr() == if held_for > 2s { waiting_in(folder) } else { "" }
  })
}

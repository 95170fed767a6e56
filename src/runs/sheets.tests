// Cutting the poster into sheets with --paper, and saving them all or none.
import file_details
import io
import sim
import server/scenarios { CommandResult, read_file_bytes, run_command }
import ../charts { Chart }
import ../machine { file_names, files_in, hidden_folder_in, on_machine, saved_text }
import ../main { euler, euler_report, million_report, refusal, with_tool }
import ../ppm
import ../samples { bytes_of, picture_of }
import ../svg
import ../themes { Theme }
import ../walls { Wall }

test "a million numbers go on nine sheets, named by row and column" with scenarios {
  with_tool(() => {
    size = "3 across and 3 down on a4: 570 × 711 mm, with cells 0.49 mm wide."
    expect run_command("--paper a4 --across 3 --out wall.svg")
      == CommandResult { stdout: "{million_report}\n{size}\n" }

    expect file_names().size == 9
    for row in 1..=3 {
      for column in 1..=3 {
        expect saved_text("wall-r0{row}-c0{column}.svg")
          .contains(">row {row} of 3, column {column} of 3<")
      }
    }
  })
}

test "one sheet is numbered too, and keeps the name's capitals" with scenarios {
  with_tool(() => {
    size = "1 across and 1 down on letter: 196 × 149 mm, with cells 2.30 mm wide."
    expect run_command("{euler} --paper letter --out Euler.SVG")
      == CommandResult { stdout: "{euler_report}\n{size}\n" }
    expect file_names() == ["Euler-r01-c01.SVG"]
  })
}

test "without --out, the wall's size is printed and nothing is saved" with scenarios {
  with_tool(() => {
    expect run_command("--layout hex --count 331 --top 2 --cell-size 44 --paper a3 --across 4")
      == CommandResult {
        stdout: """
          1 to 331 in a hexagonal spiral: 67 of 331 prime.
          The richest rays of at least 5 cells:

          #  Formula         n        Direction  Primes   Richness      Surprise
          1  3n² + 3n + 1    0 to 10  right      7 of 11  2.76 × usual  2.81
          2  3n² + 13n + 13  0 to 8   down-left  6 of 9   2.82 × usual  2.66

          4 across and 3 down on a3: 1,107 × 1,197 mm, with cells 46.70 mm wide.

          """,
      }

    expect file_names().is_empty()
  })
}

test "a chart with no primes has a wall's size too" with scenarios {
  with_tool(() => {
    chart = "--start 370262 --count 111 --layout triangle --cell-size 50"
    expect run_command("{chart} --paper letter --across 2") == CommandResult {
      stdout: """
        370,262 to 370,372 in a triangle: 0 of 111 prime.
        No rays of at least 5 cells were ranked.

        2 across and 2 down on letter: 392 × 264 mm, with cells 18.14 mm wide.

        """,
    }

    expect file_names().is_empty()
  })
}

test "PPM sheets are just their pieces, and a sheet outside the set stays" with scenarios {
  with_tool(() => {
    scenarios.write_file("term.2/wall.v2-r03-c01.ppm", "old\n")
    options =
      "--count 400 --top 1 --color divisors --color twins --paper a0 --across 2 --theme dark"
    expect run_command("{options} --out term.2/wall.v2.ppm") == CommandResult {
      stdout: """
        1 to 400 in a square spiral: 78 of 400 prime.
        The richest rays of at least 5 cells:

        #  Formula         n       Direction  Primes  Richness      Surprise
        1  4n² + 24n + 43  0 to 6  up-left    6 of 7  4.13 × usual  3.77

        2 across and 2 down on a0: 1,642 × 1,897 mm, with cells 73.39 mm wide.

        """,
    }

    expect file_names().size == 5 and saved_text("term.2/wall.v2-r03-c01.ppm") == "old\n"
    for place in ["r01-c01", "r01-c02", "r02-c01", "r02-c02"] {
      expect read_file_bytes("term.2/wall.v2-{place}.ppm") is some(saved)
        and saved.starts_with("P6\n537 764\n255\n")
    }
  })
}

test "each file has its own piece, in --format, and light unless --theme says dark" with scenarios {
  (option, theme) = each(("", Theme.light), ("--theme dark", Theme.dark))
  picture = picture_of(Chart { layout: :hex, first: 1, last: 100 }, 7, 5, theme: theme)
  wall = Wall { paper: :a3, across: 3, poster: picture.frame }
  with_tool(() => {
    options = "-n 100 -l hex --cell-size 7 --paper a3 --across 3 {option}"
    expect run_command("{options} --format svg --out a.ppm").exit_code == 0
    expect run_command("{options} --format ppm --out .svg").exit_code == 0
    expect file_names().size == 2 * wall.sheets().size
    for sheet in wall.sheets() {
      as_svg = bytes_of(add => svg.write_sheet(picture, wall, sheet, add))
      as_ppm = bytes_of(add => ppm.paint(picture).write_piece(sheet.piece, add))
      expect read_file_bytes("a-r0{sheet.row}-c0{sheet.column}.ppm") == as_svg
      expect read_file_bytes("-r0{sheet.row}-c0{sheet.column}.svg") == as_ppm
    }
  })
}

test "close rays are ranked and saved, in one picture and on sheets" with scenarios {
  set_time_limit(120s)
  triangle = "--layout triangle --count 2000000"
  with_tool(() => {
    expect run_command("{triangle} --start 41 --out close.ppm") == CommandResult {
      stdout: """
        41 to 2,000,040 in a triangle: 148,924 of 2,000,000 prime.
        The richest rays of at least 707 cells:

        #  Formula             n           Direction  Primes        Richness      Surprise
        1  n² + n + 41         0 to 1,413  down       770 of 1,414  6.57 × usual  60.30
        2  n² + 649n + 105017  0 to 1,089  down       483 of 1,090  5.91 × usual  44.38
        3  n² + 301n + 22541   0 to 1,263  down       530 of 1,264  5.42 × usual  43.72
        4  n² + 133n + 4529    0 to 1,347  down       558 of 1,348  5.23 × usual  43.67
        5  n² + 121n + 3761    0 to 1,353  down       547 of 1,354  5.09 × usual  42.39

        """,
    }

    sheets = "--paper a3 --across 2 --out close.svg"
    expect run_command("{triangle} --start 59 --color divisors {sheets}") == CommandResult {
      stdout: """
        59 to 2,000,058 in a triangle: 148,920 of 2,000,000 prime.
        The richest rays of at least 707 cells:

        #  Formula             n           Direction  Primes        Richness      Surprise
        1  n² + 37n + 383      0 to 1,395  down       752 of 1,396  6.63 × usual  59.99
        2  n² + 97n + 2459     0 to 1,365  down       571 of 1,366  5.24 × usual  44.25
        3  n² + 685n + 117023  0 to 1,071  down       473 of 1,072  5.90 × usual  43.86
        4  n² + 337n + 28283   0 to 1,245  down       521 of 1,246  5.43 × usual  43.38
        5  n² + 85n + 1907     0 to 1,371  down       557 of 1,372  5.07 × usual  42.68

        2 across and 2 down on a3: 554 × 469 mm, with cells 0.18 mm wide.

        """,
    }

    expect file_names().size == 1 + 4
  })
}

test "wrong options for sheets are refused, and no file is made" with scenarios {
  with_tool(() => {
    for name in ["-", "wall", "wall.png", "wall.svg/", "a.svg/wall", "svg"] {
      for format in ["", "--format svg"] {
        expect run_command("--count 100 --paper a4 {format} --out {name}")
          == refusal("with --paper, --out must end in .svg or .ppm")
      }
    }

    expect run_command("--across 1 --out wall.svg") == refusal("--across needs --paper")
    for across in [0, 21] {
      expect run_command("--paper a4 --across {across} --out wall.svg")
        == refusal("--across must be 1 to 20")
    }

    tall = "--count 40000 --min-length 3 --top 700 --paper a4 --across 20"
    too_tall = refusal("the poster would need 110 rows of sheets, and 99 is the most")
    expect run_command("{tall} --out tall.svg") == too_tall and run_command(tall) == too_tall
    expect file_names().is_empty()
  })
}

test "a sheet that can't be written is named, and none is saved" with scenarios {
  with_tool(() => {
    scenarios.write_file("wall-r01-c01.svg", "old\n")
    scenarios.write_file("wall-r02-c02.svg/keep", "x\n")
    expect run_command("--count 100 --paper a4 --across 2 --out wall.svg") == CommandResult {
      exit_code: 1,
      stderr: "primewall: \"./wall-r02-c02.svg\": it's a folder\n",
    }

    expect run_command("--count 100 --paper a4 --out missing/wall.svg") == CommandResult {
      exit_code: 1,
      stderr: "primewall: \"missing/wall-r01-c01.svg\": no such file or folder\n",
    }

    expect file_names().size == 2 and saved_text("wall-r01-c01.svg") == "old\n"
  })
}

test "a read-only sheet is named, even for root, and no file changes" with scenarios {
  clean = each("", "--clean")
  with_tool(() => {
    scenarios.write_file("wall-r01-c01.svg", "keep\n")
    on_machine(() => file_details.chmod("wall-r01-c01.svg", 0o444))
    scenarios.main_host().edit_disk(disk => { disk.ignores_modes = true })
    expect run_command("--count 100 --paper a4 --out wall.svg {clean}") == CommandResult {
      exit_code: 1,
      stderr: "primewall: \"./wall-r01-c01.svg\": access is denied\n",
    }

    expect file_names().map(name => saved_text(name)) == ["keep\n"]
  })
}

// A save of four sheets makes fewer file operations than this.
const most_operations = 150

test "if the hidden folder goes after the last sheet is written, the old wall stays"
    with scenarios {
  wall = "--paper a4 --across 2 --out term/wall.svg"
  with_tool(() => {
    scenarios.write_file("term/notes.txt", "old")
    expect run_command("--count 100 {wall}").exit_code == 0
    old_set = files_in("term")

    // The folder goes at each step from the last draft's creation until an old sheet moves.
    var messages = List<Text>()
    for operation in 1..=most_operations {
      for (name, contents) in old_set { scenarios.write_file(name, contents) }
      (ran, was_deleted) = sim.pause_at_file_operation(
        operation,
        1m,
        () => run_command("--count 200 {wall}"),
        _ => on_machine(() => {
          hidden = hidden_folder_in("term") else return false
          if io.list_names(hidden) != ["0.new", "1.new", "2.new", "3.new"] { return false }
          if not old_set.all(((name, bytes)) => read_file_bytes(name) == bytes) { return false }
          io.remove_tree(hidden, durable: false)
          true
        }),
      )

      if was_deleted != true { continue }
      expect (ran.exit_code, ran.stdout) == (1, "")
      expect files_in("term").map(file => file.0) == old_set.map(file => file.0)
      expect files_in("term") == old_set
      messages.push(ran.stderr)
    }

    expect messages.last() == "primewall: \"term/wall-r01-c01.svg\": no such file or folder\n"
  })
}

// These tests run the real main on a simulated machine. This file has those of the ranking and the
// options, after the helpers and expected texts that it shares with the other subjects, in runs/.
import server/scenarios { CommandResult, run_command }
import ./machine { file_names, saved_text }

pub fn with_tool(scene: fn()) { scenarios.run(main, autostart: false, scene) }

// Makes the test try each format, by its name.
pub fn each_format() -> Text { each(Format.all).name }

pub fn refusal(message: Str) -> CommandResult {
  CommandResult { exit_code: 2, stderr: "primewall: {message} (see --help)\n" }
}

pub const euler = "--start 41 --count 1600 --layout triangle --top 2"
pub const euler_report = """
  41 to 1,640 in a triangle: 247 of 1,600 prime.
  The richest rays of at least 20 cells:

  #  Formula        n        Direction  Primes    Richness      Surprise
  1  n² + n + 41    0 to 39  down       40 of 40  5.61 × usual  12.30
  2  n² + 13n + 89  0 to 33  down       21 of 34  3.76 × usual  6.52

  """

// For `--count 100 --top 1`.
pub const hundred_report = """
  1 to 100 in a square spiral: 25 of 100 prime.
  The richest rays of at least 3 cells:

  #  Formula        n       Direction   Primes  Richness      Surprise
  1  4n² + 12n + 7  0 to 3  down-right  4 of 4  3.03 × usual  2.33

  """

// For the default options.
pub const million_report = """
  1 to 1,000,000 in a square spiral: 78,498 of 1,000,000 prime.
  The richest rays of at least 250 cells:

  #  Formula               n         Direction   Primes      Richness      Surprise
  1  4n² + 158n + 1601     0 to 480  up-right    272 of 481  6.71 × usual  36.34
  2  4n² + 162n + 1681     0 to 479  down-left   270 of 480  6.67 × usual  36.09
  3  4n² + 648n + 26407    0 to 418  up-left     227 of 419  6.74 × usual  33.30
  4  4n² + 228n + 3307     0 to 471  down-right  235 of 472  5.96 × usual  31.16
  5  4n² + 1596n + 158803  0 to 300  down-right  163 of 301  7.05 × usual  29.08

  """

// A wall of several sheets that is quick to draw.
pub const small_wall = "--count 9 --cell-size 1 --top 0 --paper a4 --across 3"

test "it prints the formulas of the most surprising rays" with scenarios {
  with_tool(() => {
    expect run_command(euler) == CommandResult { stdout: euler_report }
    expect not run_command("{euler} --min-length 35").stdout.contains("n² + 13n + 89")
    expect run_command("--start 2 --count 1").stdout
      == "2 to 2 in a square spiral: 1 of 1 prime.\nNo rays of at least 3 cells were ranked.\n"
  })
}

test "a ray with more primes can come before a richer one" with scenarios {
  with_tool(() => {
    expect run_command("--start 41 --count 2500") == CommandResult {
      stdout: """
        41 to 2,540 in a square spiral: 359 of 2,500 prime.
        The richest rays of at least 13 cells:

        #  Formula          n        Direction   Primes    Richness      Surprise
        1  4n² - 2n + 41    0 to 25  up-right    24 of 26  5.39 × usual  9.26
        2  4n² + 2n + 41    0 to 24  down-left   23 of 25  5.40 × usual  9.08
        3  4n² + 16n + 53   0 to 23  up-left     19 of 24  4.87 × usual  7.64
        4  4n² + 68n + 347  0 to 16  down-right  14 of 17  5.69 × usual  7.36
        5  4n² + 52n + 197  0 to 18  down-right  12 of 19  4.22 × usual  5.43

        """,
    }
  })
}

test "a short, lucky ray doesn't beat a real streak" with scenarios {
  with_tool(() => {
    expect run_command("--start 41 --min-length 3 --top 3") == CommandResult {
      stdout: """
        41 to 1,000,040 in a square spiral: 78,490 of 1,000,000 prime.
        The richest rays of at least 3 cells:

        #  Formula             n         Direction  Primes      Richness      Surprise
        1  4n² - 2n + 41       0 to 500  up-right   292 of 501  6.60 × usual  37.26
        2  4n² + 2n + 41       0 to 499  down-left  290 of 500  6.58 × usual  37.06
        3  4n² + 488n + 15047  0 to 438  up-left    238 of 439  6.66 × usual  33.85

        """,
    }

    expect run_command("--layout hex --count 331 --top 3") == CommandResult {
      stdout: """
        1 to 331 in a hexagonal spiral: 67 of 331 prime.
        The richest rays of at least 5 cells:

        #  Formula          n        Direction  Primes   Richness      Surprise
        1  3n² + 3n + 1     0 to 10  right      7 of 11  2.76 × usual  2.81
        2  3n² + 13n + 13   0 to 8   down-left  6 of 9   2.82 × usual  2.66
        3  3n² + 35n + 109  0 to 4   up-left    3 of 5   3.12 × usual  2.08

        """,
    }
  })
}

test "rays that tie for surprise are printed in order of their first numbers" with scenarios {
  with_tool(() => {
    expect run_command("--start 1000000000000 --count 200 --min-length 3 --top 6")
      == CommandResult {
        stdout: """
          1,000,000,000,000 to 1,000,000,000,199 in a square spiral: 10 of 200 prime.
          The richest rays of at least 3 cells:

          #  Formula                    n       Direction   Primes  Richness       Surprise
          1  4n² + 30n + 1000000000063  0 to 3  up-right    2 of 4  13.82 × usual  4.88
          2  4n² + 16n + 1000000000013  0 to 5  up-left     2 of 6  9.21 × usual   3.83
          3  4n² + 4n + 1000000000001   0 to 6  down-right  2 of 7  7.89 × usual   3.47
          4  4n² + 36n + 1000000000089  0 to 2  down-right  1 of 3  9.21 × usual   2.71
          5  4n² + 40n + 1000000000091  0 to 2  up-left     1 of 3  9.21 × usual   2.71
          6  4n² + 28n + 1000000000043  0 to 3  down-right  1 of 4  6.91 × usual   2.25

          """,
      }
  })
}

test "numbers that are out of range are refused" with scenarios {
  with_tool(() => {
    expect run_command("--start -1") == refusal("--start must be at least 0")
    expect run_command("--count 0") == refusal("--count must be at least 1")
    too_wide = refusal("the chart would be over 4194304 pixels wide")
    expect run_command("--count 9223372036854775804") == too_wide
    expect run_command("--count 9223372036854775804 --layout hex") == too_wide
    expect run_command("--cell-size 9223372036854775807 --out wall.ppm") == too_wide
    expect run_command("--min-length 2") == refusal("--min-length must be at least 3")
    expect run_command("--start 9223372036854775800 --count 6")
      == refusal("the range goes past 9,223,372,036,854,775,804")
  })
}

test "a refused run leaves the file that --out names as it was" with scenarios {
  (options, message) = each(
    ("--count 100 --across 2", "--across needs --paper"),
    ("--count 9 --cell-size 1398102", "the chart would be over 4194304 pixels wide"),
  )

  with_tool(() => {
    scenarios.write_file("wall.svg", "keep\n")
    expect run_command("{options} --out wall.svg") == refusal(message)
    expect file_names() == ["wall.svg"] and saved_text("wall.svg") == "keep\n"
  })
}

test "--help says which names need a --format, and lists the options for sheets" with scenarios {
  with_tool(() => {
    help = run_command("--help").stdout
    expect help.contains("must end in .svg or .ppm")
    expect ["--paper", "letter", "--across", "--theme", "light"].all(word => help.contains(word))
    expect help.contains("\n  --clean ")
  })
}

// Saving or printing the poster as one picture.
import io
import server/scenarios { CommandResult, read_file_bytes, run_command }
import ../charts { Chart }
import ../layouts { Layout }
import ../machine { file_names, on_machine }
import ../main { each_format, euler, euler_report, hundred_report, with_tool }
import ../ppm
import ../samples { bytes_of, picture_of }
import ../svg

const twenty_five_svg: [u8] = embed "twenty_five.svg"

test "it saves a picture, or says why it can't" with scenarios {
  with_tool(() => {
    expect run_command("{euler} --cell-size 2 --out wall.ppm")
      == CommandResult { stdout: euler_report }
    expect read_file_bytes("wall.ppm") is some(saved) and saved.starts_with("P6\n")

    before = on_machine(() => io.list_names("."))
    unsaved = CommandResult {
      exit_code: 1,
      stderr: "primewall: \"missing/wall.ppm\": no such file or folder\n",
    }

    expect run_command("{euler} --out missing/wall.ppm") == unsaved
    expect run_command("--count 100 --out missing/wall.ppm") == unsaved
    expect on_machine(() => io.list_names(".")) == before
  })
}

test "a save that fails leaves the old picture and no other file" with scenarios {
  format = each_format()
  fault = each(scenarios.DiskFault.full, scenarios.DiskFault.error)
  with_tool(() => {
    scenarios.write_file("wall", "old")
    scenarios.set_disk_fault(fault)
    expect run_command("--count 100 --cell-size 2 --format {format} --out wall").exit_code == 1
    expect file_names() == ["wall"] and scenarios.read_file("wall") == "old"
  })
}

test "when the picture is printed, the ranking goes to standard error" with scenarios {
  with_tool(() => {
    printed = run_command("{euler} --out -")
    expect printed.stdout.starts_with("<svg") and printed.stdout.ends_with("</svg>\n")
    expect (printed.exit_code, printed.stderr) == (0, euler_report)
  })
}

test "a small poster is printed just as it's kept here, layer by layer" with scenarios {
  with_tool(() => {
    printed = run_command("--count 25 --top 1 --cell-size 2 --out -")
    expect printed.exit_code == 0 and printed.stderr.contains("Surprise")
    expect printed.stdout.bytes == twenty_five_svg
  })
}

test "every short option works" with scenarios {
  with_tool(() => {
    expect run_command("-s 0 -n 300 -l hex -m 4 -t 4 -c twins -f ppm -o wall") == CommandResult {
      stdout: """
        0 to 299 in a hexagonal spiral: 62 of 300 prime.
        The richest rays of at least 4 cells:

        #  Formula       n       Direction  Primes   Richness      Surprise
        1  3n² + 7n + 3  0 to 8  down-left  7 of 9   2.45 × usual  2.45
        2  3n² + 3n + 1  0 to 9  right      6 of 10  2.54 × usual  2.37
        3  3n² + 9n + 5  0 to 8  right      6 of 9   2.41 × usual  2.22
        4  3n² + 5n + 1  0 to 9  up-left    5 of 10  2.22 × usual  1.84

        """,
    }

    expect file_names() == ["wall"]
    expect read_file_bytes("wall") is some(saved) and saved.starts_with("P6\n")
  })
}

test "every option reaches the picture that's saved" with scenarios {
  chart = Chart { layout: :hex, first: 5, last: 104 }
  picture =
    picture_of(chart, 7, top: 7, colorings: [:twins, :divisors], min_length: 5, theme: :light)
  as_svg = bytes_of(add => svg.write(picture, add))
  as_ppm = bytes_of(add => ppm.paint(picture).write(add))
  with_tool(() => {
    options = "-s 5 -n 100 -l hex -c twins -c divisors -t 7 -m 5 --cell-size 7 --theme light"
    for (name, expected) in [("wall.svg", as_svg), ("wall.ppm", as_ppm)] {
      expect run_command("{options} -o {name}").exit_code == 0
      expect read_file_bytes(name) == expected
    }
  })
}

test "the picture is dark unless --theme says light, and the text is the same" with scenarios {
  (option, paper) = each(("", 0x14), ("--theme dark", 0x14), ("--theme light", 0xff))
  with_tool(() => {
    expect run_command("--count 100 --top 1 --color twins {option} --out white.ppm")
      == CommandResult { stdout: hundred_report }
    expect read_file_bytes("white.ppm") is some(saved) and saved.last() == u8(paper)
  })
}

test "the poster's table is the printed one, row for row" with scenarios {
  layout = each(Layout.all)
  with_tool(() => {
    ran = run_command("--start 41 --count 2500 --layout {layout} --min-length 3 --top 40 --out -")
    rows = ran.stderr.lines()[3..].join(" ")
    expect ran.stderr.lines().size == 4 + 40

    // The table is the last thing that's written on a poster.
    texts = ran.stdout.lines().filter(line => line.starts_with("<text"))
    cells = texts.last_items(7 * (1 + 40)).map(line => {
      copy line.trim_suffix("</text>").cut('>').1 else panic("no text")
    })

    expect cells.join(" ") == rows.words().list().join(" ")
  })
}

// Which names --out accepts, and the format that each one gets.
import server/scenarios { CommandResult, read_file_bytes, run_command }
import ../machine { file_names }
import ../main { euler, euler_report, hundred_report, refusal, with_tool }

const wrong_ending = refusal("--out must end in .svg or .ppm, or else choose a --format")

test "the format goes by the file's name, unless one is chosen" with scenarios {
  with_tool(() => {
    for (name, options, header) in [
      ("a.svg", "", "<svg"),
      ("B.PPM", "", "P6"),
      ("c", "--format ppm", "P6"),
      ("d.png.sVg", "", "<svg"),
      ("e.svg.Ppm", "", "P6"),
      (".ppm", "", "P6"),
      ("wall", "", "<svg"),
      ("./ppm", "", "<svg"),
      ("f.png", "--format svg", "<svg"),
      ("g.ppm", "--format svg", "<svg"),
      ("h.svg", "--format ppm", "P6"),
    ] {
      expect run_command("--count 9 --cell-size 1 --out {name} {options}").exit_code == 0
      expect read_file_bytes(name) is some(saved) and saved.starts_with(header)
    }
  })
}

test "capitals, a dot in a folder's name and any name with --format are accepted" with scenarios {
  with_tool(() => {
    scenarios.write_file("term.2/notes.txt", "spring\n")
    for (options, name, report, header) in [
      (euler, "EULER.SVG", euler_report, "<svg"),
      ("--count 100 --top 1", "term.2/wall", hundred_report, "<svg"),
      ("--count 100 --top 1 --format ppm", "wall.pnm", hundred_report, "P6"),
    ] {
      expect run_command("{options} --out {name}") == CommandResult { stdout: report }
      expect read_file_bytes(name) is some(saved) and saved.starts_with(header)
    }
  })
}

test "a name that misleads is refused, and no file is made or changed" with scenarios {
  name = each("wall.png", "wall.svg.png", "wall.svgz", "wall.xppm", "wall.", ".wall", "a.svg/b.é")
  with_tool(() => {
    expect run_command("--count 100 --out {name}") == wrong_ending
    expect file_names().is_empty()

    scenarios.write_file(name, "old")
    expect run_command("--count 100 --out {name}") == wrong_ending
    expect file_names() == [name] and scenarios.read_file(name) == "old"
  })
}

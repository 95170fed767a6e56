// Removing the sheets that are left from a larger wall, with --clean.
import server/scenarios { CommandResult, read_file_bytes, run_command }
import ../machine { file_names, saved_text, write_files }
import ../main { euler, euler_report, hundred_report, million_report, refusal, with_tool }

test "--clean removes the 16 sheets that a larger wall left, and then finds none" with scenarios {
  set_time_limit(120s)
  with_tool(() => {
    larger = "5 across and 5 down on a4: 947 × 1,181 mm, with cells 0.82 mm wide."
    expect run_command("--paper a4 --across 5 --out wall.svg")
      == CommandResult { stdout: "{million_report}\n{larger}\n" }

    size = "3 across and 3 down on a4: 570 × 711 mm, with cells 0.49 mm wide."
    for count in [16, 0] {
      expect run_command("--paper a4 --across 3 --out wall.svg --clean")
        == CommandResult { stdout: "{million_report}\n{size}\nRemoved {count} leftover sheets.\n" }

      expect file_names().size == 9
      for row in 1..=3 {
        for column in 1..=3 {
          expect saved_text("wall-r0{row}-c0{column}.svg").contains(">row {row} of 3, ")
        }
      }
    }
  })
}

test "--clean keeps every name that's only like a sheet's" with scenarios {
  kept = [
    "wall.svg", "wall-r4-c1.svg", "wall-r00-c01.svg", "wall-r02-c00.svg", "wall-r01-c21.svg",
    "wall-r100-c01.svg", "wall-r04-c01.ppm", "wall-r04-c01.svg.bak", "big-wall-r04-c01.svg",
    "Wall-r05-c01.svg", "wall-r06-c01.SVG", "wall-R07-C01.svg", "wall-r+8-c01.svg",
  ]
  with_tool(() => {
    write_files(kept, "keep\n")
    write_files(["wall-r01-c01.svg", "wall-r99-c20.svg"], "old\n")
    size = "1 across and 1 down on a4: 190 × 230 mm, with cells 17.46 mm wide."
    expect run_command("--count 100 --top 1 --paper a4 --across 1 --out wall.svg --clean")
      == CommandResult { stdout: "{hundred_report}\n{size}\nRemoved 1 leftover sheet.\n" }
    expect kept.all(name => saved_text(name) == "keep\n") and file_names().size == kept.size + 1
    expect saved_text("wall-r01-c01.svg").starts_with("<svg")
  })
}

test "--clean takes a name literally, and looks only in the sheets' folder" with scenarios {
  kept = [
    "term.2/euler1.v2-r07-c01.PPM", "term.2/spare/euler[1].v2-r07-c01.PPM",
    "euler[1].v2-r07-c01.PPM",
  ]
  with_tool(() => {
    write_files(kept, "keep\n")
    for place in ["r01-c02", "r01-c03", "r07-c01"] {
      scenarios.write_file("term.2/euler[1].v2-{place}.PPM", "old\n")
    }

    size = "2 across and 2 down on letter: 391 × 298 mm, with cells 4.60 mm wide."
    expect run_command("{euler} --paper letter --across 2 --out term.2/euler[1].v2.PPM --clean")
      == CommandResult { stdout: "{euler_report}\n{size}\nRemoved 2 leftover sheets.\n" }
    expect kept.all(name => saved_text(name) == "keep\n") and file_names().size == kept.size + 4
    for place in ["r01-c01", "r01-c02", "r02-c01", "r02-c02"] {
      expect read_file_bytes("term.2/euler[1].v2-{place}.PPM") is some(saved)
        and saved.starts_with("P6\n")
    }
  })
}

test "--clean goes by the name's ending, and not by --format" with scenarios {
  with_tool(() => {
    write_files(["wall-r02-c01.svg"], "old\n")
    write_files(["wall-r02-c01.ppm"], "keep\n")
    options = "--count 100 --top 1 --cell-size 20 --paper a3 --format ppm --out wall.svg --clean"
    size = "1 across and 1 down on a3: 277 × 150 mm, with cells 6.11 mm wide."
    expect run_command(options)
      == CommandResult { stdout: "{hundred_report}\n{size}\nRemoved 1 leftover sheet.\n" }
    expect file_names().sorted() == ["wall-r01-c01.svg", "wall-r02-c01.ppm"]
    expect read_file_bytes("wall-r01-c01.svg") is some(saved) and saved.starts_with("P6\n")
    expect saved_text("wall-r02-c01.ppm") == "keep\n"
  })
}

test "--clean is refused without --paper or --out, and no file is touched" with scenarios {
  options = each("--out wall.svg", "--paper a4", "", "--across 2 --out wall.svg", "--out wall.png")
  with_tool(() => {
    write_files(["wall.svg", "wall-r02-c01.svg"], "keep\n")
    expect run_command("--count 100 {options} --clean")
      == refusal("--clean needs --paper and --out")
    expect file_names().map(name => saved_text(name)) == ["keep\n", "keep\n"]
  })
}

test "a leftover that can't be removed is named, and the old wall stays whole" with scenarios {
  with_tool(() => {
    write_files(["wall-r01-c01.svg", "wall-r02-c01.svg", "wall-r03-c01.svg/notes"], "old\n")
    command = "--count 100 --paper a4 --out wall.svg"
    expect run_command("{command} --clean") == CommandResult {
      exit_code: 1,
      stderr: "primewall: \"./wall-r03-c01.svg\": it's a folder\n",
    }

    expect file_names().map(name => saved_text(name)) == ["old\n", "old\n", "old\n"]
    expect run_command(command).exit_code == 0 and file_names().size == 3
  })
}

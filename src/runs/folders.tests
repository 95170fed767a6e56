// Sheets go to the same folder however it's spelled.
import file_details
import io
import server/scenarios { CommandResult, read_file_bytes, run_command }
import ../machine { file_names, on_machine, saved_text, write_files }
import ../main { hundred_report, with_tool }

// The size of the wall for `--count 100 --top 1 --paper a4`.
const one_sheet = "1 across and 1 down on a4: 190 × 230 mm, with cells 17.46 mm wide.\n"

test "sheets are saved in a folder whose name ends in /." with scenarios {
  with_tool(() => {
    kept = ["walls/wall-r02-c01.svg", "wall-r01-c01.svg"]
    write_files(kept, "keep\n")
    write_files(["walls/wall-r01-c01.svg"], "old\n")
    expect run_command("--count 100 --top 1 --paper a4 --out walls/./wall.svg")
      == CommandResult { stdout: "{hundred_report}\n{one_sheet}" }
    expect saved_text("walls/wall-r01-c01.svg").starts_with("<svg")
    expect kept.all(name => saved_text(name) == "keep\n") and file_names().size == 3

    size = "2 across and 2 down on letter: 392 × 475 mm, with cells 36.01 mm wide."
    expect run_command("--count 100 --top 1 --paper letter --across 2 --out ././wall.ppm")
      == CommandResult { stdout: "{hundred_report}\n{size}\n" }
    expect read_file_bytes("wall-r02-c02.ppm") is not none and file_names().size == 3 + 4
  })
}

test "--clean works in a folder whose name ends in /./" with scenarios {
  with_tool(() => {
    write_files(["wall-r03-c01.svg"], "keep\n")
    for place in ["r01-c01", "r01-c02", "r02-c01"] {
      scenarios.write_file("walls/wall-{place}.svg", "old\n")
    }

    expect run_command("--count 100 --top 1 --paper a4 --out walls/.//wall.svg --clean")
      == CommandResult { stdout: "{hundred_report}\n{one_sheet}Removed 2 leftover sheets.\n" }
    expect saved_text("walls/wall-r01-c01.svg").starts_with("<svg")
    expect saved_text("wall-r03-c01.svg") == "keep\n" and file_names().size == 2
  })
}

test "a missing folder whose name ends in /. is called missing, and isn't made" with scenarios {
  with_tool(() => {
    write_files(["wall-r01-c01.svg"], "keep\n")
    before = on_machine(() => io.list_names("."))
    expect run_command("--count 100 --top 1 --paper a4 --out missing/./wall.svg") == CommandResult {
      exit_code: 1,
      stderr: "primewall: \"missing/wall-r01-c01.svg\": no such file or folder\n",
    }

    expect on_machine(() => io.list_names(".")) == before
    expect saved_text("wall-r01-c01.svg") == "keep\n"
  })
}

// One part of a path. `link` leads to walls/inner, and `nothing` makes a double or leading slash.
table Step | text: Str {
  nothing  | ""
  dot      | "."
  up       | ".."
  walls    | "walls"
  link     | "link"
}

test "however a folder is spelled, sheets and --clean go where one picture does" with scenarios {
  set_time_limit(120s)
  steps = List.filled_by(each(0..=3), _ => each(Step.all))
  folder = each("", "/here/") + steps.map(step => "{step.text}/").join("")
  command = "--count 9 --cell-size 1 --top 0 --out {folder}wall.svg"
  with_tool(() => {
    on_machine(() => {
      io.make_folders("walls/inner")
      file_details.make_symlink("walls/inner", "link")
    })

    one = run_command(command)
    if one.exit_code != 0 {
      sheets = run_command("{command} --paper a4 --clean")
      expect sheets.exit_code == one.exit_code and file_names().is_empty()
      expect sheets.stderr.cut_last(':').1 == one.stderr.cut_last(':').1
      return
    }

    [picture] = file_names() else panic("one picture is one file")
    stem = picture.trim_suffix(".svg")
    write_files(["{stem}-r01-c01.svg", "{stem}-r02-c01.svg"], "old\n")
    expect run_command("{command} --paper a4 --clean").exit_code == 0
    expect file_names().sorted() == ["{stem}-r01-c01.svg", picture]
    expect saved_text("{stem}-r01-c01.svg").starts_with("<svg")
  })
}

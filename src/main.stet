// The command line. Only this module reads arguments, and only it and file_sets write anything.
import cli
import io
import sockets
import tasks
import ./charts { Chart }
import ./file_sets { Leftovers }
import ./inks { Coloring }
import ./layouts { Layout }
import ./pictures { Picture }
import ./poster
import ./ppm
import ./ranking { Streak }
import ./rays
import ./report
import ./sieve { Primes }
import ./svg
import ./themes { Theme }
import ./walls { Across, Paper, Wall }

// Any wider, and a picture's pixels might not fit in a list. Memory runs out long before that.
const widest_chart = 1 << 22

// How long a save may take to clean up after a signal. A second Ctrl-C doesn't wait.
const cleanup_time = 30s

type Start = Int where it >= 0
type Count = Int where it >= 1
type MinLength = Int where it >= rays.shortest_ray
type CellSize = Int where it >= 1
type Format = svg | ppm
type TooManyRows { rows: Int }

table WrongName        | message: LogLine {
  misleading           | "--out must end in .svg or .ppm, or else choose a --format"
  no_ending_for_sheets | "with --paper, --out must end in .svg or .ppm"
}

// Winds whole numbers into a spiral or a triangle, and prints the formulas of the straight rays
// that are most surprisingly rich in primes. With --out, it also draws the chart.
// Without --format, a name with a dot after its last slash (or anywhere, if it has no slash)
// must end in .svg or .ppm, in capitals or small letters. A name with no such dot gets an SVG.
// With --paper, --out wall.svg saves wall-r01-c01.svg and so on, by row and column. The name must
// then end in .svg or .ppm, even with --format.
data Options {
  start: Start = 1,           // the first number
  count: Count = 1_000_000,   // how many numbers
  layout: Layout = :square,   // how they're wound
  min_length: MinLength?,     // the shortest ray to rank, or else half the rings or rows
  top: Size = 5,              // how many rays to rank
  out: cli.FileOrDash?,       // where to save the picture
  format: Format?,            // the picture's format, whatever its name says
  colorings: List<Coloring>,  // what to color by, or else primes; repeat it to combine them
  cell_size: CellSize?,       // the width of a cell, or else one that suits the count
  paper: Paper?,              // cut the picture into sheets of this size
  across: Across?,            // how many sheets go side by side, or else 1
  theme: Theme?,              // the colors, or else light with --paper and dark without
  clean: Bool,                // remove the sheets that are left from a larger wall of the same name
}
  where count - 1 <= charts.largest_number - start, "the range goes past 9,223,372,036,854,775,804",
    not clean or (paper is not none and out is not none), "--clean needs --paper and --out",
    across is none or paper is not none, "--across needs --paper"

Options is cli.Cli {
  start as "-s --start N",
  count as "-n --count N",
  layout as "-l --layout",
  min_length as "-m --min-length N",
  top as "-t --top N",
  out as "-o --out FILE",
  format as "-f --format",
  colorings as "-c --color",
  cell_size as "--cell-size PIXELS",
  paper as "--paper",
  across as "--across N",
  theme as "--theme",
  clean as "--clean"
}

// Fails if the picture's name has an ending that promises some other format, or if sheets are to be
// named after one that promises none.
fn Options.picture_format(self) -> Format {
  claim fails == (@has_misleading_name() or @has_no_ending_for_sheets())

  out = @out else return @format else :svg
  if @paper is not none and format_by_ending(out.text()) is none {
    fail WrongName.no_ending_for_sheets
  }

  @format else format_named(out.text()) else fail WrongName.misleading
}

spec fn Options.has_no_ending_for_sheets(self) -> Bool {
  @paper is not none
    and @out is some(out)
    and not out.text().lower_ascii().ends_with(".svg")
    and not out.text().lower_ascii().ends_with(".ppm")
}

spec fn Options.has_misleading_name(self) -> Bool {
  @format is none and @out is some(out) and misleads(out.text())
}

// Whether a name has a dot after its last slash, and ends in neither .svg nor .ppm.
spec fn misleads(name: Str) -> Bool {
  (any at, byte in name.bytes { byte == '.' and not name.bytes[at..].has('/') })
    and not name.lower_ascii().ends_with(".svg")
    and not name.lower_ascii().ends_with(".ppm")
}

fn format_named(name: Str) -> Format? {
  claim (result is none) == misleads(name)

  if format_by_ending(name) is some(format) { return format }

  file_name = name.cut_last('/').1 else name
  if file_name.has('.') { none } else { :svg }
}

fn format_by_ending(name: Str) -> Format? {
  lowered = name.lower_ascii()
  if lowered.ends_with(".ppm") { :ppm } else if lowered.ends_with(".svg") { :svg } else { none }
}

fn Options.compose(
  self,
  chart: Chart,
  primes: Primes,
  streaks: [Streak],
  cell_size: Int,
) -> Picture {
  theme = @theme else if @paper is none { Theme.dark } else { Theme.light }
  poster.compose(chart, inks.choose(chart, primes, @colorings), streaks, cell_size, theme)
}

// `summary` is printed after the ranking. A save takes standard output by printing the picture, or
// by replacing or removing the file that standard output goes to.
type Outcome { summary: Text = "", took_standard_output: Bool = false }

// Standard output has many names, such as /dev/fd/1 and the file that it's redirected to.
fn is_standard_output(out: Path?) -> Bool {
  path = out else return true
  io.is_same_file(path, "/dev/stdout")
}

// Unlike `io.print_error`, this fails if the text is lost.
fn write_stderr(text: Str) {
  if Stderr.write(text) is :failed(reason) { fail io.Error { path: "standard error", reason } }
}

// A file is saved by way of a hidden draft. A signal would leave that behind, so here it cancels
// the save first. Pipes and terminals have no draft and may block, so a signal ends those at once.
fn write_stoppably(out: Path?, fill: fn(fn([u8]) fails io.Error) fails io.Error) {
  path = out else return io.with_stdout(fill)
  if io.stat(path) is some(found) and found.kind != :file { return io.save_or_print(path, fill) }

  (_, received) = sockets.until_signal([:int, :term, :hup], cleanup_time, () => {
    io.save_or_print(path, add => fill(piece => {
      if not tasks.yield_now() { fail io.error(path, :canceled) }
      add(piece)
    }))
  })

  if received is some(signal) { Signals.exit_with_signal(signal) }
}

fn save_poster(picture: Picture, format: Format, out: Path?) -> Outcome {
  // This comes first, since a save replaces the file.
  took_standard_output = is_standard_output(out)
  match format {
    :svg => write_stoppably(out, add => svg.write(picture, add))
    :ppm => {
      canvas = ppm.paint(picture)  // If memory runs out here, there's no draft to leave behind.
      write_stoppably(out, add => canvas.write(add))
    }
  }

  Outcome { took_standard_output }
}

// `names` has one for each of a wall's sheets, in order.
type SheetFiles { folder: Path, names: List<Text>, leftovers: Leftovers }

fn SheetFiles.new(wall: Wall, out: cli.FileOrDash, clean: Bool) -> SheetFiles {
  file = out.file() else panic("a name with no ending was refused")
  poster_name = file.text().cut_last('/').1 else file.text()
  SheetFiles {
    folder: "{file.setting().parent_folder()}",
    names: wall.sheets().map(sheet => sheet.file_name(poster_name)),
    leftovers: if clean { :remove(Set.of(walls.possible_names(poster_name))) } else { :keep },
  }
}

// Whether standard output goes to a file that saving these would replace or remove.
fn SheetFiles.has_standard_output(self) -> Bool {
  affected = match @leftovers {
    :keep => @names
    :remove(possible_names) => @names + possible_names.keys()
  }

  affected.any(name => {
    path: Path = "{@folder}/{name}"
    io.stat_no_follow(path)?.kind == :file and is_standard_output(path)
  })
}

// Returns how many leftovers it removed.
fn save_sheets(picture: Picture, wall: Wall, format: Format, files: SheetFiles) -> Int {
  proved require wall.down() <= 99

  SheetFiles { folder, names, leftovers } = files
  sheets = wall.sheets()
  match format {
    :svg => file_sets.save(folder, names, leftovers, (at, add) => {
      svg.write_sheet(picture, wall, sheets[at], add)
    })
    :ppm => {
      canvas = ppm.paint(picture)
      file_sets.save(folder, names, leftovers, (at, add) => {
        canvas.write_piece(sheets[at].piece, add)
      })
    }
  }
}

// Works out the wall's size, and saves its sheets if there's an --out.
fn make_wall(picture: Picture, format: Format, paper: Paper, options: Options) -> Outcome {
  wall = Wall { paper, across: options.across else 1, poster: picture.frame }
  if wall.down() > walls.most_rows { fail TooManyRows { rows: wall.down() } }

  size = "\n{report.wall_size(wall, picture.grid.cell_width)}"
  out = options.out else return Outcome { summary: size }

  files = SheetFiles(wall, out, options.clean)
  took_standard_output = files.has_standard_output()  // As for a poster, this comes first.
  removed = save_sheets(picture, wall, format, files)
  summary = if options.clean { size + report.leftovers(removed) } else { size }
  Outcome { summary, took_standard_output }
}

// The ranking mustn't end up inside a picture that's printed, or in a file that's gone.
fn print_report(ranking_text: Str, outcome: Outcome) {
  text = ranking_text + outcome.summary
  if outcome.took_standard_output { write_stderr(text) } else { io.with_stdout(add => add(text)) }
}

fn run(options: Options, chart: Chart, cell_size: Int, format: Format) {
  primes = inks.primes_around(chart)
  min_length = options.min_length else max(chart.outer_ring().ceil_div(2), rays.shortest_ray)
  streaks = ranking.rank(chart, primes, min_length, options.top)
  ranking_text = report.text(chart, primes, min_length, streaks)
  outcome = match (options.paper, options.out) {
    (none, none) => Outcome {}
    (none, some(out)) =>
      save_poster(options.compose(chart, primes, streaks, cell_size), format, out.path())
    (some(paper), _) =>
      make_wall(options.compose(chart, primes, streaks, cell_size), format, paper, options)
  }

  print_report(ranking_text, outcome)
}

fn refuse(reason: LogLine) -> u8 { cli.report(cli.invalid("primewall", reason)) }

fn main() -> u8 {
  // A name that misleads is refused before `run`, which alone touches a file.
  claim never uses files except [run]
  claim every cli.read<Options>(_, _, _, _, _) returned given {
    if given.has_misleading_name() or given.has_no_ending_for_sheets() { run never called }
  }

  options = cli.read<Options>("primewall") catch e { return cli.report(e) }
  format = options.picture_format() catch e { return refuse(e.message) }
  last = options.start + (options.count - 1)
  chart = Chart { layout: options.layout, first: options.start, last }
  cell_size = options.cell_size else poster.usual_cell_size(chart)
  if cell_size > widest_chart / chart.cells_across() {
    return refuse("the chart would be over {widest_chart} pixels wide")
  }

  run(options, chart, cell_size, format) catch e {
    return match e {
      io.Error(reason) => io.report(1, "primewall: {reason}")
      TooManyRows(wall) => refuse(
        "the poster would need {wall.rows.with_commas()} rows of sheets, and {walls.most_rows} is the most"
      )
    }
  }

  0
}

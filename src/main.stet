// The command line. Only this module reads arguments or writes anything.
import cli
import io
import sockets
import tasks
import ./charts { Chart }
import ./inks { Coloring }
import ./layouts { Layout }
import ./pictures { Picture }
import ./poster
import ./ppm
import ./ranking
import ./rays
import ./report
import ./svg
import ./themes { Theme }

// Any wider, and a picture's pixels might not fit in a list. Memory runs out long before that.
const widest_chart = 1 << 22

// How long a save may take to clean up after a signal. A second Ctrl-C doesn't wait.
const cleanup_time = 30s

type Start = Int where it >= 0
type Count = Int where it >= 1
type MinLength = Int where it >= rays.shortest_ray
type CellSize = Int where it >= 1
type Format = svg | ppm

// Winds whole numbers into a spiral or a triangle, and prints the formulas of the straight rays
// that are most surprisingly rich in primes. With --out, it also draws the chart.
// Without --format, a name with a dot after its last slash (or anywhere, if it has no slash)
// must end in .svg or .ppm, in capitals or small letters. A name with no such dot gets an SVG.
data Options {
  start: Start = 1,           // the first number
  count: Count = 1_000_000,   // how many numbers
  layout: Layout = :square,   // how they're wound
  min_length: MinLength?,     // the shortest ray to rank, or else half the rings or rows
  top: Size = 5,              // how many rays to rank
  out: cli.FileOrDash?,       // where to save the picture
  format: Format?,            // the picture's format, which lets it have any name
  colorings: List<Coloring>,  // what to color by, or else primes; repeat it to combine them
  cell_size: CellSize?,       // the width of a cell, or else one that suits the count
  theme: Theme = :dark,       // the colors: for a screen, or for white paper
} where count - 1 <= charts.largest_number - start, "the range goes past 9,223,372,036,854,775,804"

Options is cli.Cli {
  start as "-s --start N",
  count as "-n --count N",
  layout as "-l --layout",
  min_length as "-m --min-length N",
  top as "-t --top N",
  out as "-o --out FILE",
  format as "-f --format",
  colorings as "-c --color",
  cell_size as "--cell-size PIXELS",
  theme as "--theme"
}

// Returns none if the picture's name has an ending that promises some other format.
fn Options.picture_format(self) -> Format? {
  claim (result is none) == @has_misleading_name()

  if @format is some(chosen) { return chosen }
  out = @out else return :svg
  format_named(out.text())
}

spec fn Options.has_misleading_name(self) -> Bool {
  @format is none and @out is some(out) and misleads(out.text())
}

// Whether a name has a dot after its last slash, and ends in neither .svg nor .ppm.
spec fn misleads(name: Str) -> Bool {
  (any at, byte in name.bytes { byte == '.' and not name.bytes[at..].has('/') })
    and not name.lower_ascii().ends_with(".svg")
    and not name.lower_ascii().ends_with(".ppm")
}

fn format_named(name: Str) -> Format? {
  claim (result is none) == misleads(name)

  lowered = name.lower_ascii()
  if lowered.ends_with(".ppm") { return :ppm }
  if lowered.ends_with(".svg") { return :svg }

  file_name = name.cut_last('/').1 else name
  if file_name.has('.') { none } else { :svg }
}

// Standard output has many names, such as /dev/fd/1 and the file that it's redirected to.
fn is_standard_output(out: cli.FileOrDash) -> Bool {
  path = out.path() else return true
  io.is_same_file(path, "/dev/stdout")
}

// Unlike `io.print_error`, this fails if the text is lost.
fn write_stderr(text: Str) {
  if Stderr.write(text) is :failed(reason) { fail io.Error { path: "standard error", reason } }
}

// A file is saved by way of a hidden draft. A signal would leave that behind, so here it cancels
// the save first. Pipes and terminals have no draft and may block, so a signal ends those at once.
fn save_or_print(out: Path?, fill: fn(fn([u8]) fails io.Error) fails io.Error) {
  path = out else return io.with_stdout(fill)
  if io.stat(path) is some(found) and found.kind != :file { return io.save_or_print(path, fill) }

  (_, received) = sockets.until_signal([:int, :term, :hup], cleanup_time, () => {
    io.save_or_print(path, add => fill(piece => {
      if not tasks.yield_now() { fail io.error(path, :canceled) }
      add(piece)
    }))
  })

  if received is some(signal) { Signals.exit_with_signal(signal) }
}

fn write_picture(picture: Picture, format: Format, out: Path?) {
  match format {
    :svg => save_or_print(out, add => svg.write(picture, add))
    :ppm => {
      canvas = ppm.paint(picture)  // If memory runs out here, there's no draft to leave behind.
      save_or_print(out, add => canvas.write(add))
    }
  }
}

fn run(options: Options, chart: Chart, cell_size: Int, format: Format) {
  primes = inks.primes_around(chart)
  min_length = options.min_length else max(chart.outer_ring().ceil_div(2), rays.shortest_ray)
  streaks = ranking.rank(chart, primes, min_length, options.top)
  words = report.text(chart, primes, min_length, streaks)

  if options.out is some(out) {
    is_printed = is_standard_output(out)  // This comes first, since a save replaces the file.
    chosen = inks.choose(chart, primes, options.colorings)
    picture = poster.compose(chart, chosen, streaks, cell_size, options.theme)
    write_picture(picture, format, out.path())

    // The ranking mustn't end up inside a picture that's printed.
    if is_printed { return write_stderr(words) }
  }

  io.with_stdout(add => add(words))
}

fn main() -> u8 {
  // A name that misleads is refused before `run`, which alone touches a file.
  claim never uses files except [run]
  claim every cli.read<Options>(_, _, _, _, _) returned given {
    if given.has_misleading_name() { run never called }
  }

  options = cli.read<Options>("primewall") catch e { return cli.report(e) }
  format = options.picture_format() else return cli.report(
    cli.invalid("primewall", "--out must end in .svg or .ppm, or else choose a --format")
  )

  last = options.start + (options.count - 1)
  chart = Chart { layout: options.layout, first: options.start, last }
  cell_size = options.cell_size else poster.usual_cell_size(chart)
  if cell_size > widest_chart / chart.cells_across() {
    return cli.report(
      cli.invalid("primewall", "the chart would be over {widest_chart} pixels wide")
    )
  }

  run(options, chart, cell_size, format) catch e { return io.report(1, "primewall: {e}") }
  0
}

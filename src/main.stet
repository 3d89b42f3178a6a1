import cli
import io
import random
import system
import ./discovery { Discovery, discover }
import ./figure { Figure }
import ./report { Phrasebook, Printout }
import ./scene { Duplicate, Scene }
import ./shelf { Entry, Shelf, Unpacked }
import ./steps { Degenerate }
import ./trials { Trial }

// Looks for points that lie on lines and circles of a geometry figure, and prints them as unproved
// conjectures, simplest first.
data Options {
  file: cli.FileOrDash,    // the starting figure and the allowed constructions
  objects: Size = 20_000,  // how many points, lines and circles to construct
  trials: Positive = 8,    // how many new random figures a conjecture has to pass
  min_steps: Size = 4,     // leave out conjectures with fewer steps
  top: Size?,              // print only this many conjectures
  seed: u64?,              // repeat the random choices of an earlier run
}

Options is cli.Cli { file as "FILE" }

type Positive = Int where it >= 1

type Failure { exit_code: u8, message: Text }

fn bad_figure(message: Str) -> Failure { Failure { exit_code: 1, message } }

fn read_figure(file: cli.FileOrDash) -> Figure {
  bytes = io.reader_or_stdin(file.path()).read_all() catch e {
    fail Failure { exit_code: 2, message: "{e}" }
  }

  text = bytes.utf8() else fail bad_figure("the figure isn't UTF-8 text")
  figure.parse(text) catch mistake {
    fail bad_figure("line {mistake.line_number}: {mistake.problem.message()}")
  }
}

fn build_scene(start: Figure, count: Size, edit rng: random.Rng) -> Scene {
  scene.grow(start.steps, start.allowed, count, edit rng) catch e {
    fail bad_figure(match e {
      Degenerate(found) => "the construction of {start.names[found.step]} is degenerate"
      Duplicate(found) =>
        "{start.names[found.second]} is always the same as {start.names[found.first]}"
    })
  }
}

fn summary(kind_counts: [Size; 3], found: Discovery, printed: Size, seed: u64) -> Text {
  [points, lines, circles] = kind_counts
  "points: {points}, lines: {lines}, circles: {circles}, hits: {found.hit_count}, "
    + "tried again: {found.promising_count}, survived: {found.findings.entries.size}, "
    + "printed: {printed}, seed: {seed}"
}

// The findings have to be in order, simplest first.
fn selection(findings: [Entry], min_steps: Size, top: Size?) -> [Entry] {
  long_enough = findings[findings.partition_point(found => found.step_count < min_steps)..]
  long_enough.first_items(top else long_enough.size)
}

const conjectures_per_write = 64
const writes_per_batch = 16

// Other cores word the next batch of conjectures while this one writes the last.
fn print_findings(shelf: Shelf, findings: [Entry], names: [Text], trial_count: Size) {
  proved require every found in findings { shelf.entries.has(found) }

  most_steps = findings.max_by(found => found.size)?.size else 0
  book = Phrasebook(names, most_steps, trial_count)
  var batches = List.filled(2, List.filled(writes_per_batch, Printout()))

  // The pipeline can't call the function that this passes, but a lost write still makes it fail.
  io.with_stdout(_ => {
    _ = batches.pipeline(
      findings.size.ceil_div(conjectures_per_write * writes_per_batch),
      (batch, edit printouts) => {
        printouts.parallel_each((i, edit printout) => {
          first = min((batch * writes_per_batch + i) * conjectures_per_write, findings.size)
          var unpacked = Unpacked {}
          printout.clear()
          for index, found in findings[first..].first_items(conjectures_per_write) {
            shelf.unpack(found, edit unpacked)
            printout.add(first + index + 1, unpacked.conjecture, book)
          }
        })

        true
      },
      (_, edit printouts) => for printout in printouts { Stdout.write(printout.bytes()) },
    )
  }) catch e {
    fail Failure { exit_code: 3, message: "the output is incomplete: {e}" }
  }
}

fn run(options: Options) {
  start = read_figure(options.file)
  seed = options.seed else u64(Random.below(1_000_000_000))
  var rng = random.new(seed)
  built = build_scene(start, options.objects, edit rng)
  kind_counts = copy built.kind_counts
  trials = List.filled_by(options.trials, _ => Trial.random(edit rng))
  found = discover(built, trials, rng.next())
  chosen = selection(found.findings.entries, options.min_steps, options.top)
  print_findings(found.findings, chosen, start.names, trials.size)
  io.print_error(summary(kind_counts, found, chosen.size, seed))
}

fn main() -> u8 {
  options = cli.read<Options>("coincidences") catch e { return cli.report(e) }
  run(options) catch failure {
    return io.report(failure.exit_code, "coincidences: {system.unquoted_line(failure.message)}")
  }

  0
}

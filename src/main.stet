import cli
import io
import random
import system
import ./conjecture { Conjecture }
import ./discovery { Discovery, discover }
import ./figure { Figure }
import ./freshness { Verdict, are_deserved, fresh_ones, just_the_fresh, sift }
import ./known { read_known_file }
import ./lines { Mistake }
import ./printing { print_findings }
import ./report { Phrasebook }
import ./scene { Duplicate, Scene }
import ./shelf { Entry, Shelf, are_simplest_first, most_objects }
import ./steps { Degenerate, Id }
import ./trials { Trial, has_passed }

// Looks for points that lie on lines and circles of a geometry figure, and prints them as unproved
// conjectures, simplest first.
data Options {
  file: cli.FileOrDash,           // the starting figure and the allowed constructions
  objects: ObjectCount = 20_000,  // how many points, lines and circles to construct
  trials: TrialCount = 8,         // how many new random figures a conjecture has to pass
  min_steps: Size = 4,            // leave out conjectures with fewer steps
  top: Size?,                     // print only this many conjectures
  seed: u64?,                     // repeat the random choices of an earlier run
  known: List<cli.File>,          // leave out the problems that are in this file
  using: List<Text>,              // print only the conjectures that have this object of the figure
}

Options is cli.Cli {
  file as "FILE", known as "--known FILE", using as "--using NAME"
}

const max_objects = 10_000_000
const max_trials = 100_000

type ObjectCount = Int where 0 <= it <= max_objects
type TrialCount = Int where 1 <= it <= max_trials

// The library doesn't give an option's limits if the number is too large even for an Int.
fn with_limits(take error: cli.Error) -> cli.Error {
  if error.reason is not :invalid { return error }
  match "{error.name}" {
    "--objects" => cli.invalid("coincidences", "--objects must be 0 to {max_objects}")
    "--trials" => cli.invalid("coincidences", "--trials must be 1 to {max_trials}")
    else => error
  }
}

type Failure { exit_code: u8, message: Text }

fn bad_input(message: Str) -> Failure { Failure { exit_code: 1, message } }
fn unreadable(error: io.Error) -> Failure { Failure { exit_code: 2, message: "{error}" } }

fn read_figure(file: cli.FileOrDash) -> Figure {
  bytes = io.reader_or_stdin(file.path()).read_all() catch e { fail unreadable(e) }

  text = bytes.utf8() else fail bad_input("the figure isn't UTF-8 text")
  start = figure.parse(text) catch mistake { fail bad_input(mistake.description()) }

  if start.steps.is_empty() { fail bad_input("the figure has no points") }
  start
}

fn build_scene(start: Figure, count: Size, edit rng: random.Rng) -> Scene {
  scene.grow(start.steps, start.allowed, count, edit rng) catch e {
    fail bad_input(match e {
      Degenerate(found) => "the construction of {start.names[found.step]} is degenerate"
      Duplicate(found) =>
        "{start.names[found.second]} is always the same as {start.names[found.first]}"
    })
  }
}

// They are the objects that have these names in the figure, and no others.
spec fn are_called(objects: [Id], names: [Text], start: Figure) -> Bool {
  (every name in names {
    any object in objects { is_called(object, name, start) }
  })
    and every object in objects {
      any name in names { is_called(object, name, start) }
    }
}

spec fn is_called(object: Id, name: Text, start: Figure) -> Bool {
  object < start.names.size and start.names[object] == name
}

// One of its objects is printed under this name of the coach's.
spec fn has_name(conjecture: Conjecture, name: Text, start: Figure) -> Bool {
  any origin in conjecture.origins { origin is some(object) and is_called(object, name, start) }
}

fn objects_named(names: [Text], start: Figure) -> List<Id> {
  claim succeeds == every name in names { start.names.has(name) }
  claim if succeeds { are_called(result, names, start) }

  var objects = List<Id>()
  for name in names {
    id = start.names.find(name)
      else fail Failure { exit_code: 2, message: "--using: the figure doesn't define `{name}`" }
    objects.push_unique(u32(id))
  }

  objects
}

fn read_known(files: [cli.File], trials: [Trial]) -> Shelf {
  claim if succeeds {
    every entry in result.entries {
      has_passed(entry.conjecture, trials) and not entry.conjecture.repeats_a_step()
    }
  }

  var problems = Shelf()
  for number, file in files {
    page = {
      var reader = io.reader(file.path())
      read_known_file(number, trials, () => reader.next())
    } catch e {
      fail match e {
        io.Error(error) => unreadable(error)
        Mistake(mistake) => bad_input("{file.text()}: {mistake.description()}")
      }
    }

    problems.add_pages([page])
  }

  problems
}

fn summary(
  kind_counts: [Size; 3],
  found: Discovery,
  verdicts: [Verdict],
  printed: Size,
  seed: u64,
) -> Text {
  [points, lines, circles] = kind_counts
  "points: {points}, lines: {lines}, circles: {circles}, hits: {found.hit_count}, "
    + "tried again: {found.promising_count}, survived: {found.findings.entries.size}, "
    + "known: {verdicts.count(verdict => verdict is :known)}, "
    + "restated: {verdicts.count(verdict => verdict is :restated)}, "
    + "printed: {printed}, seed: {seed}"
}

// The findings that the options ask for, in the same order.
spec fn wanted(findings: [Entry], min_steps: Size, top: Size?) -> [Entry] {
  long_enough = findings.filter(found => found.conjecture.step_count() >= min_steps)
  long_enough[..min(top else long_enough.size, long_enough.size)]
}

fn selection(findings: [Entry], min_steps: Size, top: Size?) -> [Entry] {
  proved require are_simplest_first(findings)
  claim result == wanted(findings, min_steps, top)
  claim are_simplest_first(result) and every chosen in result { findings.has(chosen) }

  long_enough = findings[findings.partition_point(found => found.step_count < min_steps)..]
  prove long_enough == findings.filter(found => found.conjecture.step_count() >= min_steps)
  long_enough.first_items(top else long_enough.size)
}

fn run(options: Options) {
  // What's printed is what the options ask for, out of what has passed that many trials and is
  // fresh. Whatever isn't fresh really is the same problem as another.
  claim before print_findings(_, chosen, _) {
    any discover(_, trials, _, _) returned found {
      trials.size == options.trials
        and (any sift(_, had) returned verdicts {
          fresh = just_the_fresh(found.findings.entries, verdicts)
          are_deserved(verdicts, found.findings.entries, had.entries)
            and chosen == wanted(fresh, options.min_steps, options.top)
        })
        and are_simplest_first(chosen)
        and every entry in chosen {
          entry.conjecture.is_proper()
            and every trial in trials { trial.confirms(entry.conjecture) }
        }
    }
  }

  // The known problems are those of the coach's files, which have been through the same trials.
  claim before sift(_, had) {
    any discover(_, trials, _, _) returned _ {
      any read_known(files, tried) returned saved {
        identical(files, options.known) and tried == trials and saved.entries == had.entries
      }
    }
  }

  // The search is asked for just the objects that the coach named, and all that's printed has them.
  claim before discover(_, _, objects, _) {
    any read_figure(_) returned described { are_called(objects, options.using, described) }
  }

  claim before print_findings(_, chosen, _) {
    any read_figure(_) returned described {
      (any Phrasebook.new(names, _, _) returned _ { names == described.names })
        and every entry in chosen {
          every name in options.using { has_name(entry.conjecture, name, described) }
        }
    }
  }

  // Nothing that's printed would be refused as a slip that repeats a step.
  claim before print_findings(_, chosen, _) {
    every entry in chosen { not entry.conjecture.repeats_a_step() }
  }

  claim before Phrasebook.new(_, _, trial_count) { trial_count == options.trials }
  claim print_findings.calls.size <= 1 and if succeeds { print_findings returned _ }

  start = read_figure(options.file)
  seed = options.seed else u64(Random.below(1_000_000_000))
  var rng = random.new(seed)
  built = build_scene(start, options.objects, edit rng)
  using = objects_named(options.using, start)
  kind_counts = copy built.kind_counts
  trials = List.filled_by(options.trials, _ => Trial.random(edit rng))
  known_problems = read_known(options.known, trials)
  found = discover(built, trials, using, rng.next())
  verdicts = sift(found.findings, known_problems)
  fresh = fresh_ones(found.findings.entries, verdicts)
  chosen = selection(fresh, options.min_steps, options.top)
  _ = print_findings(
    found.findings,
    chosen,
    Phrasebook(start.names, most_objects(chosen), trials.size),
  ) catch e {
    fail Failure { exit_code: 3, message: "the output is incomplete: {e}" }
  }

  io.print_error(summary(kind_counts, found, verdicts, chosen.size, seed))
}

// Apart from --help, nothing else is printed, and only `run` prints findings.
claim never uses Stdout except [cli.read, cli.report, print_findings]
claim never uses print_findings except [run]

fn main() -> u8 {
  options = cli.read<Options>("coincidences") catch e { return cli.report(with_limits(e)) }
  run(options) catch failure {
    return io.report(failure.exit_code, "coincidences: {system.unquoted_line(failure.message)}")
  }

  0
}

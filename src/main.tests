// These tests run the real main on a simulated machine. Those of --known and --using have files of
// their own, which share the helpers here.
import server/scenarios { CommandResult, run_command }
import ./samples { medians, midline, simson }

pub const triangle: [u8] = embed "../figures/triangle.txt"
pub const incircle: [u8] = embed "../figures/incircle.txt"

// M, I and N are collinear, and so in the same way are K, I and L.
pub const touch_points = """
  points A B C
  a = line B C
  c = line A B
  I = incenter A B C
  D = foot I a
  F = foot I c
  M = midpoint B C
  N = midpoint A D
  K = midpoint A B
  L = midpoint C F
  u = line I N
  v = line I K
  allow line
  """

// F is on ω wherever I is.
pub const two_feet = """
  points A B C
  b = line C A
  c = line A B
  I = incenter A B C
  E = foot I b
  F = foot I c
  ω = circle A I E
  allow line
  """

pub const altitude_feet = """
  # Feet from the foot of an altitude.
  points A B C
  a = line B C
  b = line C A
  c = line A B
  F = foot C c
  X = foot F a
  Y = foot F b
  k = circle A B X
  j = circle C F X
  allow line

  """

// The conjecture that `two_feet` gives. `altitude_feet` gives it too, in other labels.
pub const right_angles = """
  Conjecture 1 (unproved): 5 steps, passed 8 fresh trials
    Take any points A, B, C, P1.
    Let c be the line through A and B.
    Let P2 be the foot of the perpendicular from P1 to c.
    Let b be the line through C and A.
    Let P3 be the foot of the perpendicular from P1 to b.
    Let k1 be the circle through A, P1 and P3.
    Then P2 lies on k1.

  """

pub fn with_tool(scene: fn()) {
  scenarios.run(main, autostart: false, files: [("medians", medians)], scene)
}

// Runs the tool on a figure with seed 1. Each known file is given as a name and its text.
pub fn run_on(
  start: Str,
  options: Str = "",
  known: [(Str, Str)] = [],
  objects: Size = 0,
) -> CommandResult {
  var command = "- --seed 1 --objects {objects} {options}"
  for (name, text) in known {
    scenarios.write_file(name, text)
    command.add(" --known {name}")
  }

  run_command(command, input: start)
}

pub fn refusal(message: Str) -> CommandResult {
  CommandResult { exit_code: 1, stderr: "coincidences: {message}\n" }
}

// Returns each conjecture that a run printed, without its number.
pub fn problems_in(result: CommandResult) -> List<Text> {
  expect result.exit_code == 0
  result.stdout.split_text("Conjecture ")
    .filter_map(text => text.cut(' ').1.map(rest => copy rest.trim()))
}

// What a run prints.

test "finds that the medians meet" with scenarios {
  with_tool(() => {
    expect run_command("medians --seed 5") == CommandResult {
      stdout: """
        Conjecture 1 (unproved): 7 steps, passed 8 fresh trials
          Take any points A, B, C.
          Let D be the midpoint of B and C.
          Let a be the line through A and D.
          Let E be the midpoint of C and A.
          Let b be the line through B and E.
          Let G be the intersection of a and b.
          Let F be the midpoint of A and B.
          Let c be the line through C and F.
          Then G lies on c.

        """,
      stderr: "points: 7, lines: 3, circles: 0, hits: 9, tried again: 1, survived: 1, known: 0, restated: 0, printed: 1, seed: 5\n",
    }
  })
}

test "a problem isn't printed again in other words" with scenarios {
  with_tool(() => {
    result = run_on(touch_points)
    expect result.exit_code == 0
    expect result.stderr.contains("survived: 2, known: 0, restated: 1, printed: 1,")
    expect result.stdout == """
      Conjecture 1 (unproved): 6 steps, passed 8 fresh trials
        Take any points A, B, C.
        Let M be the midpoint of B and C.
        Let I be the incenter of A, B and C.
        Let a be the line through B and C.
        Let D be the foot of the perpendicular from I to a.
        Let N be the midpoint of A and D.
        Let u be the line through I and N.
        Then M lies on u.

      """
  })
}

fn headings(arguments: Str) -> List<Text> {
  result = run_command("- --objects 600 {arguments}", input: triangle.utf8_lossy())
  expect result.exit_code == 0
  result.stdout.lines().filter(line => line.starts_with("Conjecture")).map(line => copy line)
}

test "options choose which conjectures are printed" with scenarios {
  with_tool(() => {
    all_headings = headings("")
    expect all_headings.size > 2 and all_headings.all(heading => heading.contains("(unproved)"))
    expect headings("--top 2") == all_headings[..2]
    expect headings("--min-steps 5 --trials 2")[0]
      == "Conjecture 1 (unproved): 5 steps, passed 2 fresh trials"
    expect headings("--min-steps 99").is_empty()
  })
}

// Expects a run to print this, and its counts to begin with these.
fn expect_printed(result: CommandResult, stdout: Str, counts: Str) {
  expect result.exit_code == 0 and result.stdout == stdout and result.stderr.starts_with(counts)
}

test "a hit is printed in its general form" with scenarios {
  general_form = """
    Conjecture 1 (unproved): 9 steps, passed 8 fresh trials
      Take any points A, B, C.
      Let k be the circle through A, B and C.
      Let P1 be any point on k.
      Let a be the line through B and C.
      Let P2 be the foot of the perpendicular from P1 to a.
      Let b be the line through C and A.
      Let P3 be the foot of the perpendicular from P1 to b.
      Let c be the line through A and B.
      Let P4 be the foot of the perpendicular from P1 to c.
      Let m1 be the line through P3 and P4.
      Then P2 lies on m1.

    """

  with_tool(() => {
    expect_printed(
      run_on(simson),
      general_form,
      "points: 7, lines: 6, circles: 1, hits: 19, tried again: 1,",
    )
  })
}

test "a general form's new objects get names that the coach hasn't used" with scenarios {
  start = "points A B P1 m1\nk = diameter A B\nO = center k\nl = perpendicular_bisector A B\n"
  general_form = """
    Conjecture 1 (unproved): 3 steps, passed 1 fresh trial
      Take any points A, B, P2.
      Let k1 be the circle through A, B and P2.
      Let P3 be the center of k1.
      Let l be the perpendicular bisector of A and B.
      Then P3 lies on l.

    """

  with_tool(() => {
    result = run_on(start, "--min-steps 0 --trials 1")
    expect_printed(
      result,
      general_form,
      "points: 5, lines: 1, circles: 1, hits: 3, tried again: 1,",
    )
  })
}

test "a long chain of steps is dropped if any point would do" with scenarios {
  var start = "points A B C X0\n"
  for i in 0..70 {
    start.add("X{i + 1} = midpoint X{i} {["A", "B", "C"][i % 3]}\n")
  }

  start.add("b = line C A\nc = line A B\nE = foot X70 b\nF = foot X70 c\nk = circle A X70 E\n")
  with_tool(() => {
    expect_printed(
      run_on(start),
      right_angles,
      "points: 76, lines: 2, circles: 1, hits: 10, tried again: 1,",
    )
  })
}

test "a hit that adding vectors settles isn't tried" with scenarios {
  with_tool(() => {
    result = run_on(midline, "--min-steps 0")
    expect_printed(result, "", "points: 7, lines: 1, circles: 0, hits: 3, tried again: 0,")
  })
}

test "a point isn't reported on a circle that's far back in its construction" with scenarios {
  start = """
    points A B C
    k = circle A B C
    O = center k
    a = line B C
    Q = reflect O a
    N = midpoint A Q
    H = reflect O N
    R = reflect H a
    """

  with_tool(() => {
    result = run_on(start, "--min-steps 0")
    expect_printed(result, "", "points: 8, lines: 1, circles: 1, hits: 6, tried again: 0,")
  })
}

// Mistakes in the figure.

test "says what's wrong with a figure" with scenarios {
  with_tool(() => {
    expect run_command("-", input: "points A\nM = midpoint A B")
      == refusal("line 2: B isn't defined above this line")
    expect run_command("-", input: "points A\nl = line A A")
      == refusal("the construction of l is degenerate")
    expect run_command("-", input: "points A B\nl = line A B\nm = line B A")
      == refusal("m is always the same as l")
    scenarios.write_file("binary", [u8(255)])
    expect run_command("binary") == refusal("the figure isn't UTF-8 text")
  })
}

test "parallel lines can't cross, and one center can't have two names" with scenarios {
  parallels = "points A B C\nl = line A B\nm = parallel C l\nX = intersect l m\n"
  two_centers = """
    points A B C
    k = circle A B C
    O = center k
    p = perpendicular_bisector A B
    q = perpendicular_bisector B C
    X = intersect p q
    """

  with_tool(() => {
    expect run_on(parallels) == refusal("the construction of X is degenerate")
    expect run_on(two_centers) == refusal("X is always the same as O")
  })
}

test "a figure with no points is a mistake" with scenarios {
  with_tool(() => {
    start: Text = each(altitude_feet.replace("\n", " "), "", "allow line")
    expect run_command("- {each("", "--using A")}", input: start)
      == refusal("the figure has no points")
    expect run_command("-", input: "P = point").exit_code == 0
  })
}

// Mistakes in the command line.

test "says what's wrong with a command line" with scenarios {
  with_tool(() => {
    expect run_command("x")
      == CommandResult { exit_code: 2, stderr: "coincidences: \"x\": no such file or folder\n" }

    expect run_command("medians --trials 0").exit_code == 2
    expect run_command("medians --objects -1").exit_code == 2
  })
}

fn bad_option(message: Str) -> CommandResult {
  CommandResult { exit_code: 2, stderr: "coincidences: {message} (see --help)\n" }
}

test "too many trials or objects is a bad option, whatever the figure" with scenarios {
  with_tool(() => {
    file = each("medians", "missing")
    zeros = "0".repeat(each(0, 8, 40))
    expect run_command("{file} --trials 100001{zeros}")
      == bad_option("--trials must be 1 to 100000")
    expect run_command("{file} --objects 10000001{zeros}")
      == bad_option("--objects must be 0 to 10000000")
  })
}

test "--help gives the limits" with scenarios {
  with_tool(() => {
    help = run_command("--help").stdout
    expect help.contains("(0 to 10000000)") and help.contains("(1 to 100000)")
  })
}

test "any option that takes a number either refuses a huge one or copes with it" with scenarios {
  with_tool(() => {
    number = "9".repeat(each(9, 13, 16, 18, 19, 20))
    for line in run_command("--help").stdout.lines() {
      [option, "N", ..] = line.words().list() else continue
      size = if option == "--objects" { "" } else { "--objects 300" }
      result = run_command("- {option} {number} {size}", input: incircle.utf8_lossy())
      expect result.exit_code == 0
        or (result.exit_code == 2 and result.stderr.starts_with("coincidences: {option} "))
    }
  })
}

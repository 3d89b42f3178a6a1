// These tests run the real main on a simulated machine.
import server/scenarios { CommandResult, run_command }
import ./samples { medians }

const triangle: [u8] = embed "../figures/triangle.txt"
const incircle: [u8] = embed "../figures/incircle.txt"

fn with_tool(scene: fn()) {
  scenarios.run(main, autostart: false, files: [("medians", medians)], scene)
}

test "finds that the medians meet" with scenarios {
  with_tool(() => {
    expect run_command("medians --seed 5") == CommandResult {
      stdout: """
        Conjecture 1 (unproved): 7 steps, passed 8 fresh trials
          Take any points A, B, C.
          Let D be the midpoint of B and C.
          Let a be the line through A and D.
          Let E be the midpoint of C and A.
          Let b be the line through B and E.
          Let G be the intersection of a and b.
          Let F be the midpoint of A and B.
          Let c be the line through C and F.
          Then G lies on c.

        """,
      stderr: "points: 7, lines: 3, circles: 0, hits: 9, tried again: 1, survived: 1, known: 0, restated: 0, printed: 1, seed: 5\n",
    }
  })
}

fn headings(arguments: Str) -> List<Text> {
  result = run_command("- --objects 600 {arguments}", input: triangle.utf8_lossy())
  expect result.exit_code == 0
  result.stdout.lines().filter(line => line.starts_with("Conjecture")).map(line => copy line)
}

test "options choose which conjectures are printed" with scenarios {
  with_tool(() => {
    all_headings = headings("")
    expect all_headings.size > 2 and all_headings.all(heading => heading.contains("(unproved)"))
    expect headings("--top 2") == all_headings[..2]
    expect headings("--min-steps 5 --trials 2")[0]
      == "Conjecture 1 (unproved): 5 steps, passed 2 fresh trials"
    expect headings("--min-steps 99").is_empty()
  })
}

fn refusal(message: Str) -> CommandResult {
  CommandResult { exit_code: 1, stderr: "coincidences: {message}\n" }
}

test "says what's wrong with a figure" with scenarios {
  with_tool(() => {
    expect run_command("-", input: "points A\nM = midpoint A B")
      == refusal("line 2: B isn't defined above this line")
    expect run_command("-", input: "points A\nl = line A A")
      == refusal("the construction of l is degenerate")
    expect run_command("-", input: "points A B\nl = line A B\nm = line B A")
      == refusal("m is always the same as l")
    scenarios.write_file("binary", [u8(255)])
    expect run_command("binary") == refusal("the figure isn't UTF-8 text")
  })
}

test "says what's wrong with a command line" with scenarios {
  with_tool(() => {
    expect run_command("x")
      == CommandResult { exit_code: 2, stderr: "coincidences: \"x\": no such file or folder\n" }

    expect run_command("medians --trials 0").exit_code == 2
    expect run_command("medians --objects -1").exit_code == 2
  })
}

// M, I and N are collinear, and so in the same way are K, I and L.
const touch_points = """
  points A B C
  a = line B C
  c = line A B
  I = incenter A B C
  D = foot I a
  F = foot I c
  M = midpoint B C
  N = midpoint A D
  K = midpoint A B
  L = midpoint C F
  u = line I N
  v = line I K
  allow line
  """

test "a problem isn't printed again in other words" with scenarios {
  with_tool(() => {
    result = run_command("- --objects 0 --seed 1", input: touch_points)
    expect result.exit_code == 0
    expect result.stderr.contains("survived: 2, known: 0, restated: 1, printed: 1,")
    expect result.stdout == """
      Conjecture 1 (unproved): 6 steps, passed 8 fresh trials
        Take any points A, B, C.
        Let M be the midpoint of B and C.
        Let I be the incenter of A, B and C.
        Let a be the line through B and C.
        Let D be the foot of the perpendicular from I to a.
        Let N be the midpoint of A and D.
        Let u be the line through I and N.
        Then M lies on u.

      """
  })
}

// Returns each conjecture that a run printed, without its number.
fn problems_in(result: CommandResult) -> List<Text> {
  expect result.exit_code == 0
  result.stdout.split_text("Conjecture ")
    .filter_map(text => text.cut(' ').1.map(rest => copy rest.trim()))
}

test "a run's first few, once they're known, leave exactly the rest" with scenarios {
  with_tool(() => {
    scenarios.write_file("figure", triangle)
    command = "figure --objects 3000 --seed 1 --min-steps {each(0, 7)} {each("", "--using C")}"
    everything = problems_in(run_command(command))
    expect everything.size > 20
    for top in [0, 1, 20, everything.size] {
      scenarios.write_file("saved", run_command("{command} --top {top}").stdout)
      expect problems_in(run_command("{command} --known saved")) == everything[top..]
    }
  })
}

test "reads a known file from Windows, and counts what the options wouldn't print" with scenarios {
  with_tool(() => {
    scenarios.write_file("saved", "\u{feff}" + run_command("medians").stdout.replace("\n", "\r\n"))
    result = run_command("medians --known saved {each("", "--top 0", "--min-steps 99")}")
    expect problems_in(result).is_empty()
    expect result.stderr.contains("survived: 1, known: 1, restated: 0, printed: 0,")
  })
}

test "names a known file that can't be read, or isn't text" with scenarios {
  with_tool(() => {
    expect run_command("medians --known lemmas.txt") == CommandResult {
      exit_code: 2,
      stderr: "coincidences: \"lemmas.txt\": no such file or folder\n",
    }

    scenarios.write_file("binary", [u8(10), 255])
    expect run_command("medians --known binary")
      == refusal("binary: line 2: the line isn't UTF-8 text")
  })
}

fn run_with_known(start: Str, options: Str, files: [(Str, Str)]) -> CommandResult {
  var command = "- --seed 1 {options}"
  for (name, text) in files {
    scenarios.write_file(name, text)
    command.add(" --known {name}")
  }

  run_command(command, input: start)
}

test "--top applies to what's left by several known files" with scenarios {
  camp = """
    Conjecture 1 (unproved): 5 steps, passed 8 fresh trials
      Take any points A, B, C, P1.
      Let c be the line through A and B.
      Let P2 be the foot of the perpendicular from P1 to c.
      Let b be the line through C and A.
      Let P3 be the foot of the perpendicular from P1 to b.
      Let k1 be the circle through A, P1 and P3.
      Then P2 lies on k1.

    Conjecture 2 (unproved): 5 steps, passed 8 fresh trials
      Take any points A, B, C, P1.
      Let m1 be the line through B and P1.
      Let P2 be the foot of the perpendicular from A to m1.
      Let b be the line through C and A.
      Let P3 be the foot of the perpendicular from P1 to b.
      Let k1 be the circle through A, P1 and P3.
      Then P2 lies on k1.
    Conjecture 1 (unproved): 6 steps, passed 8 fresh trials
      Take any points A, B, C.
      Let I be the incenter of A, B and C.
      Let k1 be the circle through A, B and I.
      Let m1 be the tangent at A to k1.
      Let Γ be the circle through A, B and C.
      Let P1 be the point other than A where m1 meets Γ.
      Let m2 be the tangent at B to k1.
      Then P1 lies on m2.
    """

  exam = """
    Conjecture 1 (unproved): 6 steps, passed 8 fresh trials
      Take any points A, B, C.
      Let I be the incenter of A, B and C.
      Let c be the line through A and B.
      Let F be the foot of the perpendicular from I to c.
      Let P1 be the midpoint of C and F.
      Let P2 be the midpoint of A and B.
      Let m1 be the line through I and P2.
      Then P1 lies on m1.
    """

  with_tool(() => {
    result = run_with_known(incircle.utf8_lossy(), "--objects 20000 --top 2", [
      ("camp.txt", camp),
      ("exam.txt", exam),
    ])
    expect result.exit_code == 0 and result.stderr.contains("known: 5, restated: 27,")
    expect result.stdout == """
      Conjecture 1 (unproved): 6 steps, passed 8 fresh trials
        Take any points A, B, C.
        Let I be the incenter of A, B and C.
        Let m1 be the line through B and I.
        Let P1 be the foot of the perpendicular from A to m1.
        Let P2 be the midpoint of A and B.
        Let P3 be the midpoint of A and C.
        Let m2 be the line through P2 and P3.
        Then P1 lies on m2.

      Conjecture 2 (unproved): 6 steps, passed 8 fresh trials
        Take any points A, B, C.
        Let Γ be the circle through A, B and C.
        Let P1 be any point on Γ.
        Let P2 be the midpoint of A and P1.
        Let P3 be the midpoint of A and B.
        Let P4 be the midpoint of A and C.
        Let k1 be the circle through A, P3 and P4.
        Then P2 lies on k1.

      """
  })
}

const altitude_feet = """
  # Feet from the foot of an altitude.
  points A B C
  a = line B C
  b = line C A
  c = line A B
  F = foot C c
  X = foot F a
  Y = foot F b
  k = circle A B X
  j = circle C F X
  allow line

  """

test "a problem is known under other names, and with another point on its circle" with scenarios {
  lemmas = """
    # Typed by hand.
    Take any points U, V, W, Z.
    Let base be the line through W and V.
    Let T be the foot of the perpendicular from U to base.   # the altitude's foot

    Let M be the midpoint of U and Z.
    Let left be the line through V and U.
    Let right be the line through U and W.
    Let T' be the foot of the perpendicular from T to right.
    Let T_2 be the foot of the perpendicular from T to left.
    Let Ω be the circle through T_2, W and T'.
    Then V lies on Ω.
    """

  with_tool(() => {
    result = run_with_known(altitude_feet, "--objects 0", [("lemmas.txt", lemmas)])
    expect result.exit_code == 0 and result.stderr.contains("known: 1, restated: 0,")
    expect result.stdout == """
      Conjecture 1 (unproved): 5 steps, passed 8 fresh trials
        Take any points A, B, C, P1.
        Let b be the line through C and A.
        Let P2 be the foot of the perpendicular from P1 to b.
        Let a be the line through B and C.
        Let P3 be the foot of the perpendicular from P1 to a.
        Let k1 be the circle through C, P1 and P3.
        Then P2 lies on k1.

      """
  })
}

test "concurrent lines are known whichever two of them cross" with scenarios {
  start = """
    points A B C D
    a = line B C
    b = line C A
    c = line A B
    ha = perpendicular A a
    hb = perpendicular B b
    H = intersect ha hb
    F = foot C c
    hc = line C F
    d = line B D
    e = line D A
    ja = perpendicular A d
    jb = perpendicular B e
    J = intersect ja jb
    G = foot D c
    jd = line D J
    allow line
    """

  altitudes = """
    Take any points A, B, C.
    Let a be the line through B and C.
    Let b be the line through C and A.
    Let c be the line through A and B.
    Let x be the line through A perpendicular to a.
    Let y be the line through B perpendicular to b.
    Let F be the foot of the perpendicular from C to c.
    Let z be the line through F and C.
    Let H be the intersection of z and x.
    Then H lies on y.
    """

  with_tool(() => {
    result = run_with_known(start, "--objects 0", [("altitudes.txt", altitudes)])
    expect result.exit_code == 0 and result.stderr.contains("known: 1, restated: 1,")
    expect result.stdout == ""
  })
}

test "a known special case doesn't hide its general form" with scenarios {
  start = """
    points A B C
    b = line C A
    c = line A B
    I = incenter A B C
    E = foot I b
    F = foot I c
    k = circle A I E
    allow line
    """

  special = """
    Take any points A, B, C.
    Let b be the line through C and A.
    Let c be the line through A and B.
    Let I be the incenter of A, B and C.
    Let E be the foot of the perpendicular from I to b.
    Let F be the foot of the perpendicular from I to c.
    Let k be the circle through A, I and E.
    Then F lies on k.
    """

  with_tool(() => {
    result = run_with_known(start, "--objects 0", [("empty.txt", ""), ("special.txt", special)])
    expect result.exit_code == 0 and result.stderr.contains("known: 0, restated: 0,")
    expect result.stdout == """
      Conjecture 1 (unproved): 5 steps, passed 8 fresh trials
        Take any points A, B, C, P1.
        Let c be the line through A and B.
        Let P2 be the foot of the perpendicular from P1 to c.
        Let b be the line through C and A.
        Let P3 be the foot of the perpendicular from P1 to b.
        Let k1 be the circle through A, P1 and P3.
        Then P2 lies on k1.

      """
  })
}

test "a false conjecture is refused at its `Take` line" with scenarios {
  lemmas = """
    # The last step should be the midpoint of A and B.

    Conjecture 1 (unproved): 7 steps, passed 8 fresh trials
      Take any points A, B, C.
      Let D be the midpoint of B and C.
      Let E be the midpoint of C and A.
      Let x be the line through A and D.
      Let y be the line through B and E.
      Let G be the intersection of x and y.
      Let z be the line through C and G.
      Let F be the midpoint of A and D.
      Then F lies on z.
    """

  with_tool(() => {
    expect run_with_known(touch_points, "--objects 0", [("lemmas.txt", lemmas)])
      == refusal("lemmas.txt: line 4: this conjecture is false")
  })
}

test "a name belongs to its own conjecture" with scenarios {
  lemmas = """
    Take any points A, B, C.
    Let a be the line through B and C.
    Let M be the midpoint of A and B.
    Let m be the perpendicular bisector of A and B.
    Then M lies on m.
    Take any points A, B, C.
    Let D be the foot of the perpendicular from A to a.
    Let h be the line through A perpendicular to a.
    Then D lies on h.
    """

  with_tool(() => {
    expect run_with_known(touch_points, "--objects 0", [("lemmas.txt", lemmas)])
      == refusal("lemmas.txt: line 7: a isn't defined above this line")
  })
}

fn run_using(start: Str, options: Str) -> CommandResult {
  run_command("- --objects 0 --seed 1 {options}", input: start)
}

test "--using prints a problem in the wording that has the object" with scenarios {
  with_tool(() => {
    expect run_using(touch_points, "--using F") == CommandResult {
      stdout: """
        Conjecture 1 (unproved): 6 steps, passed 8 fresh trials
          Take any points A, B, C.
          Let I be the incenter of A, B and C.
          Let c be the line through A and B.
          Let F be the foot of the perpendicular from I to c.
          Let L be the midpoint of C and F.
          Let K be the midpoint of A and B.
          Let v be the line through I and K.
          Then L lies on v.

        """,
      stderr: "points: 10, lines: 4, circles: 0, hits: 14, tried again: 1, survived: 1, known: 0, restated: 0, printed: 1, seed: 1\n",
    }
  })
}

test "--using prints a problem in the labeling that has the object" with scenarios {
  with_tool(() => {
    result = run_using(touch_points.replace("line I K", "line I L"), "--using F")
    expect result.exit_code == 0
    expect result.stdout == """
      Conjecture 1 (unproved): 6 steps, passed 8 fresh trials
        Take any points A, B, C.
        Let K be the midpoint of A and B.
        Let I be the incenter of A, B and C.
        Let c be the line through A and B.
        Let F be the foot of the perpendicular from I to c.
        Let L be the midpoint of C and F.
        Let v be the line through I and L.
        Then K lies on v.

      """
  })
}

test "with several --using, one conjecture has to have them all" with scenarios {
  with_tool(() => {
    expect run_using(touch_points, "--using D --using F") == CommandResult {
      stderr: "points: 10, lines: 4, circles: 0, hits: 14, tried again: 0, survived: 0, known: 0, restated: 0, printed: 0, seed: 1\n",
    }
  })
}

// F is on ω wherever I is.
const two_feet = """
  points A B C
  b = line C A
  c = line A B
  I = incenter A B C
  E = foot I b
  F = foot I c
  ω = circle A I E
  allow line
  """

test "--using goes by the general form" with scenarios {
  with_tool(() => {
    result = run_using(two_feet, "--using {each("I", "F", "ω")}")
    expect problems_in(result).is_empty() and result.stderr.contains("tried again: 0, survived: 0,")
  })
}

test "--using takes lines and free points, and a name may be given twice" with scenarios {
  with_tool(() => {
    result = run_using(two_feet, "--using b --using A --using b")
    expect result.exit_code == 0
    expect result.stdout == """
      Conjecture 1 (unproved): 5 steps, passed 8 fresh trials
        Take any points A, B, C, P1.
        Let c be the line through A and B.
        Let P2 be the foot of the perpendicular from P1 to c.
        Let b be the line through C and A.
        Let P3 be the foot of the perpendicular from P1 to b.
        Let k1 be the circle through A, P1 and P3.
        Then P2 lies on k1.

      """
  })
}

test "--using refuses a name that the figure doesn't define, before any known file" with scenarios {
  with_tool(() => {
    scenarios.write_file("slip.txt", "Take any points A, B, C.\n")

    // P1 is printed, but it isn't the coach's name.
    name = each("Omega", "Ω", "i", "P1")
    start = if name == "Omega" { two_feet.replace("ω", "omega") } else { copy two_feet }
    expect run_using(start, "--using A --using {name} --using Z --known slip.txt")
      == CommandResult {
        exit_code: 2,
        stderr: "coincidences: --using: the figure doesn't define `{name}`\n",
      }
  })
}

test "a mistake in the figure comes before one in --using" with scenarios {
  with_tool(() => {
    expect run_using("points A\nM = midpoint A B", "--using Z")
      == refusal("line 2: B isn't defined above this line")
    expect run_using("points A\nl = line A A", "--using Z")
      == refusal("the construction of l is degenerate")
    expect run_using("points A B\nl = line A B\nm = line B A", "--using Z")
      == refusal("m is always the same as l")
  })
}

test "--using goes straight to a problem about the orthocenter" with scenarios {
  start = """
    points A B C
    a = line B C
    b = line C A
    c = line A B
    w = circle A B C
    O = center w
    D = foot A a
    E = foot B b
    F = foot C c
    ha = line A D
    hb = line B E
    H = intersect ha hb
    M = midpoint B C
    allow line intersect midpoint foot reflect circle center second tangent parallel perpendicular
    """

  with_tool(() => {
    result = run_command("- --objects 20000 --seed 1 --top 1 --using H", input: start)
    expect result.exit_code == 0
    expect result.stdout == """
      Conjecture 1 (unproved): 9 steps, passed 8 fresh trials
        Take any points A, B, C.
        Let a be the line through B and C.
        Let D be the foot of the perpendicular from A to a.
        Let ha be the line through A and D.
        Let P1 be the reflection of C in the line ha.
        Let b be the line through C and A.
        Let E be the foot of the perpendicular from B to b.
        Let hb be the line through B and E.
        Let H be the intersection of ha and hb.
        Let k1 be the circle through A, B and H.
        Then P1 lies on k1.

      """
  })
}

test "--min-steps and --top apply to what --using leaves" with scenarios {
  start = """
    points A B C
    a = line B C
    b = line C A
    c = line A B
    I = incenter A B C
    D = foot I a
    M = midpoint B C
    N = midpoint A D
    u = line I N
    R = reflect A a
    S = foot A a
    h = line A S
    F = foot C c
    X = foot F a
    Y = foot F b
    ω = circle A B X
    allow line
    """

  with_tool(() => {
    result = run_using(start, "--min-steps 5 --top 1 --using b")
    expect result.exit_code == 0
    expect result.stdout == """
      Conjecture 1 (unproved): 7 steps, passed 8 fresh trials
        Take any points A, B, C.
        Let c be the line through A and B.
        Let F be the foot of the perpendicular from C to c.
        Let b be the line through C and A.
        Let Y be the foot of the perpendicular from F to b.
        Let a be the line through B and C.
        Let X be the foot of the perpendicular from F to a.
        Let ω be the circle through A, B and X.
        Then Y lies on ω.

      """
  })
}

test "a problem that's known without the object is still known with --using" with scenarios {
  with_tool(() => {
    scenarios.write_file("saved", run_using(touch_points, "--using D").stdout)
    result = run_using(touch_points, "--using F --known saved")
    expect problems_in(result).is_empty()
    expect result.stderr.contains("survived: 1, known: 1, restated: 0, printed: 0,")
  })
}

// Goes by the printed words alone.
fn introduces(problem: Str, name: Str) -> Bool {
  problem.contains("  Let {name} be ") or problem.lines().any(line => {
    line.strip_prefix("  Take any points ") is some(points)
      and points.replace(".", "").split_text(", ").has(name)
  })
}

test "--using shows only problems that have the objects, and loses none that do" with scenarios {
  with_tool(() => {
    scenarios.write_file("figure", incircle)
    command = "figure --objects 3000 --seed 1 --min-steps 0"
    names = each("A", "b", "Γ", "I", "D", "F", "ω", "D F", "Γ I c").words().list()
    using = names.map(name => " --using {name}").join("")
    (everything, chosen) = (run_command(command), run_command(command + using))
    expect chosen.stderr.cut_text("tried").0 == everything.stderr.cut_text("tried").0

    shown = problems_in(chosen)
    expect shown.all(problem => names.all(name => introduces(problem, name)))

    // Searching the whole output by hand finds nothing more.
    by_hand =
      problems_in(everything).filter(problem => names.all(name => introduces(problem, name)))
    expect not by_hand.is_empty() and by_hand.all(problem => shown.has(problem))
  })
}

// The first of the two conjectures that `altitude_feet` gives.
const right_angles = """
  Conjecture 1 (unproved): 5 steps, passed 8 fresh trials
    Take any points A, B, C, P1.
    Let c be the line through A and B.
    Let P2 be the foot of the perpendicular from P1 to c.
    Let b be the line through C and A.
    Let P3 be the foot of the perpendicular from P1 to b.
    Let k1 be the circle through A, P1 and P3.
    Then P2 lies on k1.

  """

// It's true, but no run prints it, since R is built from k.
const reflected_orthocenter = """
  Take any points A, B, C.
  Let k be the circle through A, B and C.
  Let O be the center of k.
  Let a be the line through B and C.
  Let Q be the reflection of O in the line a.
  Let N be the midpoint of A and Q.
  Let H be the reflection of O in the point N.
  Let R be the reflection of H in the line a.
  Then R lies on k.
  """

test "reads a figure and a known file whose lines end in carriage returns" with scenarios {
  with_tool(() => {
    camp = right_angles.replace("\n", "\r")
    result = run_with_known(altitude_feet.replace("\n", "\r"), "--objects 0", [("camp.txt", camp)])
    expect result.exit_code == 0 and result.stderr.contains("known: 1, restated: 0, printed: 1,")
    expect result.stdout == """
      Conjecture 1 (unproved): 7 steps, passed 8 fresh trials
        Take any points A, B, C.
        Let c be the line through A and B.
        Let F be the foot of the perpendicular from C to c.
        Let b be the line through C and A.
        Let Y be the foot of the perpendicular from F to b.
        Let a be the line through B and C.
        Let X be the foot of the perpendicular from F to a.
        Let k be the circle through A, B and X.
        Then Y lies on k.

      """
  })
}

test "a conjecture that was pasted onto its heading is a mistake" with scenarios {
  with_tool(() => {
    camp = "# From last year's camp.\r\n\r\n"
      + reflected_orthocenter.replace("\n", "\r")
      + "\n\n"
      + right_angles.replace("\n", " ")
    expect run_with_known(altitude_feet, "--objects 0", [("camp.txt", camp)])
      == refusal("camp.txt: line 13: `Take any points` has to begin a new line")
  })
}

test "a figure with no points is a mistake" with scenarios {
  with_tool(() => {
    start: Text = each(altitude_feet.replace("\n", " "), "", "allow line")
    expect run_command("- {each("", "--using A")}", input: start)
      == refusal("the figure has no points")
    expect run_command("-", input: "P = point").exit_code == 0
  })
}

// Gives each line an ending at random, and the last may have none.
fn with_any_endings(lines: [Text], edit rng: random.Rng) -> Text {
  var text = ""
  for index, line in lines {
    text.add(line)
    var endings: List<Str> = ["\r", "\r\n"]
    if not text.ends_with("\r") { endings.push("\n") }  // Those two would make one ending.
    if index == lines.size - 1 { endings.push("") }
    text.add(endings[rng.below(endings.size)])
  }

  text
}

// Returns a file's lines, among which there may be some blank ones, comments and mistakes.
fn with_stray_lines(text: Str, edit rng: random.Rng) -> List<Text> {
  var lines = text.lines().map(line => copy line)
  for stray in rng.sample(["", "", "", " ", "# A comment.", "Oops."], rng.below(5)) {
    lines.insert(rng.below(lines.size + 1), stray)
  }

  lines
}

test "line endings make no difference, even to a mistake's line" (seed: u64) with scenarios {
  var rng = random.new(seed)
  start = with_stray_lines(altitude_feet, edit rng)
  camp = with_stray_lines(right_angles + reflected_orthocenter, edit rng)
  (odd_start, odd_camp) = (with_any_endings(start, edit rng), with_any_endings(camp, edit rng))
  with_tool(() => {
    expect run_with_known(odd_start, "--objects 0", [("camp.txt", odd_camp)])
      == run_with_known(start.join("\n"), "--objects 0", [("camp.txt", camp.join("\n"))])
  })
}

test "joining some lines of a saved run never loses a problem without a word" with scenarios {
  with_tool(() => {
    lines = run_with_known(altitude_feet, "--objects 0", []).stdout.lines().map(line => copy line)
    gap = each("", " ")
    for first in 0..lines.size {
      for end in first + 2..=lines.size {
        camp = (lines[..first] + [lines[first..end].join(gap)] + lines[end..]).join("\n")
        result = run_with_known(altitude_feet, "--objects 0", [("camp.txt", camp)])
        expect (result.exit_code == 1 and result.stderr.contains("camp.txt: line "))
          or result.stderr.contains("known: 2, restated: 0, printed: 0,")
      }
    }
  })
}

test "a slip that makes a conjecture true by definition is refused at its `Take` line"
    with scenarios {
  with_tool(() => {
    camp = reflected_orthocenter + "\n\n" + right_angles.replace("Then P2", "Then P3")
    expect run_with_known(altitude_feet, "--objects 0", [("camp.txt", camp)])
      == refusal("camp.txt: line 12: this conjecture's `Then` line only repeats a `Let` line")
  })
}

fn bad_option(message: Str) -> CommandResult {
  CommandResult { exit_code: 2, stderr: "coincidences: {message} (see --help)\n" }
}

test "too many trials or objects is a bad option, whatever the figure" with scenarios {
  with_tool(() => {
    file = each("medians", "missing")
    zeros = "0".repeat(each(0, 8, 40))
    expect run_command("{file} --trials 100001{zeros}")
      == bad_option("--trials must be 1 to 100000")
    expect run_command("{file} --objects 10000001{zeros}")
      == bad_option("--objects must be 0 to 10000000")
  })
}

test "--help gives the limits" with scenarios {
  with_tool(() => {
    help = run_command("--help").stdout
    expect help.contains("(0 to 10000000)") and help.contains("(1 to 100000)")
  })
}

test "any option that takes a number either refuses a huge one or copes with it" with scenarios {
  with_tool(() => {
    number = "9".repeat(each(9, 13, 16, 18, 19, 20))
    for line in run_command("--help").stdout.lines() {
      [option, "N", ..] = line.words().list() else continue
      size = if option == "--objects" { "" } else { "--objects 300" }
      result = run_command("- {option} {number} {size}", input: incircle.utf8_lossy())
      expect result.exit_code == 0
        or (result.exit_code == 2 and result.stderr.starts_with("coincidences: {option} "))
    }
  })
}

// These tests run the real main with --using.
import server/scenarios { CommandResult, run_command }
import ./main {
  incircle, problems_in, refusal, right_angles, run_on, touch_points, two_feet, with_tool,
}

// Which problems are printed.

test "--using prints a problem in the wording that has the object" with scenarios {
  with_tool(() => {
    expect run_on(touch_points, "--using F") == CommandResult {
      stdout: """
        Conjecture 1 (unproved): 6 steps, passed 8 fresh trials
          Take any points A, B, C.
          Let I be the incenter of A, B and C.
          Let c be the line through A and B.
          Let F be the foot of the perpendicular from I to c.
          Let L be the midpoint of C and F.
          Let K be the midpoint of A and B.
          Let v be the line through I and K.
          Then L lies on v.

        """,
      stderr: "points: 10, lines: 4, circles: 0, hits: 14, tried again: 1, survived: 1, known: 0, restated: 0, printed: 1, seed: 1\n",
    }
  })
}

test "--using prints a problem in the labeling that has the object" with scenarios {
  with_tool(() => {
    result = run_on(touch_points.replace("line I K", "line I L"), "--using F")
    expect result.exit_code == 0
    expect result.stdout == """
      Conjecture 1 (unproved): 6 steps, passed 8 fresh trials
        Take any points A, B, C.
        Let K be the midpoint of A and B.
        Let I be the incenter of A, B and C.
        Let c be the line through A and B.
        Let F be the foot of the perpendicular from I to c.
        Let L be the midpoint of C and F.
        Let v be the line through I and L.
        Then K lies on v.

      """
  })
}

test "with several --using, one conjecture has to have them all" with scenarios {
  with_tool(() => {
    expect run_on(touch_points, "--using D --using F") == CommandResult {
      stderr: "points: 10, lines: 4, circles: 0, hits: 14, tried again: 0, survived: 0, known: 0, restated: 0, printed: 0, seed: 1\n",
    }
  })
}

test "--using goes by the general form" with scenarios {
  with_tool(() => {
    result = run_on(two_feet, "--using {each("I", "F", "ω")}")
    expect problems_in(result).is_empty() and result.stderr.contains("tried again: 0, survived: 0,")
  })
}

test "--using takes lines and free points, and a name may be given twice" with scenarios {
  with_tool(() => {
    result = run_on(two_feet, "--using b --using A --using b")
    expect result.exit_code == 0 and result.stdout == right_angles
  })
}

test "--using goes straight to a problem about the orthocenter" with scenarios {
  start = """
    points A B C
    a = line B C
    b = line C A
    c = line A B
    w = circle A B C
    O = center w
    D = foot A a
    E = foot B b
    F = foot C c
    ha = line A D
    hb = line B E
    H = intersect ha hb
    M = midpoint B C
    allow line intersect midpoint foot reflect circle center second tangent parallel perpendicular
    """

  with_tool(() => {
    result = run_on(start, "--top 1 --using H", objects: 20_000)
    expect result.exit_code == 0
    expect result.stdout == """
      Conjecture 1 (unproved): 9 steps, passed 8 fresh trials
        Take any points A, B, C.
        Let a be the line through B and C.
        Let D be the foot of the perpendicular from A to a.
        Let ha be the line through A and D.
        Let P1 be the reflection of C in the line ha.
        Let b be the line through C and A.
        Let E be the foot of the perpendicular from B to b.
        Let hb be the line through B and E.
        Let H be the intersection of ha and hb.
        Let k1 be the circle through A, B and H.
        Then P1 lies on k1.

      """
  })
}

test "--min-steps and --top apply to what --using leaves" with scenarios {
  start = """
    points A B C
    a = line B C
    b = line C A
    c = line A B
    I = incenter A B C
    D = foot I a
    M = midpoint B C
    N = midpoint A D
    u = line I N
    R = reflect A a
    S = foot A a
    h = line A S
    F = foot C c
    X = foot F a
    Y = foot F b
    ω = circle A B X
    allow line
    """

  with_tool(() => {
    result = run_on(start, "--min-steps 5 --top 1 --using b")
    expect result.exit_code == 0
    expect result.stdout == """
      Conjecture 1 (unproved): 7 steps, passed 8 fresh trials
        Take any points A, B, C.
        Let c be the line through A and B.
        Let F be the foot of the perpendicular from C to c.
        Let b be the line through C and A.
        Let Y be the foot of the perpendicular from F to b.
        Let a be the line through B and C.
        Let X be the foot of the perpendicular from F to a.
        Let ω be the circle through A, B and X.
        Then Y lies on ω.

      """
  })
}

// Goes by the printed words alone.
fn introduces(problem: Str, name: Str) -> Bool {
  problem.contains("  Let {name} be ") or problem.lines().any(line => {
    line.strip_prefix("  Take any points ") is some(points)
      and points.replace(".", "").split_text(", ").has(name)
  })
}

test "--using shows only problems that have the objects, and loses none that do" with scenarios {
  with_tool(() => {
    scenarios.write_file("figure", incircle)
    command = "figure --objects 3000 --seed 1 --min-steps 0"
    names = each("A", "b", "Γ", "I", "D", "F", "ω", "D F", "Γ I c").words().list()
    using = names.map(name => " --using {name}").join("")
    (everything, chosen) = (run_command(command), run_command(command + using))
    expect chosen.stderr.cut_text("tried").0 == everything.stderr.cut_text("tried").0

    shown = problems_in(chosen)
    expect shown.all(problem => names.all(name => introduces(problem, name)))

    // Searching the whole output by hand finds nothing more.
    by_hand =
      problems_in(everything).filter(problem => names.all(name => introduces(problem, name)))
    expect not by_hand.is_empty() and by_hand.all(problem => shown.has(problem))
  })
}

// Mistakes.

test "--using refuses a name that the figure doesn't define, before any known file" with scenarios {
  with_tool(() => {
    scenarios.write_file("slip.txt", "Take any points A, B, C.\n")

    // P1 is printed, but it isn't the coach's name.
    name = each("Omega", "Ω", "i", "P1")
    start = if name == "Omega" { two_feet.replace("ω", "omega") } else { copy two_feet }
    expect run_on(start, "--using A --using {name} --using Z --known slip.txt") == CommandResult {
      exit_code: 2,
      stderr: "coincidences: --using: the figure doesn't define `{name}`\n",
    }
  })
}

test "a mistake in the figure comes before one in --using" with scenarios {
  with_tool(() => {
    expect run_on("points A\nM = midpoint A B", "--using Z")
      == refusal("line 2: B isn't defined above this line")
    expect run_on("points A\nl = line A A", "--using Z")
      == refusal("the construction of l is degenerate")
    expect run_on("points A B\nl = line A B\nm = line B A", "--using Z")
      == refusal("m is always the same as l")
  })
}

// These tests run the real main with --known.
import random
import server/scenarios { CommandResult, run_command }
import ./main {
  altitude_feet, incircle, problems_in, refusal, right_angles, run_on, touch_points, triangle,
  two_feet, with_tool,
}

// It's true, but no run prints it, since R is built from k.
const reflected_orthocenter = """
  Take any points A, B, C.
  Let k be the circle through A, B and C.
  Let O be the center of k.
  Let a be the line through B and C.
  Let Q be the reflection of O in the line a.
  Let N be the midpoint of A and Q.
  Let H be the reflection of O in the point N.
  Let R be the reflection of H in the line a.
  Then R lies on k.
  """

// Which problems are left out.

test "a run's first few, once they're known, leave exactly the rest" with scenarios {
  with_tool(() => {
    scenarios.write_file("figure", triangle)
    command = "figure --objects 3000 --seed 1 --min-steps {each(0, 7)} {each("", "--using C")}"
    everything = problems_in(run_command(command))
    expect everything.size > 20
    for top in [0, 1, 20, everything.size] {
      scenarios.write_file("saved", run_command("{command} --top {top}").stdout)
      expect problems_in(run_command("{command} --known saved")) == everything[top..]
    }
  })
}

test "--top applies to what's left by several known files" with scenarios {
  camp = right_angles + """

    Conjecture 2 (unproved): 5 steps, passed 8 fresh trials
      Take any points A, B, C, P1.
      Let m1 be the line through B and P1.
      Let P2 be the foot of the perpendicular from A to m1.
      Let b be the line through C and A.
      Let P3 be the foot of the perpendicular from P1 to b.
      Let k1 be the circle through A, P1 and P3.
      Then P2 lies on k1.
    Conjecture 1 (unproved): 6 steps, passed 8 fresh trials
      Take any points A, B, C.
      Let I be the incenter of A, B and C.
      Let k1 be the circle through A, B and I.
      Let m1 be the tangent at A to k1.
      Let Γ be the circle through A, B and C.
      Let P1 be the point other than A where m1 meets Γ.
      Let m2 be the tangent at B to k1.
      Then P1 lies on m2.
    """

  exam = """
    Conjecture 1 (unproved): 6 steps, passed 8 fresh trials
      Take any points A, B, C.
      Let I be the incenter of A, B and C.
      Let c be the line through A and B.
      Let F be the foot of the perpendicular from I to c.
      Let P1 be the midpoint of C and F.
      Let P2 be the midpoint of A and B.
      Let m1 be the line through I and P2.
      Then P1 lies on m1.
    """

  with_tool(() => {
    files = [("camp.txt", camp[..]), ("exam.txt", exam[..])]
    result = run_on(incircle.utf8_lossy(), "--top 2", known: files, objects: 20_000)
    expect result.exit_code == 0 and result.stderr.contains("known: 5, restated: 27,")
    expect result.stdout == """
      Conjecture 1 (unproved): 6 steps, passed 8 fresh trials
        Take any points A, B, C.
        Let I be the incenter of A, B and C.
        Let m1 be the line through B and I.
        Let P1 be the foot of the perpendicular from A to m1.
        Let P2 be the midpoint of A and B.
        Let P3 be the midpoint of A and C.
        Let m2 be the line through P2 and P3.
        Then P1 lies on m2.

      Conjecture 2 (unproved): 6 steps, passed 8 fresh trials
        Take any points A, B, C.
        Let Γ be the circle through A, B and C.
        Let P1 be any point on Γ.
        Let P2 be the midpoint of A and P1.
        Let P3 be the midpoint of A and B.
        Let P4 be the midpoint of A and C.
        Let k1 be the circle through A, P3 and P4.
        Then P2 lies on k1.

      """
  })
}

test "a problem is known under other names, and with another point on its circle" with scenarios {
  lemmas = """
    # Typed by hand.
    Take any points U, V, W, Z.
    Let base be the line through W and V.
    Let T be the foot of the perpendicular from U to base.   # the altitude's foot

    Let M be the midpoint of U and Z.
    Let left be the line through V and U.
    Let right be the line through U and W.
    Let T' be the foot of the perpendicular from T to right.
    Let T_2 be the foot of the perpendicular from T to left.
    Let Ω be the circle through T_2, W and T'.
    Then V lies on Ω.
    """

  with_tool(() => {
    result = run_on(altitude_feet, known: [("lemmas.txt", lemmas)])
    expect result.exit_code == 0 and result.stderr.contains("known: 1, restated: 0,")
    expect result.stdout == """
      Conjecture 1 (unproved): 5 steps, passed 8 fresh trials
        Take any points A, B, C, P1.
        Let b be the line through C and A.
        Let P2 be the foot of the perpendicular from P1 to b.
        Let a be the line through B and C.
        Let P3 be the foot of the perpendicular from P1 to a.
        Let k1 be the circle through C, P1 and P3.
        Then P2 lies on k1.

      """
  })
}

test "concurrent lines are known whichever two of them cross" with scenarios {
  start = """
    points A B C D
    a = line B C
    b = line C A
    c = line A B
    ha = perpendicular A a
    hb = perpendicular B b
    H = intersect ha hb
    F = foot C c
    hc = line C F
    d = line B D
    e = line D A
    ja = perpendicular A d
    jb = perpendicular B e
    J = intersect ja jb
    G = foot D c
    jd = line D J
    allow line
    """

  altitudes = """
    Take any points A, B, C.
    Let a be the line through B and C.
    Let b be the line through C and A.
    Let c be the line through A and B.
    Let x be the line through A perpendicular to a.
    Let y be the line through B perpendicular to b.
    Let F be the foot of the perpendicular from C to c.
    Let z be the line through F and C.
    Let H be the intersection of z and x.
    Then H lies on y.
    """

  with_tool(() => {
    result = run_on(start, known: [("altitudes.txt", altitudes)])
    expect result.exit_code == 0 and result.stderr.contains("known: 1, restated: 1,")
    expect result.stdout == ""
  })
}

test "a known special case doesn't hide its general form" with scenarios {
  special = """
    Take any points A, B, C.
    Let b be the line through C and A.
    Let c be the line through A and B.
    Let I be the incenter of A, B and C.
    Let E be the foot of the perpendicular from I to b.
    Let F be the foot of the perpendicular from I to c.
    Let k be the circle through A, I and E.
    Then F lies on k.
    """

  with_tool(() => {
    result = run_on(two_feet, known: [("empty.txt", ""), ("special.txt", special)])
    expect result.exit_code == 0 and result.stderr.contains("known: 0, restated: 0,")
    expect result.stdout == right_angles
  })
}

test "a problem that's known without the object is still known with --using" with scenarios {
  with_tool(() => {
    saved = run_on(touch_points, "--using D").stdout
    result = run_on(touch_points, "--using F", known: [("saved", saved)])
    expect problems_in(result).is_empty()
    expect result.stderr.contains("survived: 1, known: 1, restated: 0, printed: 0,")
  })
}

// Mistakes in a known file.

test "names a known file that can't be read, or isn't text" with scenarios {
  with_tool(() => {
    expect run_command("medians --known lemmas.txt") == CommandResult {
      exit_code: 2,
      stderr: "coincidences: \"lemmas.txt\": no such file or folder\n",
    }

    scenarios.write_file("binary", [u8(10), 255])
    expect run_command("medians --known binary")
      == refusal("binary: line 2: the line isn't UTF-8 text")
  })
}

test "a false conjecture is refused at its `Take` line" with scenarios {
  lemmas = """
    # The last step should be the midpoint of A and B.

    Conjecture 1 (unproved): 7 steps, passed 8 fresh trials
      Take any points A, B, C.
      Let D be the midpoint of B and C.
      Let E be the midpoint of C and A.
      Let x be the line through A and D.
      Let y be the line through B and E.
      Let G be the intersection of x and y.
      Let z be the line through C and G.
      Let F be the midpoint of A and D.
      Then F lies on z.
    """

  with_tool(() => {
    expect run_on(touch_points, known: [("lemmas.txt", lemmas)])
      == refusal("lemmas.txt: line 4: this conjecture is false")
  })
}

test "a degenerate conjecture is reported before a later one that's unfinished" with scenarios {
  camp = """
    # The circle is flat, and the second conjecture is unfinished.
    Take any points A, B.
    Let M be the midpoint of A and B.
    Let k be the circle through A, M and B.
    Let O be the center of k.
    Let m be the perpendicular bisector of A and B.
    Then O lies on m.
    Take any points A.

    """

  with_tool(() => {
    expect run_on("points A B C\nallow line\n", known: [("camp.txt", camp)])
      == refusal("camp.txt: line 2: one of this conjecture's steps is degenerate")
  })
}

test "a name belongs to its own conjecture" with scenarios {
  lemmas = """
    Take any points A, B, C.
    Let a be the line through B and C.
    Let M be the midpoint of A and B.
    Let m be the perpendicular bisector of A and B.
    Then M lies on m.
    Take any points A, B, C.
    Let D be the foot of the perpendicular from A to a.
    Let h be the line through A perpendicular to a.
    Then D lies on h.
    """

  with_tool(() => {
    expect run_on(touch_points, known: [("lemmas.txt", lemmas)])
      == refusal("lemmas.txt: line 7: a isn't defined above this line")
  })
}

test "a slip that makes a conjecture true by definition is refused at its `Take` line"
    with scenarios {
  with_tool(() => {
    camp = reflected_orthocenter + "\n\n" + right_angles.replace("Then P2", "Then P3")
    expect run_on(altitude_feet, known: [("camp.txt", camp)])
      == refusal("camp.txt: line 12: this conjecture's `Then` line only repeats a `Let` line")
  })
}

test "a conjecture that was pasted onto its heading is a mistake" with scenarios {
  with_tool(() => {
    camp = "# From last year's camp.\r\n\r\n"
      + reflected_orthocenter.replace("\n", "\r")
      + "\n\n"
      + right_angles.replace("\n", " ")
    expect run_on(altitude_feet, known: [("camp.txt", camp)])
      == refusal("camp.txt: line 13: `Take any points` has to begin a new line")
  })
}

test "joining some lines of a saved run never loses a problem without a word" with scenarios {
  with_tool(() => {
    lines = run_on(altitude_feet).stdout.lines().map(line => copy line)
    gap = each("", " ")
    for first in 0..lines.size {
      for end in first + 2..=lines.size {
        camp = (lines[..first] + [lines[first..end].join(gap)] + lines[end..]).join("\n")
        result = run_on(altitude_feet, known: [("camp.txt", camp)])
        expect (result.exit_code == 1 and result.stderr.contains("camp.txt: line "))
          or result.stderr.contains("known: 2, restated: 0, printed: 0,")
      }
    }
  })
}

// Line endings.

test "reads a known file from Windows, and counts what the options wouldn't print" with scenarios {
  with_tool(() => {
    scenarios.write_file("saved", "\u{feff}" + run_command("medians").stdout.replace("\n", "\r\n"))
    result = run_command("medians --known saved {each("", "--top 0", "--min-steps 99")}")
    expect problems_in(result).is_empty()
    expect result.stderr.contains("survived: 1, known: 1, restated: 0, printed: 0,")
  })
}

test "reads a figure and a known file whose lines end in carriage returns" with scenarios {
  with_tool(() => {
    camp = right_angles.replace("\n", "\r")
    result = run_on(altitude_feet.replace("\n", "\r"), known: [("camp.txt", camp)])
    expect result.exit_code == 0 and result.stderr.contains("known: 1, restated: 0, printed: 1,")
    expect result.stdout == """
      Conjecture 1 (unproved): 7 steps, passed 8 fresh trials
        Take any points A, B, C.
        Let c be the line through A and B.
        Let F be the foot of the perpendicular from C to c.
        Let b be the line through C and A.
        Let Y be the foot of the perpendicular from F to b.
        Let a be the line through B and C.
        Let X be the foot of the perpendicular from F to a.
        Let k be the circle through A, B and X.
        Then Y lies on k.

      """
  })
}

// Gives each line an ending at random, and the last may have none.
fn with_any_endings(lines: [Text], edit rng: random.Rng) -> Text {
  var text = ""
  for index, line in lines {
    text.add(line)
    var endings: List<Str> = ["\r", "\r\n"]
    if not text.ends_with("\r") { endings.push("\n") }  // Those two would make one ending.
    if index == lines.size - 1 { endings.push("") }
    text.add(endings[rng.below(endings.size)])
  }

  text
}

// Returns a file's lines, among which there may be some blank ones, comments and mistakes.
fn with_stray_lines(text: Str, edit rng: random.Rng) -> List<Text> {
  var lines = text.lines().map(line => copy line)
  for stray in rng.sample(["", "", "", " ", "# A comment.", "Oops."], rng.below(5)) {
    lines.insert(rng.below(lines.size + 1), stray)
  }

  lines
}

test "line endings make no difference, even to a mistake's line" (seed: u64) with scenarios {
  var rng = random.new(seed)
  start = with_stray_lines(altitude_feet, edit rng)
  camp = with_stray_lines(right_angles + reflected_orthocenter, edit rng)
  (odd_start, odd_camp) = (with_any_endings(start, edit rng), with_any_endings(camp, edit rng))
  with_tool(() => {
    expect run_on(odd_start, known: [("camp.txt", odd_camp)])
      == run_on(start.join("\n"), known: [("camp.txt", camp.join("\n"))])
  })
}

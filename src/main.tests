// These tests run the real main on a simulated machine.
import server/scenarios { CommandResult, run_command }
import ./samples { medians }

const triangle: [u8] = embed "../figures/triangle.txt"

fn with_tool(scene: fn()) {
  scenarios.run(main, autostart: false, files: [("medians", medians)], scene)
}

test "finds that the medians meet" with scenarios {
  with_tool(() => {
    expect run_command("medians --seed 5") == CommandResult {
      stdout: """
        Conjecture 1 (unproved): 7 steps, passed 8 fresh trials
          Take any points A, B, C.
          Let D be the midpoint of B and C.
          Let a be the line through A and D.
          Let E be the midpoint of C and A.
          Let b be the line through B and E.
          Let G be the intersection of a and b.
          Let F be the midpoint of A and B.
          Let c be the line through C and F.
          Then G lies on c.

        """,
      stderr: "points: 7, lines: 3, circles: 0, hits: 9, tried again: 1, survived: 1, known: 0, restated: 0, printed: 1, seed: 5\n",
    }
  })
}

fn headings(arguments: Str) -> List<Text> {
  result = run_command("- --objects 600 {arguments}", input: triangle.utf8_lossy())
  expect result.exit_code == 0
  result.stdout.lines().filter(line => line.starts_with("Conjecture")).map(line => copy line)
}

test "options choose which conjectures are printed" with scenarios {
  with_tool(() => {
    all_headings = headings("")
    expect all_headings.size > 2 and all_headings.all(heading => heading.contains("(unproved)"))
    expect headings("--top 2") == all_headings[..2]
    expect headings("--min-steps 5 --trials 2")[0]
      == "Conjecture 1 (unproved): 5 steps, passed 2 fresh trials"
    expect headings("--min-steps 99").is_empty()
  })
}

fn refusal(message: Str) -> CommandResult {
  CommandResult { exit_code: 1, stderr: "coincidences: {message}\n" }
}

test "says what's wrong with a figure" with scenarios {
  with_tool(() => {
    expect run_command("-", input: "points A\nM = midpoint A B")
      == refusal("line 2: B isn't defined above this line")
    expect run_command("-", input: "points A\nl = line A A")
      == refusal("the construction of l is degenerate")
    expect run_command("-", input: "points A B\nl = line A B\nm = line B A")
      == refusal("m is always the same as l")
    scenarios.write_file("binary", [u8(255)])
    expect run_command("binary") == refusal("the figure isn't UTF-8 text")
  })
}

test "says what's wrong with a command line" with scenarios {
  with_tool(() => {
    expect run_command("x")
      == CommandResult { exit_code: 2, stderr: "coincidences: \"x\": no such file or folder\n" }

    expect run_command("medians --trials 0").exit_code == 2
    expect run_command("medians --objects -1").exit_code == 2
  })
}

// M, I and N are collinear, and so in the same way are K, I and L.
const touch_points = """
  points A B C
  a = line B C
  c = line A B
  I = incenter A B C
  D = foot I a
  F = foot I c
  M = midpoint B C
  N = midpoint A D
  K = midpoint A B
  L = midpoint C F
  u = line I N
  v = line I K
  allow line
  """

test "a problem isn't printed again in other words" with scenarios {
  with_tool(() => {
    result = run_command("- --objects 0 --seed 1", input: touch_points)
    expect result.exit_code == 0
    expect result.stderr.contains("survived: 2, known: 0, restated: 1, printed: 1,")
    expect result.stdout == """
      Conjecture 1 (unproved): 6 steps, passed 8 fresh trials
        Take any points A, B, C.
        Let M be the midpoint of B and C.
        Let I be the incenter of A, B and C.
        Let a be the line through B and C.
        Let D be the foot of the perpendicular from I to a.
        Let N be the midpoint of A and D.
        Let u be the line through I and N.
        Then M lies on u.

      """
  })
}

// Returns each conjecture that a run printed, without its number.
fn problems_in(result: CommandResult) -> List<Text> {
  expect result.exit_code == 0
  result.stdout.split_text("Conjecture ")
    .filter_map(text => text.cut(' ').1.map(rest => copy rest.trim()))
}

test "a run's first few, once they're known, leave exactly the rest" with scenarios {
  with_tool(() => {
    scenarios.write_file("figure", triangle)
    command = "figure --objects 3000 --seed 1 --min-steps {each(0, 7)}"
    everything = problems_in(run_command(command))
    expect everything.size > 20
    for top in [0, 1, 20, everything.size] {
      scenarios.write_file("saved", run_command("{command} --top {top}").stdout)
      expect problems_in(run_command("{command} --known saved")) == everything[top..]
    }
  })
}

test "reads a known file from Windows, and counts what the options wouldn't print" with scenarios {
  with_tool(() => {
    scenarios.write_file("saved", "\u{feff}" + run_command("medians").stdout.replace("\n", "\r\n"))
    result = run_command("medians --known saved {each("", "--top 0", "--min-steps 99")}")
    expect problems_in(result).is_empty()
    expect result.stderr.contains("survived: 1, known: 1, restated: 0, printed: 0,")
  })
}

test "names a known file that can't be read, or isn't text" with scenarios {
  with_tool(() => {
    expect run_command("medians --known lemmas.txt") == CommandResult {
      exit_code: 2,
      stderr: "coincidences: \"lemmas.txt\": no such file or folder\n",
    }

    scenarios.write_file("binary", [u8(10), 255])
    expect run_command("medians --known binary")
      == refusal("binary: line 2: the line isn't UTF-8 text")
  })
}

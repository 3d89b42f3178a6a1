test "reads points, definitions, allowed constructions and comments" {
  figure = parse("""
    # A triangle.
    points A B C'

    ω = circle A B C'  # its circumcircle
    P_1=on ω
    allow midpoint reflect
    allow midpoint
    """)

  expect figure.names == ["A", "B", "C'", "ω", "P_1"]
  expect figure.steps[2..]
    == [Step(:any_point, []), Step(:circle, [0, 1, 2]), Step(:any_on_circle, [3])]
  expect figure.allowed == [:midpoint, :reflect_in_point, :reflect_in_line]
}

test "reads a file that was saved on Windows" {
  marks = "\u{feff}".repeat(each(1, 2))
  expect parse("{marks}points A B\r\nl = line A B\r\n").names == ["A", "B", "l"]
}

fn complaint(line: Str) -> Text {
  _ = parse("points A B C\nl = line A B\nM = midpoint A C\n{line}") catch mistake {
    return "{mistake.line_number}: {mistake.message}"
  }

  "accepted"
}

test complaint {
  "A = midpoint B C"                       => "4: A is already defined"
  "N = midpoint A N"                       => "4: N isn't defined above this line"
  "N = midpoint A"                         => "4: expected `midpoint POINT POINT`"
  "N = reflect l C"                        => "4: expected `reflect POINT POINT` or `reflect POINT LINE`"
  "allow line on"                          => "4: `on` can only be used in the starting figure"
  "allow incenter"                         => "4: `incenter` can only be used in the starting figure"
  "I = incenter A B C"                     => "accepted"
  "I = incenter A B M"                     => "4: a figure can have one incenter, of three points from `points`"
  "I = incenter A B C\nJ = incenter B C A" => "5: a figure can have one incenter, of three points from `points`"
}

test "refuses bad names, unknown words and half-written lines" {
  expect complaint(each("points D, E", "points 1", "= line A C", "m n = line A C"))
    .contains("isn't a name")
  expect complaint(each("N = middle A B", "allow middle"))
    .starts_with("4: `middle` isn't a construction")
  expect complaint(each("N =", "points", "allow", "midpoint A B"))
    .starts_with("4: expected `points")
}

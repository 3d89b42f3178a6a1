import ./samples { medians, stated }

test "takes just the steps that are needed, and renumbers them" {
  expect stated("points X A Y B\nk = circle A X Y\nl = line B A\nM = midpoint A B", "M", "l")
    == Conjecture {
      steps: [
        Step(:any_point, []),
        Step(:any_point, []),
        Step(:midpoint, [0, 1]),
        Step(:line, [1, 0]),
      ],
      origins: [1, 3, 6, 5],
      point: 2,
      curve: 3,
    }
}

test "an object that's needed twice is counted once, and free points only break ties" {
  expect stated(medians, "G", "c").complexity() == (7, 10)
}

test "a point is on what defines it by definition, however far back that is" {
  expect stated(medians, "G", each("a", "b")).is_by_definition()
  expect stated("{medians}\nH = midpoint A G\nJ = midpoint H G", "J", "a").is_by_definition()
  expect not stated(medians, "G", "c").is_by_definition()
}

test "a curve passes through its own points by definition, but not through earlier ones" {
  expect stated(medians, each("A", "D"), "a").is_by_definition()
  expect not stated("{medians}\nl = line F G", "C", "l").is_by_definition()
}

test "what follows by adding vectors is obvious, but concurrent lines aren't" {
  expect stated("{medians}\nl = line B C\nm = parallel E l", "F", "m").is_obvious()
  expect stated(medians, "G", "a").is_obvious()
  expect not stated(medians, "G", "c").is_obvious()
}

import ./samples { stated }

test "keeps the coach's names, and makes up others that don't clash with any" {
  conjecture = stated(
    """
      points A B P1 m1
      k = circle A B P1
      O = center k
      l = perpendicular_bisector A B
      """,
    "O",
    "l",
  )

  expect conjecture_text(7, conjecture, ["A", "B", "P1", "m1"], 1) == """
    Conjecture 7 (unproved): 3 steps, passed 1 fresh trial
      Take any points A, B, P1.
      Let k1 be the circle through A, B and P1.
      Let P2 be the center of k1.
      Let m2 be the perpendicular bisector of A and B.
      Then P2 lies on m2.

    """
}

test "each phrase mentions each of its construction's inputs" {
  construction = each(Construction.all)
  ids: List<u32> = [0, 1, 2]
  text = describe(Step(construction, ids[..construction.inputs.size]), ["X", "Y", "Z"])
  expect not text.contains("$")
  for position, name in ["X", "Y", "Z"] {
    expect text.count(name) == Int(position < construction.inputs.size)
  }
}

test "a figure is deep if one chain of its steps is long, however many steps it has" {
  var chain = List.filled(2, Step(:any_point, []))
  for id in 1..=shallow_depth { chain.push(Step(:midpoint, [0, u32(id)])) }
  expect not is_deep(chain + List.filled(1000, Step(:line, [0, 1])))
  expect is_deep(chain + [Step(:line, [0, shallow_depth + 1])])
}

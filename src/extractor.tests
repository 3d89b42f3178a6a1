import ./plain_generalizing { extract }

test "an extractor copes with a figure that's deep, and with ids that have the same hash" {
  var steps = [Step(:any_point, []), Step(:any_point, [])].list()
  for id in 1..3 * fewest_places { steps.push(Step(:midpoint, [u32(id), u32(id / 2)])) }

  var extractor = Extractor()
  for goal in [u32(3 * fewest_places), fewest_places + 7, 5] {
    extractor.clear()
    position = extractor.pick(steps, goal)
    plain = extract(steps, goal, goal, id => id)
    expect position == plain.point and extractor.steps == plain.steps
    expect extractor.ids.map(id => some(id)) == plain.origins
  }
}

test "ids that share a place are told apart each time an extractor is used" {
  steps = List.filled(2 * fewest_places + 1, Step(:any_point, []))
  var extractor = Extractor()
  for first in [u32(0), fewest_places, 0] {
    expect extractor.pick_both(steps, first, first + fewest_places) == (0, 1)
    expect extractor.position(first) == 0 and extractor.position(first + fewest_places) == 1
    expect extractor.position(first + 2 * fewest_places) is none
  }
}

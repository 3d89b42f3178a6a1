import ./samples { medians, stated }

// Has more objects than one byte can count.
fn long_conjecture() -> Conjecture {
  var text = "points A B M0\nl = line A B\n"
  for i in 0..300 { text.add("M{i + 1} = midpoint A M{i}\n") }
  stated(text, "M300", "l")
}

test "conjectures come back as they were, but for the origins that have no name" {
  named = each(0, 5, 400)
  conjectures = [stated(medians, "G", "c"), long_conjecture(), stated(medians, "F", "a")]
  var shelf = Shelf(), unpacked = Unpacked {}
  for number in 0..2 {
    var page = Page(number)
    for conjecture in conjectures {
      page.add_hashed(conjecture, List.filled_by(conjecture.steps.size, id => u8(id % 8)), 9, named)
    }

    shelf.add_pages([page])
  }

  expect shelf.entries.size == 6
  for index, entry in shelf.entries {
    original = conjectures[index % 3]
    origins = original.origins.map(origin => if (origin else 0) < named { origin } else { none })
    shelf.unpack(entry, edit unpacked)
    expect unpacked.conjecture == Conjecture { ..original, origins }
    expect unpacked.swaps == List.filled_by(original.steps.size, id => u8(id % 8))
    expect (Int(entry.step_count), Int(entry.size)) == original.complexity()
  }
}

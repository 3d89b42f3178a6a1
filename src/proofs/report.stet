part of report

// The parts of `wording`. A name that the phrasebook doesn't have is blank here, where the code
// panics.

spec fn spelled(spellings: [u8], start: Int, size: Int) -> [u8] {
  if 0 <= start <= start + size <= spellings.size { spellings[start..start + size] } else { [] }
}

spec fn Phrasebook.spell(self, names: [Name], id: Int) -> [u8] {
  name = names.get(id) else return []
  spelled(@spellings, name.start, name.size)
}

spec fn Phrasebook.given_name(self, conjecture: Conjecture, id: Int) -> Name? {
  if conjecture.origins.get(id) is some(some(in_scene)) { @given.get(in_scene) } else { none }
}

spec fn Phrasebook.made_up_before(self, conjecture: Conjecture, kind: Kind, id: Int) -> Int {
  range_list(0, id).count(earlier => {
    conjecture.steps.get(earlier)?.kind() == kind and @given_name(conjecture, earlier) is none
  })
}

// An object has the coach's name for it, or else the next one that's made up for its kind.
spec fn Phrasebook.name_for(self, conjecture: Conjecture, id: Int) -> Name {
  blank = Name { start: 0, size: 0, rank: 0 }
  if @given_name(conjecture, id) is some(name) { return name }
  step = conjecture.steps.get(id) else return blank
  made_up = @made_up.get(Int(step.kind())) else return blank
  made_up.get(@made_up_before(conjecture, step.kind(), id)) else blank
}

spec fn Phrasebook.names_for(self, conjecture: Conjecture) -> [Name] {
  range_list(0, conjecture.steps.size).map(id => @name_for(conjecture, id))
}

spec fn free_names(steps: [Step], names: [Name]) -> [Name] {
  claim result.size <= steps.size

  last = steps.last() else return []
  id = steps.size - 1
  free_names(steps[..id], names)
    + if last.construction is :any_point and id < names.size { [names[id]] } else { [] }
}

spec fn with_commas(names: [Name], book: Phrasebook) -> [u8] {
  if names.size == 0 { return [] }
  last = names.size - 1
  if last == 0 { return book.spell(names, 0) }
  with_commas(names[..last], book) + ", " + book.spell(names, last)
}

// The name of one of a step's inputs, and the words that follow it.
spec fn mention(step: Step, slot: Int, names: [Name], book: Phrasebook) -> [u8] {
  if slot < 0 or slot >= 3 { return [] }
  template = templates[Int(step.construction)]
  after = template.after_inputs[slot]
  name = if slot < template.input_count { book.spell(names, step.slots[slot]) } else { [] }
  name + after.bytes[..after.size]
}

spec fn definition(step: Step, id: Int, names: [Name], book: Phrasebook) -> [u8] {
  after = templates[Int(step.construction)].after_name
  "  Let ".bytes
    + book.spell(names, id)
    + after.bytes[..after.size]
    + range_list(0, 3).flat_map(slot => mention(step, slot, names, book))
}

// A line for each step but the free points.
spec fn definitions(steps: [Step], names: [Name], book: Phrasebook) -> [u8] {
  last = steps.last() else return []
  id = steps.size - 1
  definitions(steps[..id], names, book)
    + if last.construction is :any_point { [] } else { definition(last, id, names, book) }
}

spec fn has_digits(number: Int, count: Int) -> Bool {
  count >= 1 and 0 <= number < 10.power(count) and (count == 1 or 10.power(count - 1) <= number)
}

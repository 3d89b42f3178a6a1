part of discovery

spec fn is_dismissed_or_listed(sketch: Sketch, using: [Id], entries: [Entry]) -> Bool {
  is_no_surprise(sketch)
    or not sketch.conjecture.is_about(using)
    or is_listed(sketch.conjecture, entries)
}

proof fn accounted_for_in_turn(
  outline: Outline,
  hit: Hit,
  using: [Id],
  entries: [Entry],
  kept: [Entry],
) {
  require is_accounted_for(outline, hit, using, entries)
  require (every entry in entries { kept.has(entry) })
    or (every entry in entries { is_listed(entry.conjecture, kept) })
  claim is_accounted_for(outline, hit, using, kept)

  prove every found: Conjecture {
    if is_listed(found, entries) { is_listed(found, kept) }
  } by {
    if every entry in entries { is_listed(entry.conjecture, kept) } {
      listed_in_turn(found, entries, kept)
    }
  }
}

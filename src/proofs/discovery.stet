part of discovery

spec fn is_dismissed_or_listed(sketch: Sketch, entries: [Entry]) -> Bool {
  is_no_surprise(sketch) or is_listed(sketch.conjecture, entries)
}

proof fn accounted_for_in_turn(scene: Scene, hit: Incidence, entries: [Entry], kept: [Entry]) {
  require is_accounted_for(scene, hit, entries)
  require (every entry in entries { kept.has(entry) })
    or (every entry in entries { is_listed(entry.conjecture, kept) })
  claim is_accounted_for(scene, hit, kept)

  prove every found: Conjecture {
    if is_listed(found, entries) { is_listed(found, kept) }
  } by {
    if every entry in entries { is_listed(entry.conjecture, kept) } {
      listed_in_turn(found, entries, kept)
    }
  }
}

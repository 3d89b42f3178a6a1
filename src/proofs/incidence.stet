part of incidence

spec fn Tally.times(self, hit: Hit) -> Int { @bands.sum(band => band.count_of(hit)) }

spec fn Tally.times_in(self, band: Int, hit: Hit) -> Int {
  if 0 <= band < @bands.size { @bands[band].count_of(hit) } else { 0 }
}

spec fn are_distinct(ids: [Id]) -> Bool {
  every id: Id { ids.count_of(id) <= 1 }
}

spec fn are_points(scene: Scene, ids: [Id]) -> Bool {
  are_distinct(ids) and every id in ids { scene.is_point(id) }
}

spec fn is_hit_among(scene: Scene, hit: LocalHit, points: [Id], curves: [Id]) -> Bool {
  hit.point < points.size
    and hit.curve < curves.size
    and is_hit(scene, Hit { point: points[hit.point], curve: curves[hit.curve] })
}

spec fn are_hits_among(scene: Scene, hits: [LocalHit], points: [Id], curves: [Id]) -> Bool {
  every hit: LocalHit {
    hits.count_of(hit) == Int(is_hit_among(scene, hit, points, curves))
  }
}

spec fn names(found: LocalHit, points: [Id], curves: [Id], hit: Hit) -> Bool {
  points.get(found.point) == hit.point and curves.get(found.curve) == hit.curve
}

spec fn times_among(hits: [LocalHit], points: [Id], curves: [Id], hit: Hit) -> Int {
  hits.count(found => names(found, points, curves, hit))
}

proof fn has_one_position(ids: [Id], at: Int) {
  require are_distinct(ids), 0 <= at < ids.size
  claim every other in 0..ids.size { other == at or ids[other] != ids[at] }
}

proof fn named_by_one(hits: [LocalHit], points: [Id], curves: [Id], hit: Hit, only: LocalHit) {
  require every found: LocalHit { names(found, points, curves, hit) == (found == only) }
  claim times_among(hits, points, curves, hit) == hits.count_of(only)
}

proof fn each_hit_is_named_once(
  scene: Scene,
  hits: [LocalHit],
  points: [Id],
  curves: [Id],
  hit: Hit,
) {
  require are_distinct(points), are_distinct(curves), are_hits_among(scene, hits, points, curves)
  require points.size <= 1 << 48, curves.size <= 1 << 48
  claim times_among(hits, points, curves, hit)
    == Int(points.has(hit.point) and curves.has(hit.curve) and is_hit(scene, hit))

  if points.find(hit.point) is some(point) and curves.find(hit.curve) is some(curve) {
    has_one_position(points, point)
    has_one_position(curves, curve)
    named_by_one(hits, points, curves, hit, LocalHit { point, curve })
  }
}

// A pole is on every curve, and each other hit is among the matches.
spec fn can_confirm(
  scene: Scene,
  tile: [Id],
  curves: [Id],
  poles: [Size],
  matches: [LocalHit],
) -> Bool {
  scene.is_well_formed()
    and (every id in tile { scene.is_point(id) })
    and (every id in curves { scene.is_curve(id) })
    and (curves.size == 0 or every position: Size { poles.count_of(position) <= 1 })
    and every hit: LocalHit { is_covered(scene, tile, curves, poles, matches, hit) }
}

spec fn is_covered(
  scene: Scene,
  tile: [Id],
  curves: [Id],
  poles: [Size],
  matches: [LocalHit],
  hit: LocalHit,
) -> Bool {
  if hit.point >= tile.size or hit.curve >= curves.size { return true }
  if poles.has(hit.point) { return is_hit_among(scene, hit, tile, curves) }
  not is_hit_among(scene, hit, tile, curves) or matches.count_of(hit) == 1
}

spec fn are_blocks_for(scene: Scene, tile: [Id], points: [Block]) -> Bool {
  are_pairs(scene.field, points)
    and tile.size <= points.size * block_size
    and every i in 0..tile.size {
      scene.is_point(tile[i]) and point_at(item(points, i)) == scene.shapes[tile[i]].coordinates()
    }
}

proof fn pair_agrees(scene: Scene, pencil: Pencil, points: [Block], point: Int, curve: Int) {
  require pencil.is_true(scene),
    are_pairs(scene.field, points),
    0 <= point < points.size * block_size,
    0 <= curve < pencil.curves.size
  claim is_pair(scene.field, item(points, point)) and scene.is_curve(pencil.curves[curve])
  claim pencils.agrees_at(
    Modulus(scene.field),
    pencil.first,
    pencil.second,
    scene.shapes[pencil.curves[curve]].coordinates(),
    pencil.keys[curve],
    item(points, point),
  )
}

proof fn hit_has_key(
  scene: Scene,
  pencil: Pencil,
  tile: [Id],
  points: [Block],
  keys: [Keys],
  hit: LocalHit,
) {
  spec m = Modulus(scene.field)

  require pencil.is_true(scene),
    are_blocks_for(scene, tile, points),
    are_keys(m, pencil.first, pencil.second, points, keys)
  require hit.point < tile.size, hit.curve < pencil.curves.size

  spec point = item(points, hit.point)
  spec is_pole = pencil.first == :bearing(point) or pencil.second == :bearing(point)
  claim if is_pole {
    is_hit_among(scene, hit, tile, pencil.curves)
  } else {
    not is_hit_among(scene, hit, tile, pencil.curves) or have_one_key(keys, pencil.keys, hit)
  }

  pair_agrees(scene, pencil, points, hit.point, hit.curve)
  if not is_pole and is_hit_among(scene, hit, tile, pencil.curves) {
    readings.keys_agree(
      m,
      pencil.first,
      pencil.second,
      point,
      item(keys, hit.point),
      pencil.keys[hit.curve],
    )
  }
}

proof fn hits_are_matches(
  scene: Scene,
  pencil: Pencil,
  tile: [Id],
  points: [Block],
  first: Vectors,
  second: Vectors,
  keys: [Keys],
  matches: [LocalHit],
) {
  spec m = Modulus(scene.field)

  require scene.is_well_formed(), pencil.is_true(scene), are_blocks_for(scene, tile, points)
  require first.are_of(m, pencil.first, points), second.are_of(m, pencil.second, points)
  require readings.are_keys_from(m, first.blocks, second.blocks, keys)
  require every hit: LocalHit {
    matches.count_of(hit) == Int(have_one_key(keys, pencil.keys, hit))
  }

  spec poles = first.poles + second.poles
  claim can_confirm(scene, tile, pencil.curves, poles, matches)

  readings.keys_are_right(m, pencil.first, pencil.second, points, first.blocks, second.blocks, keys)
  prove every position: Size { pencil.curves.size == 0 or poles.count_of(position) <= 1 } by {
    pair_agrees(scene, pencil, points, position, 0)
  }

  prove every hit: LocalHit { is_covered(scene, tile, pencil.curves, poles, matches, hit) } by {
    hit_has_key(scene, pencil, tile, points, keys, hit)
  }
}

proof fn pencil_has_no_repeat(all_pencils: [Pencil], number: Int) {
  require 0 <= number < all_pencils.size, every id: Id { times_in(all_pencils, id) <= 1 }
  claim are_distinct(all_pencils[number].curves)
}

spec fn is_pole_of(scene: Scene, id: Id, pole: Point) -> Bool {
  circle = scene.shapes.get(id)?.coordinates() else return false
  is_a(scene.field, :point, pole.at())
    and circle.w == 1
    and is_incident(scene.field, pole.at(), circle)
}

spec fn are_through(scene: Scene, curves: [Id], shared: Point?) -> Bool {
  pole = shared else return true
  every id in curves { is_pole_of(scene, id, pole) }
}

spec fn are_points_for(scene: Scene, ids: [Id], points: [Point]) -> Bool {
  points.size == ids.size and every i in 0..ids.size {
    scene.is_point(ids[i])
      and points[i].at() == scene.shapes[ids[i]].coordinates()
      and is_a(scene.field, :point, points[i].at())
  }
}

spec fn times_below(tallies: [Tally], band: Int, hit: Hit) -> Int {
  require 0 <= band <= band_count

  tallies.sum(tally => tally.bands[..band].sum(each => each.count_of(hit)))
}

proof fn bands_add_up(tallies: [Tally], bands: [List<Hit>], hit: Hit) {
  require bands.size <= band_count
  require every band in 0..bands.size {
    bands[band].count_of(hit) == tallies.sum(tally => tally.times_in(band, hit))
  }

  claim bands.sum(band => band.count_of(hit)) == times_below(tallies, bands.size, hit)

  if bands.size > 0 { bands_add_up(tallies, bands[..bands.size - 1], hit) }
}

proof fn tile_has_points(scene: Scene, tiles: [List<Id>], tile: List<Id>) {
  require tiles.has(tile),
    every id: Id {
      tiles.sum(each => each.count_of(id)) == Int(scene.is_point(id))
    }

  claim are_points(scene, tile)
}

proof fn tiles_add_up(tallies: [Tally], tiles: [List<Id>], hit: Hit, is_counted: Bool) {
  require tallies.size == tiles.size, every tile in tiles { are_distinct(tile) }
  require every i in 0..tiles.size {
    tallies[i].times(hit) == Int(tiles[i].has(hit.point) and is_counted)
  }

  claim tallies.sum(tally => tally.times(hit))
    == if is_counted { tiles.sum(tile => tile.count_of(hit.point)) } else { 0 }

  if tiles.size > 0 {
    tiles_add_up(tallies[..tiles.size - 1], tiles[..tiles.size - 1], hit, is_counted)
  }
}

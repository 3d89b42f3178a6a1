// Says which of a long conjecture's objects may touch one, to spare testing them all.
//
// The search has found every point on every curve of the scene. Generalizing can part a point from
// a curve, but can't bring them together, since the scene is a special case of any looser figure.
import ./id_table { IdTable }
import ./incidence { find_hits }
import ./scene { Scene }
import ./steps { Id, Kind, Step }

// Up to this depth, conjectures are short, and a list of every hit would cost more than it saves.
const shallow_depth = 64

pub fn is_deep(steps: [Step]) -> Bool {
  var depths = List.filled(steps.size, u8(0))
  for id, step in steps {
    if step.construction is :any_point { continue }
    [a, b, c] = step.slots
    depths[id] = 1 + max(depths[a], max(depths[b], depths[c]))
    if depths[id] > shallow_depth { return true }
  }

  false
}

// For each object of a scene, the curves through it or the points on it.
pub type Contacts = List<List<Id>>

pub fn find_contacts(scene: Scene) -> Contacts {
  proved require scene.is_well_formed()

  var contacts = List.filled(scene.steps.size, List<Id>())
  for hit in find_hits(scene, _ => true).kept {
    contacts[hit.point].push(hit.curve)
    contacts[hit.curve].push(hit.point)
  }

  contacts
}

// Keeps track of which scene object each of a conjecture's objects began as, even once it's
// loosened.
pub type Tracker {
  sources: List<Id?> = [],
  by_source: IdTable = IdTable(0),
  new_points: List<Id> = [],  // those that have no source
}

pub fn Tracker.new() -> Tracker { Tracker {} }

inline fn hash(source: Id) -> u32 { source *% 0x9e37_79b9 }

pub fn Tracker.of(take sources: List<Id?>) -> Tracker {
  var by_source = IdTable(sources.size), new_points = List<Id>()
  for id, source in sources {
    if source is some(in_scene) {
      by_source.add(hash(in_scene), u32(id))
    } else {
      new_points.push(u32(id))
    }
  }

  Tracker { sources, by_source, new_points }
}

// Takes the id that each object had before. New free points were numbered on from the rest.
pub fn Tracker.renumber(edit self, ids: [Id]) {
  if not @sources.is_empty() {
    self = Tracker.of(ids.map(id => if id < @sources.size { @sources[id] } else { none }))
  }
}

// Lists, in order, the curves that a point may be on, or the points that may be on a curve. Returns
// false if it can't narrow them down to fewer than `most`.
pub fn Tracker.list_contacts(
  self,
  contacts: Contacts,
  id: Id,
  kind: Kind,
  most: Size,
  edit found: List<Id>,
) -> Bool {
  some(some(source)) = @sources.get(id) else return false
  if contacts[source].size >= most { return false }

  found.clear()
  if kind is not :point { found.extend(@new_points) }
  for contact in contacts[source] {
    _ = @by_source.has(hash(contact), other => {
      if @sources[other] == contact { found.push(other) }
      @sources[other] == contact
    })
  }

  found.sort()
  true
}

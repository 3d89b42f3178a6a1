// Follows a conjecture's objects back to the scene, while generalizing changes and renumbers them.
import ./buffers { resized }
import ./contacts { Contacts }
import ./id_table { IdTable }
import ./steps { Id, Kind }

data Lineage {
  source: Id? = none,       // the scene object that it began as, unless it's a new free point
  has_moved: Bool = false,  // It has been loosened, or is built from an object that has.
}

// An object's id in the scene, if it's still defined as it is there.
inline fn Lineage.origin(self) -> Id? {
  if @has_moved { none } else { @source }
}

// Leads the other way, from the scene to the conjecture.
type Directory { by_source: IdTable, new_points: List<Id> }

inline fn hash(source: Id) -> u32 { source *% 0x9e37_79b9 }

fn Directory.of(lineages: [Lineage]) -> Directory {
  var by_source = IdTable(lineages.size), new_points = List<Id>()
  for id, lineage in lineages {
    if lineage.source is some(source) {
      by_source.add(hash(source), u32(id))
    } else {
      new_points.push(u32(id))
    }
  }

  Directory { by_source, new_points }
}

// It keeps its buffers from one conjecture to the next. It sets the conjecture's origins as it
// goes, since another loop for each hit would slow the whole run.
pub type Tracker {
  lineages: List<Lineage> = [],  // one for each of the conjecture's objects
  directory: Directory? = none,  // It's made when it's first needed, and is lost with any change.
  spare: List<Lineage> = [],
}

pub fn Tracker.new() -> Tracker { Tracker {} }

// Turns to a conjecture whose objects are these of the scene.
pub inline fn Tracker.start(edit self, sources: [Id], edit origins: List<Id?>) {
  edit lineages = resized(edit @lineages, sources.size, Lineage {})
  edit new_origins = resized(edit origins, sources.size, none)
  for id, source in sources {
    (lineages[id], new_origins[id]) = (Lineage { source }, source)
  }

  @directory = none
}

// Follows a loosening. It takes the id that each object had before, where new free points were
// numbered on from the rest.
pub inline fn Tracker.renumber(
  edit self,
  old_ids: [Id],
  is_moving: fn(Size) -> Bool,
  edit origins: List<Id?>,
) {
  swap(edit @lineages, edit @spare)
  edit lineages = resized(edit @lineages, old_ids.size, Lineage {})
  edit new_origins = resized(edit origins, old_ids.size, none)
  for id, old_id in old_ids {
    lineage = match @spare.get(old_id) {
      some(earlier) => Lineage { ..earlier, has_moved: earlier.has_moved | is_moving(old_id) }
      none => Lineage {}
    }

    (lineages[id], new_origins[id]) = (lineage, lineage.origin())
  }

  @directory = none
}

// Lists, in order, the curves that a point may be on, or the points that may be on a curve. Returns
// false if the object has no source, or if that has `limit` contacts or more.
//
// Generalizing can part a point from a curve, but can't bring them together, since the scene is a
// special case of any looser figure. So two objects only touch if their sources do, or if one is a
// new point.
pub fn Tracker.list_contacts(
  edit self,
  contacts: Contacts,
  id: Id,
  kind: Kind,
  limit: Size,
  edit found: List<Id>,
) -> Bool {
  source = @lineages[id].source else return false
  if contacts[source].size >= limit { return false }
  if @directory is none { @directory = Directory.of(@lineages) }
  directory = @directory else panic("it has been made")

  found.clear()
  if kind is not :point { found.extend(directory.new_points) }
  for contact in contacts[source] {
    _ = directory.by_source.has(hash(contact), other => {
      is_contact = @lineages[other].source == contact
      if is_contact { found.push(other) }
      is_contact
    })
  }

  found.sort()
  true
}

// Lists what touches each object of a deep scene, so that generalizing a long hit can look that up
// instead of testing all of the hit's other objects.
import ./incidence { find_hits }
import ./scene { Scene }
import ./steps { Id, Step }

// Up to this depth, conjectures are short, and a list of every hit would cost more than it saves.
const shallow_depth = 64

pub fn is_deep(steps: [Step]) -> Bool {
  var depths = List.filled(steps.size, u8(0))
  for id, step in steps {
    if step.construction is :any_point { continue }
    [a, b, c] = step.slots
    depths[id] = 1 + max(depths[a], max(depths[b], depths[c]))
    if depths[id] > shallow_depth { return true }
  }

  false
}

// For each object of a scene, the curves through it or the points on it.
pub type Contacts = List<List<Id>>

pub fn find_contacts(scene: Scene) -> Contacts {
  proved require scene.is_well_formed()

  var contacts = List.filled(scene.steps.size, List<Id>())
  for hit in find_hits(scene, _ => true).kept {
    contacts[hit.point].push(hit.curve)
    contacts[hit.curve].push(hit.point)
  }

  contacts
}

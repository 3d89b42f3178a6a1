// What generalizing needs of a scene, once the search is over.
import ./contacts { Contacts, find_contacts, is_deep }
import ./field { Field }
import ./scene { Scene }
import ./steps { Step }
import ./stored { Stored }

pub data Outline {
  field: Field,
  steps: List<Step>,
  start_shapes: List<Stored>,  // A sketch draws all but the starting figure for itself.
  contacts: Contacts?,         // only listed if the scene is deep enough to have long hits
}

// It takes the scene so as to free the other shapes.
pub fn Outline.of(take scene: Scene) -> Outline {
  proved require scene.is_well_formed()
  claim result.steps == scene.steps and result.start_size() == scene.start_size

  contacts = if is_deep(scene.steps) { some(find_contacts(scene)) } else { none }
  Scene { field, start_size, steps, shapes, .. } = take scene
  Outline { field, steps, start_shapes: copy shapes[..start_size], contacts }
}

pub fn Outline.start_size(self) -> Size { @start_shapes.size }

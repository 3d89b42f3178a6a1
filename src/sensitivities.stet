// Says how a hit depends on each object of a sketch, which rules out most ways to loosen it.
import ./conjecture { Conjecture }
import ./gradients { Object, lift, pass_back, polar }
import ./modulus { Modulus }
import ./projective { Coordinates }
import ./steps { Id, Step }

pub data Sensitivity {
  gradient: Coordinates = Coordinates {},  // of the curve's equation at the point
  ties: Int = 0,  // one for each `line` or `intersect` that uses it, and more for any other step
}

pub fn Sensitivity.is_flat(self) -> Bool { (@gradient.x | @gradient.y | @gradient.z) == 0 }

// If a point is only joined to one other, it can only slide along that line, which moves with it.
// The same goes for a line that's only crossed with one other.
pub fn Sensitivity.is_pinned(self) -> Bool { (@ties == 1) & (not @is_flat()) }

// They're worked out from the last object back, and only as far as they're asked for, since the
// next change to the figure starts them all again.
pub type Sensitivities {
  items: List<Sensitivity> = [],
  passed_back: Size = 0,  // The steps from here on have passed their gradients to their inputs.
}

pub fn Sensitivities.new() -> Sensitivities { Sensitivities {} }

pub fn Sensitivities.start(edit self, m: Modulus, conjecture: Conjecture, objects: [Object]) {
  @items.clear()
  @items.grow_to(objects.size, Sensitivity {})
  point = objects[conjecture.point].shape
  @items[conjecture.point].gradient = polar(m, objects[conjecture.curve].shape, point)
  @items[conjecture.point].ties = 2  // The conclusion uses it.
  @items[conjecture.curve].gradient = lift(m, point)
  @passed_back = objects.size
}

// Works out those of this object and later ones.
pub inline fn Sensitivities.finish(
  edit self,
  m: Modulus,
  steps: [Step],
  drawn: [Object],
  wanted: Id,
) {
  if @passed_back <= wanted + 1 { return }
  objects = drawn[..steps.size]
  edit items = @items[..steps.size]
  for id in reverse wanted + 1..@passed_back {
    step = steps[id]
    if step.construction is :any_point { continue }
    [a, b, c] = step.slots
    third = if step.construction.makes_choice() { objects[id].base } else { objects[c].shape }
    g = copy items[id].gradient
    ties = if step.construction is :line | :intersect { 1 } else { 2 }
    pass_back(
      m,
      step.construction,
      objects[a].shape,
      objects[b].shape,
      third,
      g,
      (position, share) => {
        edit input = items[step.slots[position]]
        input.ties += ties
        input.gradient.x = m.add(input.gradient.x, share.x)
        input.gradient.y = m.add(input.gradient.y, share.y)
        input.gradient.z = m.add(input.gradient.z, share.z)
        if share.w != 0 { input.gradient.w = m.add(input.gradient.w, share.w) }
      },
    )
  }

  @passed_back = wanted + 1
}

// The object's has to have been finished.
pub inline fn Sensitivities.of(self, id: Id) -> Sensitivity { @items[id] }

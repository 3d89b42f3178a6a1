// A scene's shapes, at twelve bytes each.
import ./definitions { is_a, is_result }
import ./field { Field, Residue, residue_limit }
import ./geometry { Circle, Line, Point }
import ./projective { Coordinates }
import ./steps { Kind, Shape, Step }

type Narrow = u32 where it < residue_limit

// The coordinates of a Shape, so `==` says whether two are the same. The kind is in z's top bits.
pub type Stored { x: Narrow, y: Narrow, z_and_kind: u32 }
  claim @z_and_kind < 3 * residue_limit

// It's a true point, line or circle, scaled as a Shape is.
pub spec fn Stored.is_standard(self, field: Field) -> Bool {
  Coordinates { x, y, z, .. } = @coordinates()
  is_a(field, @kind(), @coordinates()) and match @kind() {
    :point => z == 1
    :line => y == 1 or (x == 1 and y == 0)
    :circle => true
  }
}

// The step's inputs are among the first `count` shapes. It isn't degenerate, and it makes this.
pub spec fn makes(
  field: Field,
  step: Step,
  shapes: [Stored],
  count: Int,
  made: Coordinates,
) -> Bool {
  if count > shapes.size or not step.is_before(count) { return false }
  if step.construction is :any_point { return is_a(field, :point, made) }
  [a, b, c] = step.slots
  (every slot in 0..3 {
    slot >= step.construction.inputs.size
      or shapes[step.slots[slot]].kind() == step.construction.inputs[slot]
  })
    and is_result(
      field,
      step.construction,
      shapes[a].coordinates(),
      shapes[b].coordinates(),
      shapes[c].coordinates(),
      made,
    )
}

pub spec fn Stored.is_made_by(
  self,
  field: Field,
  step: Step,
  shapes: [Stored],
  count: Int,
) -> Bool {
  @is_standard(field)
    and @kind() == step.kind()
    and makes(field, step, shapes, count, @coordinates())
}

// A point's z has to be 1, and a curve has to be scaled as a Line or a Circle is.
pub inline fn Stored.new(kind: Kind, x: Residue, y: Residue, z: Residue) -> Stored {
  claim result.kind() == kind
  claim result.coordinates() == Coordinates { x, y, z, w: Int(kind is :circle) }

  Stored { x: u32(x), y: u32(y), z_and_kind: u32(Int(kind) * residue_limit + z) }
}

pub fn Stored.of(shape: Shape) -> Stored {
  claim result.kind() == shape.kind() and result.coordinates() == Coordinates.of(shape)

  match shape {
    :point(p) => Stored(:point, p.x, p.y, 1)
    :line(l) => Stored(:line, l.a, l.b, l.c)
    :circle(k) => Stored(:circle, k.a, k.b, k.c)
  }
}

pub inline fn Stored.kind(self) -> Kind { Kind.all[@z_and_kind / residue_limit] }

pub inline fn Stored.coordinates(self) -> Coordinates {
  is_circle = @z_and_kind / residue_limit == Int(Kind.circle)
  Coordinates { x: @x, y: @y, z: @z_and_kind % residue_limit, w: Int(is_circle) }
}

pub fn Stored.shape(self) -> Shape {
  claim result.kind() == @kind()
  claim Coordinates.of(result)
    == if @kind() is :point { Coordinates { ..@coordinates(), z: 1 } } else { @coordinates() }

  Coordinates { x, y, z, .. } = @coordinates()
  match @kind() {
    :point => :point(Point { x, y })
    :line => :line(Line { a: x, b: y, c: z })
    :circle => :circle(Circle { a: x, b: y, c: z })
  }
}

pub inline fn Stored.hash(self) -> u32 {
  first = ((u64(@x) << 32) | u64(@y)) *% 0x9e37_79b9_7f4a_7c15
  u32(((first ^ (first >> 29) ^ u64(@z_and_kind)) *% 0xbf58_476d_1ce4_e5b9) >> 32)
}

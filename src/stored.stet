// A scene's shapes, at twelve bytes each.
import ./field { Residue, residue_limit }
import ./geometry { Circle, Line, Point }
import ./projective { Coordinates }
import ./steps { Kind, Shape }

type Narrow = u32 where it < residue_limit

// The coordinates of a Shape, so `==` says whether two are the same. The kind is in z's top bits.
pub type Stored { x: Narrow, y: Narrow, z_and_kind: u32 }

// A point's z has to be 1, and a curve has to be scaled as a Line or a Circle is.
pub inline fn Stored.new(kind: Kind, x: Residue, y: Residue, z: Residue) -> Stored {
  Stored { x: u32(x), y: u32(y), z_and_kind: u32(Int(kind) * residue_limit + z) }
}

pub fn Stored.of(shape: Shape) -> Stored {
  match shape {
    :point(p) => Stored(:point, p.x, p.y, 1)
    :line(l) => Stored(:line, l.a, l.b, l.c)
    :circle(k) => Stored(:circle, k.a, k.b, k.c)
  }
}

pub inline fn Stored.kind(self) -> Kind { Kind.all[@z_and_kind / residue_limit] }

pub inline fn Stored.coordinates(self) -> Coordinates {
  is_circle = @z_and_kind / residue_limit == Int(Kind.circle)
  Coordinates { x: @x, y: @y, z: @z_and_kind % residue_limit, w: Int(is_circle) }
}

pub fn Stored.shape(self) -> Shape {
  Coordinates { x, y, z, .. } = @coordinates()
  match @kind() {
    :point => :point(Point { x, y })
    :line => :line(Line { a: x, b: y, c: z })
    :circle => :circle(Circle { a: x, b: y, c: z })
  }
}

pub inline fn Stored.hash(self) -> u32 {
  first = ((u64(@x) << 32) | u64(@y)) *% 0x9e37_79b9_7f4a_7c15
  u32(((first ^ (first >> 29) ^ u64(@z_and_kind)) *% 0xbf58_476d_1ce4_e5b9) >> 32)
}

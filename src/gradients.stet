// Differentiates ./projective's formulas, from a step's result back to its inputs.
//
// An object's gradient says how fast some final number changes with each of its coordinates. It's
// held as Coordinates, and its w only means something for a circle.
import ./modulus { Modulus }
import ./projective { Coordinates, average, blend, center, cross, dot, normal, on_diameter, power }
import ./steps { Construction }

// The gradient of `power` with respect to the curve.
pub inline fn lift(m: Modulus, p: Coordinates) -> Coordinates {
  Coordinates {
    x: m.fold(p.x * p.z),
    y: m.fold(p.y * p.z),
    z: m.fold(p.z * p.z),
    w: m.fold(p.x * p.x + p.y * p.y),
  }
}

// The gradient of `power` with respect to the point. If that's on the curve, it's the tangent
// there.
pub inline fn polar(m: Modulus, curve: Coordinates, p: Coordinates) -> Coordinates {
  Coordinates {
    x: m.fold(2 * (curve.w * p.x) + curve.x * p.z),
    y: m.fold(2 * (curve.w * p.y) + curve.y * p.z),
    z: m.fold(curve.x * p.x + curve.y * p.y + 2 * (curve.z * p.z)),
  }
}

inline fn scaled(m: Modulus, a: Coordinates, factor: Int) -> Coordinates {
  Coordinates {
    x: m.fold(factor * a.x),
    y: m.fold(factor * a.y),
    z: m.fold(factor * a.z),
    w: m.fold(factor * a.w),
  }
}

// An object of a figure, with what it takes to differentiate its step.
pub data Object {
  shape: Coordinates = Coordinates {},
  base: Coordinates = Coordinates {},  // for a point that's chosen on a curve: see `attached`
}

// A point that's chosen on a curve has no formula to differentiate. We let it follow the curve
// along the normal, which takes no division if its coordinates are these multiples of `base`.
pub inline fn attached(m: Modulus, curve: Coordinates, base: Coordinates) -> Coordinates {
  tangent = polar(m, curve, base)
  scaled(m, base, m.fold(tangent.x * tangent.x + tangent.y * tangent.y))
}

// Each of these takes the gradient g of a function's result, and returns that of an input.

inline fn from_attached(
  m: Modulus,
  curve: Coordinates,
  base: Coordinates,
  g: Coordinates,
) -> Coordinates {
  scaled(m, lift(m, base), m.fold(-dot(g, normal(polar(m, curve, base)))))
}

inline fn from_average(
  m: Modulus,
  weight: Int,
  other: Coordinates,
  other_weight: Int,
  g: Coordinates,
) -> Coordinates {
  along = g.x * other.x + g.y * other.y
  Coordinates {
    x: m.fold(weight * (g.x * other.z)),
    y: m.fold(weight * (g.y * other.z)),
    z: m.fold(other_weight * along + (weight + other_weight) * (g.z * other.z)),
  }
}

// Returns the gradients of the point and of the line.
inline fn from_approach(
  m: Modulus,
  p: Coordinates,
  line: Coordinates,
  times: Int,
  g: Coordinates,
) -> (Coordinates, Coordinates) {
  norm = m.fold(line.x * line.x + line.y * line.y)
  value = m.fold(dot(line, p))
  of_norm = m.fold(dot(g, p))
  of_value = m.fold(-times * (g.x * line.x + g.y * line.y))
  of_point = Coordinates {
    x: m.fold(norm * g.x + of_value * line.x),
    y: m.fold(norm * g.y + of_value * line.y),
    z: m.fold(norm * g.z + of_value * line.z),
  }

  of_line = Coordinates {
    x: m.fold(of_value * p.x + 2 * (of_norm * line.x) - times * (value * g.x)),
    y: m.fold(of_value * p.y + 2 * (of_norm * line.y) - times * (value * g.y)),
    z: m.fold(of_value * p.z),
  }

  (of_point, of_line)
}

inline fn from_center(m: Modulus, g: Coordinates) -> Coordinates {
  Coordinates { x: g.x, y: g.y, w: m.fold(-2 * (g.z * m.one)) }
}

inline fn from_diameter(m: Modulus, other: Coordinates, g: Coordinates) -> Coordinates {
  Coordinates {
    x: m.fold(g.z * other.x - g.x * other.z),
    y: m.fold(g.z * other.y - g.y * other.z),
    z: m.fold(g.w * other.z - g.x * other.x - g.y * other.y),
  }
}

// Calls `add` with an input's position and a share of its gradient, given the gradient g of what
// the step made from a, b and c. For a point that's chosen on a curve, c is its base.
pub inline fn pass_back(
  m: Modulus,
  construction: Construction,
  a: Coordinates,
  b: Coordinates,
  c: Coordinates,
  g: Coordinates,
  add: fn(Int, Coordinates),
) {
  match construction {
    // An incenter's inputs are free points, which are never loosened.
    :any_point | :incenter => {}
    :any_on_line | :any_on_circle => add(0, from_attached(m, a, c, g))
    :any_collinear => {
      of_line = from_attached(m, cross(m, a, b), c, g)
      add(0, cross(m, b, of_line))
      add(1, cross(m, of_line, a))
    }
    :midpoint => {
      add(0, from_average(m, 1, b, 1, g))
      add(1, from_average(m, 1, a, 1, g))
    }
    :reflect_in_point => {
      add(0, from_average(m, -1, b, 2, g))
      add(1, from_average(m, 2, a, -1, g))
    }
    :foot | :reflect_in_line => {
      (of_point, of_line) = from_approach(m, a, b, if construction is :foot { 1 } else { 2 }, g)
      add(0, of_point)
      add(1, of_line)
    }
    :intersect | :line => {
      add(0, cross(m, b, g))
      add(1, cross(m, g, a))
    }
    :second_on_line => {
      middle = center(m, c)
      (of_point, of_axis) = from_approach(m, a, cross(m, middle, normal(b)), 2, g)
      add(0, of_point)
      add(1, normal(cross(m, of_axis, middle)))
      add(2, from_center(m, cross(m, normal(b), of_axis)))
    }
    :second_on_circle => {
      (first, second) = (center(m, b), center(m, c))
      (of_point, of_axis) = from_approach(m, a, cross(m, first, second), 2, g)
      add(0, of_point)
      add(1, from_center(m, cross(m, second, of_axis)))
      add(2, from_center(m, cross(m, of_axis, first)))
    }
    :center => add(0, from_center(m, g))
    :parallel => {
      add(0, Coordinates {
        x: m.fold(-(g.z * b.x)),
        y: m.fold(-(g.z * b.y)),
        z: m.fold(g.x * b.x + g.y * b.y),
      })

      add(1, Coordinates { x: m.fold(g.x * a.z - g.z * a.x), y: m.fold(g.y * a.z - g.z * a.y) })
    }
    :perpendicular => {
      add(0, cross(m, normal(b), g))
      add(1, normal(cross(m, g, a)))
    }
    :perpendicular_bisector => {
      of_middle = cross(m, normal(cross(m, a, b)), g)
      of_line = normal(cross(m, g, average(m, a, 1, b, 1)))
      add(0, from_average(m, 1, b, 1, of_middle))
      add(0, cross(m, b, of_line))
      add(1, from_average(m, 1, a, 1, of_middle))
      add(1, cross(m, of_line, a))
    }
    :tangent => {
      middle = center(m, b)
      of_radius = normal(cross(m, g, a))
      add(0, cross(m, normal(cross(m, a, middle)), g))
      add(0, cross(m, middle, of_radius))
      add(1, from_center(m, cross(m, of_radius, a)))
    }
    :circle => {
      line = cross(m, a, b)
      smallest = on_diameter(m, a, b)
      lifted = lift(m, c)
      along_line = m.fold(dot(g, line))
      along_smallest = m.fold(dot(g, smallest) + g.w * smallest.w)
      of_smallest = blend(m, m.fold(dot(line, lifted)), g, along_line, lifted)
      of_line = blend(m, along_smallest, lifted, m.fold(power(m, smallest, c)), g)
      add(0, from_diameter(m, b, of_smallest))
      add(0, cross(m, b, of_line))
      add(1, from_diameter(m, a, of_smallest))
      add(1, cross(m, of_line, a))
      add(2, polar(m, blend(m, along_smallest, line, along_line, smallest), c))
    }
    :circle_around => {
      of_opposite = from_diameter(m, b, g)
      add(0, from_average(m, 2, b, -1, of_opposite))
      add(1, from_average(m, -1, a, 2, of_opposite))
      add(1, from_diameter(m, average(m, b, -1, a, 2), g))
    }
    :circle_on_diameter => {
      add(0, from_diameter(m, b, g))
      add(1, from_diameter(m, a, g))
    }
  }
}

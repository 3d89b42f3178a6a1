// Construction steps, and how to carry them out on a random figure.
import random { Rng }
import ./definitions { are_inputs_for, is_a, is_drawing, is_drawn, is_result }
import ./field { Field }
import ./geometry { Circle, Line, Point }
import ./projective { Coordinates }

pub type Kind = point | line | circle
pub type Shape = point(Point) | line(Line) | circle(Circle)

// `word` is what a figure's file calls the construction. Those that share one differ in their
// inputs.
pub table Construction   | word: Str                | inputs: [Kind]             | output: Kind {
  any_point              | "point"                  | []                         | :point
  any_on_line            | "on"                     | [:line]                    | :point
  any_on_circle          | "on"                     | [:circle]                  | :point
  any_collinear          | "on"                     | [:point, :point]           | :point
  incenter               | "incenter"               | [:point, :point, :point]   | :point
  midpoint               | "midpoint"               | [:point, :point]           | :point
  reflect_in_point       | "reflect"                | [:point, :point]           | :point
  reflect_in_line        | "reflect"                | [:point, :line]            | :point
  foot                   | "foot"                   | [:point, :line]            | :point
  intersect              | "intersect"              | [:line, :line]             | :point
  second_on_line         | "second"                 | [:point, :line, :circle]   | :point
  second_on_circle       | "second"                 | [:point, :circle, :circle] | :point
  center                 | "center"                 | [:circle]                  | :point
  line                   | "line"                   | [:point, :point]           | :line
  parallel               | "parallel"               | [:point, :line]            | :line
  perpendicular          | "perpendicular"          | [:point, :line]            | :line
  perpendicular_bisector | "perpendicular_bisector" | [:point, :point]           | :line
  tangent                | "tangent"                | [:point, :circle]          | :line
  circle                 | "circle"                 | [:point, :point, :point]   | :circle
  circle_around          | "circle_around"          | [:point, :point]           | :circle
  circle_on_diameter     | "diameter"               | [:point, :point]           | :circle
}

// Says whether these two inputs can be swapped without changing the result.
pub fn Construction.can_swap(self, first: Int, second: Int) -> Bool {
  @inputs[first] == @inputs[second] and self is not :reflect_in_point | :circle_around
}

pub fn Construction.makes_choice(self) -> Bool {
  self is :any_point | :any_on_line | :any_on_circle | :any_collinear
}

// An object's position in a list of steps.
pub type Id = u32

// The slots hold the inputs, and any that are left over repeat the first.
pub type Step { pub readonly construction: Construction, pub readonly slots: [Id; 3] }
  claim are_slots_of(@construction, @slots)

// A free point has no input to repeat, so its slots hold 0.
pub spec fn are_slots_of(construction: Construction, slots: [Id; 3]) -> Bool {
  count = construction.inputs.size
  (count > 0 or slots[0] == 0)
    and (count > 1 or slots[1] == slots[0])
    and (count > 2 or slots[2] == slots[0])
}

pub fn Step.new(construction: Construction, inputs: [Id]) -> Step {
  require inputs.size == construction.inputs.size
  claim result.construction == construction and result.inputs() == inputs

  var slots: [Id; 3] = [inputs.first() else 0; 3]
  for position, input in inputs { slots[position] = input }
  Step { construction, slots }
}

pub fn Step.of_slots(construction: Construction, slots: [Id; 3]) -> Step {
  proved require are_slots_of(construction, slots)

  Step { construction, slots }
}

pub fn Step.inputs(self) -> [Id] { @slots[..@construction.inputs.size] }
pub fn Step.kind(self) -> Kind { @construction.output }

// All of its inputs come before this id.
pub spec fn Step.is_before(self, id: Int) -> Bool {
  @construction is :any_point or (@slots[0] < id and @slots[1] < id and @slots[2] < id)
}

pub spec fn Step.takes(self, input: Int) -> Bool {
  @construction is not :any_point
    and (@slots[0] == input or @slots[1] == input or @slots[2] == input)
}

// Each step comes after its inputs, and they're of the kinds that it takes.
pub spec fn are_well_formed(steps: [Step]) -> Bool {
  every id in 0..steps.size { steps[id].is_before(id) and steps[id].has_inputs_in(steps) }
}

pub spec fn Step.has_inputs_in(self, steps: [Step]) -> Bool {
  every slot in 0..3 {
    slot >= @construction.inputs.size
      or (@slots[slot] < steps.size and steps[@slots[slot]].kind() == @construction.inputs[slot])
  }
}

pub fn Shape.kind(self) -> Kind {
  match self {
    :point(_) => :point
    :line(_) => :line
    :circle(_) => :circle
  }
}

pub spec fn figure_of(shapes: [Shape]) -> [Coordinates] {
  shapes.map(shape => Coordinates.of(shape))
}

fn Shape.as_point(self) -> Point {
  if self is :point(p) { p } else { panic("a step's inputs are of the right kinds") }
}

fn Shape.as_line(self) -> Line {
  if self is :line(line) { line } else { panic("a step's inputs are of the right kinds") }
}

fn Shape.as_circle(self) -> Circle {
  if self is :circle(circle) { circle } else { panic("a step's inputs are of the right kinds") }
}

spec fn shape_at(shapes: [Shape], id: Id) -> Coordinates {
  if id < shapes.size { Coordinates.of(shapes[id]) } else { Coordinates {} }
}

// Returns none if the step is degenerate. `shapes` has what the steps before it made.
pub fn Step.construct(self, field: Field, shapes: [Shape], edit rng: Rng) -> Shape? {
  claim if result is some(made) {
    made.kind() == @kind() and @is_before(shapes.size) and every slot in 0..3 {
      slot >= @construction.inputs.size or shapes[@slots[slot]].kind() == @construction.inputs[slot]
    }
  }

  spec first = shape_at(shapes, @slots[0])
  spec second = shape_at(shapes, @slots[1])
  spec third = shape_at(shapes, @slots[2])
  claim if result is some(made) and are_inputs_for(field, @construction, first, second, third) {
    is_result(field, @construction, first, second, third, Coordinates.of(made))
  }

  if @construction is :any_point { return :point(geometry.random_point(field, edit rng)) }

  a = shapes[@slots[0]]
  b = shapes[@slots[1]]
  c = shapes[@slots[2]]
  match @construction {
    :any_point => panic("that was handled above")
    :any_on_line => :point(geometry.random_point_on_line(field, a.as_line(), edit rng))
    :any_on_circle => :point(geometry.random_point_on_circle(field, a.as_circle(), edit rng))
    :any_collinear => {
      line = try geometry.line_through(field, a.as_point(), b.as_point())
      chosen = geometry.random_point_on_line(field, line, edit rng)
      proof geometry.on_line_through(field, line, a.as_point(), b.as_point(), chosen)
      :point(chosen)
    }
    :incenter => :point(try geometry.incenter(field, a.as_point(), b.as_point(), c.as_point()))
    :midpoint => :point(try geometry.midpoint(field, a.as_point(), b.as_point()))
    :reflect_in_point => :point(try geometry.reflect_in_point(field, a.as_point(), b.as_point()))
    :reflect_in_line => :point(try geometry.reflect_in_line(field, a.as_point(), b.as_line()))
    :foot => :point(try geometry.foot(field, a.as_point(), b.as_line()))
    :intersect => :point(try geometry.intersect(field, a.as_line(), b.as_line()))
    :second_on_line =>
      :point(try geometry.second_on_line(field, a.as_point(), b.as_line(), c.as_circle()))
    :second_on_circle =>
      :point(try geometry.second_on_circle(field, a.as_point(), b.as_circle(), c.as_circle()))
    :center => :point(geometry.center(field, a.as_circle()))
    :line => :line(try geometry.line_through(field, a.as_point(), b.as_point()))
    :parallel => :line(try geometry.parallel(field, a.as_point(), b.as_line()))
    :perpendicular => :line(try geometry.perpendicular(field, a.as_point(), b.as_line()))
    :perpendicular_bisector =>
      :line(try geometry.perpendicular_bisector(field, a.as_point(), b.as_point()))
    :tangent => :line(try geometry.tangent(field, a.as_point(), b.as_circle()))
    :circle => :circle(try geometry.circle_through(field, a.as_point(), b.as_point(), c.as_point()))
    :circle_around => :circle(try geometry.circle_around(field, a.as_point(), b.as_point()))
    :circle_on_diameter =>
      :circle(try geometry.circle_on_diameter(field, a.as_point(), b.as_point()))
  }
}

pub fn lies_on(field: Field, point: Shape, curve: Shape) -> Bool {
  match (point, curve) {
    (:point(p), :line(line)) => geometry.is_on_line(field, p, line)
    (:point(p), :circle(circle)) => geometry.is_on_circle(field, p, circle)
    else => false
  }
}

pub data Degenerate { step: Id }

// An incenter exists in 1 of 8 random triangles. The chance of missing it this often is under
// 10^-17.
const max_attempts = 300

// Carries out the steps on a new random figure, and starts again if one is degenerate. If that
// keeps happening, it fails with the furthest step that it reached, since chance isn't to blame for
// that one.
pub fn draw(field: Field, steps: [Step], edit rng: Rng) -> List<Shape> {
  claim if succeeds {
    are_well_formed(steps) and is_drawing(field, steps, figure_of(result))
  }

  claim if succeeds {
    every id in 0..steps.size { result[id].kind() == steps[id].kind() }
  }

  var shapes = List<Shape>(), furthest: Id = 0
  for _ in 0..max_attempts {
    shapes.clear()
    for id, step in steps {
      invariant shapes.size == id
      invariant every done in 0..id {
        shapes[done].kind() == steps[done].kind()
          and steps[done].has_inputs_in(steps)
          and is_drawn(field, steps[done], figure_of(shapes), done)
      }

      shape = step.construct(field, shapes, edit rng) else break
      shapes.push(shape)
    }

    if shapes.size == steps.size { return shapes }
    furthest = max(furthest, u32(shapes.size))
  }

  fail Degenerate { step: furthest }
}

part of geometry

fn is_unit(way: Point) -> Bool {
  way.x.abs() <= 1.0 and way.y.abs() <= 1.0 and (way.x * way.x + way.y * way.y - 1.0).abs() <= 1e-14
}

// A step is just under 0.001746 of a radian.
fn is_smooth_at(step: Step) -> Bool {
  is_unit(direction(step)) and is_within(0.001746, direction(step), direction(wrap(step + 1)))
}

fn is_smooth_everywhere() -> Bool {
  claim if result {
    every step in 0..steps_per_turn { is_smooth_at(step) }
  }

  for step in 0..steps_per_turn {
    if not is_smooth_at(step) { return false }
  }

  true
}

// The prover can't follow a sine, so the build tries every step.
const was_found_smooth: Bool = is_smooth_everywhere()

proof fn circle_is_smooth(step: Step) {
  claim is_smooth_at(step)

  prove was_found_smooth
  prove is_smooth_everywhere()
}

// This allows a little more for each step, for rounding.
fn is_within_steps(steps: Int, a: Point, b: Point) -> Bool {
  arc = F64(steps) * 0.00175
  is_unit(a) and is_unit(b) and is_within(arc, a, b) and is_within(arc, b, a)
}

proof fn chord_is_short(from: Step, steps: Step) {
  claim is_within_steps(steps, direction(from), direction(wrap(from + steps)))

  circle_is_smooth(from)
  if steps > 0 {
    (last, to) = (wrap(from + steps - 1), wrap(from + steps))
    chord_is_short(from, steps - 1)
    circle_is_smooth(last)
    circle_is_smooth(to)
    prove wrap(last + 1) == to
    chords_add(direction(from), direction(last), direction(to), steps)
  }
}

proof fn chords_add(a: Point, b: Point, c: Point, steps: Step) {
  require is_within_steps(steps - 1, a, b) and is_unit(c) and is_within(0.001746, b, c)

  claim is_within_steps(steps, a, c)
}

proof fn holds_either_way(a: Point, b: Point, steps: Step, most: Step) {
  require is_within_steps(steps, a, b) and steps <= most

  claim is_within_steps(most, a, b) and is_within_steps(most, b, a)

  if steps < most { prove F64(steps) * 0.00175 + 0.001 <= F64(most) * 0.00175 }
}

proof fn turns_little(from: Step, to: Step, most: Step) {
  require steps_between(from, to) <= most

  claim is_within_steps(most, direction(from), direction(to))

  steps = steps_between(from, to)
  (first, second) = if wrap(from + steps) == to { (from, to) } else { (to, from) }
  chord_is_short(first, steps)
  holds_either_way(direction(first), direction(second), steps, most)
}

// The ways that an arm and its cord point.
data Shape { arm: Point, cord: Point }

fn shape_of(swung: Poi) -> Shape {
  Shape { arm: direction(swung.arm_step), cord: direction(swung.step) }
}

// The fastest poi takes 19 steps in a tick.
fn is_a_tick_apart(before: Shape, after: Shape) -> Bool {
  is_within_steps(1, before.arm, after.arm) and is_within_steps(19, before.cord, after.cord)
}

proof fn shape_changes_little(before: Poi, after: Poi) {
  require glides(before, after)

  claim is_a_tick_apart(shape_of(before), shape_of(after))

  turns_little(before.arm_step, after.arm_step, 1)
  turns_little(before.step, after.step, 19)
}

proof fn moves_little(before: Shape, after: Shape, reach: F64, along: F64) {
  require is_a_tick_apart(before, after) and 0.0 <= reach <= 260.0 and 0.0 <= along <= 200.0

  spec (hand, next_hand) = (before.arm * reach, after.arm * reach)
  claim is_within(stride, hand, next_hand)
  claim is_a_stride(hand + before.cord * along, next_hand + after.cord * along)
}

fn is_on_stage(place: Point) -> Bool { place.x.abs() <= 500.0 and place.y.abs() <= 500.0 }

fn is_a_stride(from: Point, to: Point) -> Bool {
  is_on_stage(from) and is_on_stage(to) and is_within(stride, from, to)
}

proof fn bead_moves_little(before: Poi, after: Poi, along: F64) {
  require glides(before, after) and 0.0 <= along <= F64(before.cord)

  claim is_a_stride(bead(before, along), bead(after, along))

  shape_changes_little(before, after)
  moves_little(shape_of(before), shape_of(after), F64(before.reach), along)
}

proof fn gap_outlasts_two_strides(a: Point, next_a: Point, b: Point, next_b: Point) {
  require is_a_stride(a, next_a) and is_a_stride(b, next_b) and (a - b).length() >= clearance

  claim is_same_side(a - b, next_a - next_b)

  prove (a.x - b.x).abs() > 15.5 or (a.y - b.y).abs() > 15.5
}

proof fn keeps_length(shape: Shape, reach: F64, length: F64) {
  require is_unit(shape.arm) and is_unit(shape.cord)
  require 0.0 <= reach <= 260.0 and 120.0 <= length <= 200.0

  spec hand = shape.arm * reach
  claim ((hand + shape.cord * length - hand).length() - length).abs() <= 1e-6
}

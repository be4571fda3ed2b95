// Arms and poi move in whole steps around a circle, so "back where it started" is exact, and no
// rounding builds up. Floats only come in when a step is turned into a place on the stage.
import math { tau }

pub const steps_per_turn = 3600
pub const half_turn = steps_per_turn / 2

// Step 0 points straight up, and the steps go clockwise.
pub type Step = Int where 0 <= it < steps_per_turn

// A place on the stage, measured from the performer's chest, with y pointing down.
pub data Point { x: F64 = 0.0, y: F64 = 0.0 }
pub Point is vector

pub fn Point.length(self) -> F64 { (@x * @x + @y * @y).sqrt() }

pub fn wrap(steps: Int) -> Step { steps.floor_mod(steps_per_turn) }

// Counts the shorter way round.
pub fn steps_between(a: Step, b: Step) -> Int {
  claim 0 <= result <= half_turn
  claim (a + result) % steps_per_turn == b or (b + result) % steps_per_turn == a

  apart = (a - b).abs()
  min(apart, steps_per_turn - apart)
}

pub fn degrees(steps: Int) -> F64 { F64(steps) * 360.0 / F64(steps_per_turn) }

pub fn direction(step: Step) -> Point {
  angle = F64(step) * tau / F64(steps_per_turn)
  Point { x: angle.sin(), y: -angle.cos() }
}

pub fn point_at(step: Step, radius: Int) -> Point { direction(step) * F64(radius) }

expect wrap(-1) == 3599 and wrap(3600) == 0
expect steps_between(10, 3590) == 20
expect (point_at(900, 50) - Point { x: 50.0 }).length() < 1e-9

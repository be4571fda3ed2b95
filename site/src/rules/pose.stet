// Both poi at one moment, and what it takes for them to tangle or to close a figure.
import ./circle { Point, steps_between, wrap }
import ./poi { Poi }

// Cords this near catch on each other. It's the width of a light, and enough that they can't pass
// through each other unseen: see `cords_cannot_pass` in geometry.stet.
pub const clearance = 22.0

// The performer has a poi in each hand.
pub table Hand | noun: Str {
  outer        | "outer poi"
  partner      | "partner"
}

pub fn Hand.other(self) -> Hand {
  if self == :outer { :partner } else { :outer }
}

pub data Pose { outer: Poi, partner: Poi }

pub fn Pose.poi(self, hand: Hand) -> Poi {
  if hand == :outer { @outer } else { @partner }
}

pub spec fn follows(before: Pose, after: Pose) -> Bool {
  poi.glides(before.outer, after.outer) and poi.glides(before.partner, after.partner)
}

pub spec fn is_in_same_place(a: Pose, b: Pose) -> Bool {
  poi.is_in_same_place(a.outer, b.outer) and poi.is_in_same_place(a.partner, b.partner)
}

pub fn Pose.advanced(self) -> Pose {
  claim follows(self, result)

  Pose { outer: @outer.advanced(), partner: @partner.advanced() }
}

pub fn Pose.holding(self, hand: Hand, swung: Poi) -> Pose {
  if hand == :outer { Pose { ..self, outer: swung } } else { Pose { ..self, partner: swung } }
}

pub fn Pose.closes(self, start: Pose) -> Bool {
  @outer.is_back_at(start.outer) and @partner.is_back_at(start.partner)
}

// A poi that isn't back where it began, and how many steps its cord is from there.
pub data OpenEnd { hand: Hand, steps: Int }

pub fn Pose.open_ends(self, start: Pose) -> List<OpenEnd> {
  claim result.is_empty() == @closes(start)
  claim every hand: Hand {
    result.any(end => end.hand == hand) != @poi(hand).is_back_at(start.poi(hand))
  }

  claim every end in result {
    end.steps == steps_between(@poi(end.hand).step, start.poi(end.hand).step)
  }

  var ends = List<OpenEnd>()
  for hand in Hand.all {
    (now, first) = (@poi(hand), start.poi(hand))
    if not now.is_back_at(first) {
      ends.push(OpenEnd { hand, steps: steps_between(now.step, first.step) })
    }
  }

  ends
}

pub fn Pose.is_tangled(self) -> Bool {
  // The number is written out, since any other would change which links and saved takes are good.
  claim result == (@cord_gap() < 22.0)

  @cord_gap() < clearance
}

// A poi is from `low` to `high` steps clockwise of where a pose has it.
pub data Drift { low: i32 = 0, high: i32 = 0 }

fn Drift.middle(self) -> i32 { i32((Int(@low) + @high).floor_div(2)) }

fn Drift.lower_half(self) -> Drift { Drift { ..self, high: @middle() } }

fn Drift.upper_half(self) -> Drift {
  proved require @low < @high

  Drift { ..self, low: @middle() + 1 }
}

// A step is just under this many radians.
const step_radians = 0.00175

// Times `step_radians`, this is how far a cord can be from where it is in the middle of the drift.
// Its light moves the furthest.
fn Drift.sweep(self, swung: Poi) -> Int { (Int(@high) - @middle()) * swung.cord }

// Whether the cords would tangle with each poi at any step of its drift.
pub fn Pose.tangles_within(self, outer: Drift, partner: Drift) -> Bool {
  // With the hands far enough apart, it doesn't matter where the cords point.
  least_gap = (@outer.hand() - @partner.hand()).length() - F64(@outer.cord + @partner.cord)
  if least_gap >= clearance or outer.low > outer.high or partner.low > partner.high { return false }
  @search(outer, partner)
}

fn Pose.search(self, outer: Drift, partner: Drift) -> Bool {
  proved require outer.low <= outer.high and partner.low <= partner.high

  claim terminates

  decreases Int(outer.high) - outer.low + partner.high - partner.low

  spare = @turned(outer.middle(), partner.middle()).cord_gap() - clearance
  if spare < 0.0 { return true }

  // If the two cords can't close the gap between them, there's no need to look any closer.
  (outer_sweep, partner_sweep) = (outer.sweep(@outer), partner.sweep(@partner))
  sweep = outer_sweep + partner_sweep
  if sweep == 0 or F64(sweep) * step_radians <= spare { return false }
  if outer_sweep > partner_sweep {
    @search(outer.lower_half(), partner) or @search(outer.upper_half(), partner)
  } else {
    @search(outer, partner.lower_half()) or @search(outer, partner.upper_half())
  }
}

pub fn Pose.turned(self, outer_steps: Int, partner_steps: Int) -> Pose {
  Pose { outer: @outer.turned(outer_steps), partner: @partner.turned(partner_steps) }
}

// The shortest distance between the two cords.
pub fn Pose.cord_gap(self) -> F64 { Segment.of(@outer).gap_to(Segment.of(@partner)) }

// Where a cord lies on the stage.
data Segment { hand: Point, light: Point }

fn Segment.of(swung: Poi) -> Segment { Segment { hand: swung.hand(), light: swung.light() } }

// Unless two cords cross, they're nearest at an end of one of them.
fn Segment.gap_to(self, other: Segment) -> F64 {
  if @parts_ends_of(other) and other.parts_ends_of(self) { return 0.0 }
  min(@distance_to_ends_of(other), other.distance_to_ends_of(self))
}

// Rounding puts a point that's on a cord's line to one side of it, by far less than this.
const in_line = 1e-6

// An end that's in line is on neither side. If the cords do meet, its distance will show that.
fn Segment.parts_ends_of(self, other: Segment) -> Bool {
  (hand, light) = (@side_of(other.hand), @side_of(other.light))
  min(hand, light) < -in_line and max(hand, light) > in_line
}

// Positive on one side of the cord's line, and negative on the other.
fn Segment.side_of(self, point: Point) -> F64 {
  (along, out) = (@light - @hand, point - @hand)
  along.x * out.y - along.y * out.x
}

fn Segment.distance_to_ends_of(self, other: Segment) -> F64 {
  min(@distance_to(other.hand), @distance_to(other.light))
}

fn Segment.distance_to(self, point: Point) -> F64 {
  (along, out) = (@light - @hand, point - @hand)
  share = (along.x * out.x + along.y * out.y) / along.length().powi(2)
  (out - along * share.clamp(0.0, 1.0)).length()
}

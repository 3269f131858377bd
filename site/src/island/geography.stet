// The shape of Orrasay, on a chart that's 420 wide and 260 high.
import random
import ../rules/forms { District, Form }

pub data Point { x: Int, y: Int } where 0 <= x <= 420 and 0 <= y <= 260

// How far a pin is drawn to each side of its point, and a label to each side of its district's
// middle. That leaves room for the longest name, and for figures such as "2832 to 2942".
pub const pin_reach = 8
pub const label_reach = Point { x: 37, y: 15 }

// Neighbouring districts have corners in common, and so get the same border.
table corners(district: District) -> List<(Int, Int)> {
  :fellside  => [(140, 110), (228, 96), (214, 160), (132, 160)]
  :kirkton   => [(228, 96), (292, 120), (286, 214), (232, 206), (214, 160)]
  :lanthorn  => [(236, 50), (272, 58), (318, 22), (390, 48), (346, 118), (292, 120), (228, 96)]
  :norwick   => [(108, 78), (132, 32), (200, 14), (236, 50), (228, 96), (140, 110)]
  :quayside  => [(346, 118), (396, 158), (362, 212), (322, 188), (286, 214), (292, 120)]
  :sandgarth => [(232, 206), (196, 244), (124, 234), (104, 186), (132, 160), (214, 160)]
  :westing   => [(22, 128), (56, 76), (108, 78), (140, 110), (132, 160), (104, 186), (44, 184)]
}

fn corner(district: District, at: Int) -> Point {
  all = corners(district)
  (x, y) = all[at % all.size]
  Point { x, y }
}

pub fn middle(district: District) -> Point {
  all = corners(district)
  Point { x: all.sum(each => each.0) / all.size, y: all.sum(each => each.1) / all.size }
}

pub fn outline(district: District) -> List<Point> {
  var points = List<Point>()
  for at in 0..corners(district).size {
    points += ragged(corner(district, at), corner(district, at + 1), 8)
  }

  points
}

// The points from `from` up to `to`. A bend depends only on where it is, so the line is the same
// from either end.
fn ragged(from: Point, to: Point, roughness: Int) -> List<Point> {
  if roughness < 2 { return [from] }
  (x, y) = ((from.x + to.x) / 2, (from.y + to.y) / 2)
  var rng = random.new(x * 1000 + y)
  bend = Point {
    x: x + rng.between(-roughness, roughness),
    y: y + rng.between(-roughness, roughness),
  }

  ragged(from, bend, roughness / 2) + ragged(bend, to, roughness / 2)
}

// Any address has a spot in its district, even one that the supervisor has just typed.
pub fn spot(district: District, household: Str) -> Point {
  claim never panics

  var seed = 0
  for byte in household.bytes { seed = (seed * 31 + byte) % 1_000_003 }
  var rng = random.new(seed)
  side = rng.below(corners(district).size)
  edge = corner(district, side).toward(corner(district, side + 1), rng.below(100))
  middle(district).toward(edge, rng.between(55, 80))
}

// Where the A and the B of a pair are drawn.
pub fn pins(a: Form, b: Form) -> (Point, Point) {
  claim never panics
  claim every district: District {
    not covers_label(result.0, district) and not covers_label(result.1, district)
  }

  claim not covers_pin(result.0, result.1)

  // Each stays at its own form's household if it can.
  spec at_a = spot(a.district, a.household)
  spec at_b = spot(b.district, b.household)
  claim if is_clear(at_a, none) { result.0 == at_a }
  claim if is_clear(at_b, result.0) { result.1 == at_b }

  first = pin_for(a, none)
  (first, pin_for(b, first))
}

// The household's own spot if that's clear, and otherwise the nearest clear one in its district.
fn pin_for(form: Form, taken: Point?) -> Point {
  claim never panics
  claim is_clear(result, taken)
  spec household = spot(form.district, form.household)
  claim if is_clear(household, taken) {
    result == household
  } else {
    clear_spots[Int(form.district)].has(result)
  }

  proof has_room(form.district, taken)
  home = spot(form.district, form.household)
  choices = [home] + clear_spots[Int(form.district)]
  prove choices.has(home)
  choices.filter(at => is_clear(at, taken)).min_by(at => at.distance_squared(home))
    else panic("every district has room for two pins")
}

// Each district's spare spots that cover no label, from west to east. The build works them out, so
// a proof knows what they are.
const clear_spots = District.all.map(
  district => spare_spots(district).filter(at => is_clear(at, none)).sorted_by(at => at.x)
)

// Wherever the first pin is, it can't cover the spots at both ends of a district.
proof fn has_room(district: District, taken: Point?) {
  spec spots = clear_spots[Int(district)]
  claim spots.size > 0 by { cases district }
  claim is_clear(spots[0], taken) or is_clear(spots[spots.size - 1], taken) by { cases district }
}

// Rings of points between a district's label and its border, less those that fall in a bay.
fn spare_spots(district: District) -> List<Point> {
  border = outline(district)
  border
    .flat_map(edge => [55, 65, 75, 85].map(percent => middle(district).toward(edge, percent)))
    .filter(at => winds_round(border, at))
}

fn winds_round(border: [Point], at: Point) -> Bool {
  var turns = 0
  for i, from in border {
    to = border[(i + 1) % border.size]
    side = (to.x - from.x) * (at.y - from.y) - (to.y - from.y) * (at.x - from.x)
    if from.y <= at.y < to.y and side > 0 { turns += 1 }
    if to.y <= at.y < from.y and side < 0 { turns -= 1 }
  }

  turns != 0
}

fn is_clear(pin: Point, taken: Point?) -> Bool {
  if taken is some(other) and covers_pin(other, pin) { return false }
  not District.all.any(district => covers_label(pin, district))
}

fn covers_label(pin: Point, district: District) -> Bool {
  claim result or misses(pin, middle(district), label_reach)

  label = middle(district)
  (pin.x - label.x).abs() < label_reach.x + pin_reach
    and (pin.y - label.y).abs() < label_reach.y + pin_reach
}

fn covers_pin(pin: Point, other: Point) -> Bool {
  claim result or misses(pin, other, Point { x: pin_reach, y: pin_reach })

  (pin.x - other.x).abs() < 2 * pin_reach and (pin.y - other.y).abs() < 2 * pin_reach
}

// Whether a pin lies wholly to the left, to the right, above or below a box.
spec fn misses(pin: Point, center: Point, reach: Point) -> Bool {
  pin.x + pin_reach <= center.x - reach.x
    or pin.x - pin_reach >= center.x + reach.x
    or pin.y + pin_reach <= center.y - reach.y
    or pin.y - pin_reach >= center.y + reach.y
}

fn Point.toward(self, other: Point, percent: Int) -> Point {
  require 0 <= percent <= 100

  Point { x: @x + (other.x - @x) * percent / 100, y: @y + (other.y - @y) * percent / 100 }
}

fn Point.distance_squared(self, other: Point) -> Int {
  claim if self == other { result == 0 } else { result > 0 }

  (@x - other.x).pow(2) + (@y - other.y).pow(2)
}

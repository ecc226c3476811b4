// Scatters halves over an area, at all angles and without overlaps.
//
// Dropping them one by one into free space gets stuck on a crowded page. So they're all dropped in
// a heap, and then jostled until each has room.
import random { Rng }
import ./carving { split_reach, stick_half_width, stick_length }

// Every half fits in a box of this size, whatever its carving.
pub const box_length = stick_length
pub const box_width = (stick_half_width + split_reach).round_up(2)

pub const least_gap = 25

pub data Area { width: Int, height: Int }

// Where the middle of a box is, and how far it's turned clockwise.
pub data Placement { x: Int, y: Int, degrees: Int }

// Boxes push each other away until they're this far apart, which spreads them over the area.
const comfortable_gap = 120.0
const jostling_rounds = 600

// How many halves an area can take. If they cover more than two thirds of it, counting the gaps,
// they rarely come apart.
pub fn Area.capacity(self) -> Int {
  @width * @height * 2 / 3 / ((box_length + least_gap) * (box_width + least_gap))
}

pub fn scatter(edit rng: Rng, count: Int, area: Area) -> List<Placement> {
  require 0 <= count <= area.capacity(), min(area.width, area.height) >= 2 * box_length
  claim result.size == count

  loop {
    var boxes = List.filled_by(count, _ => dropped(edit rng, area))
    for round in 0..jostling_rounds { jostle(edit boxes, edit rng, area, round) }
    if all_have_room(boxes) { return boxes.map(box => box.at) }
  }
}

// Tries a move for each box, and keeps it if the box is less crowded there. Early rounds also try
// a fresh place, to get boxes out of knots, and later rounds make finer moves.
fn jostle(edit boxes: [Rectangle], edit rng: Rng, area: Area, round: Int) {
  step = 6 + 60 * (jostling_rounds - round) / jostling_rounds
  for index in 0..boxes.size {
    jumps = round < jostling_rounds / 2 and rng.chance(0.3)
    moved = if jumps { dropped(edit rng, area) } else { boxes[index].nudged(edit rng, step) }
    if moved.is_inside(area)
        and crowding(moved, boxes, index) < crowding(boxes[index], boxes, index) {
      boxes[index] = moved
    }
  }
}

// How hard the other boxes push on one that takes the place of the box at `index`.
fn crowding(box: Rectangle, boxes: [Rectangle], index: Int) -> F64 {
  var total = 0.0
  for at, other in boxes {
    if at != index { total += max(comfortable_gap - gap(box, other), 0.0).powi(4) }
  }

  total
}

fn all_have_room(boxes: [Rectangle]) -> Bool {
  for index, box in boxes {
    if boxes[..index].any(other => gap(box, other) < F64(least_gap)) { return false }
  }

  true
}

// A placed box, with the cosine and sine of its angle.
type Rectangle { at: Placement, cos: F64, sin: F64 }

fn Rectangle.new(at: Placement) -> Rectangle {
  radians = F64(at.degrees).to_radians()
  Rectangle { at, cos: radians.cos(), sin: radians.sin() }
}

// A box at any place and angle inside the area.
fn dropped(edit rng: Rng, area: Area) -> Rectangle {
  loop {
    at = Placement { x: rng.below(area.width), y: rng.below(area.height), degrees: rng.below(360) }
    box = Rectangle(at)
    if box.is_inside(area) { return box }
  }
}

// Moves the box by up to `step` each way, and turns it so that its ends move about as far.
fn Rectangle.nudged(self, edit rng: Rng, step: Int) -> Rectangle {
  turn = step / 6
  Rectangle(Placement {
    x: @at.x + rng.between(-step, step),
    y: @at.y + rng.between(-step, step),
    degrees: (@at.degrees + rng.between(-turn, turn)).floor_mod(360),
  })
}

// How far the box reaches from its middle, in the direction of the unit vector (x, y).
fn Rectangle.reach(self, x: F64, y: F64) -> F64 {
  along = (x * @cos + y * @sin).abs()
  across = (y * @cos - x * @sin).abs()
  (along * F64(box_length) + across * F64(box_width)) / 2.0
}

fn Rectangle.is_inside(self, area: Area) -> Bool {
  @reach(1.0, 0.0) <= F64(min(@at.x, area.width - @at.x))
    and @reach(0.0, 1.0) <= F64(min(@at.y, area.height - @at.y))
}

// The widest clear strip between two boxes that's parallel to a side of one. They're at least that
// far apart, and it's negative if they overlap.
fn gap(a: Rectangle, b: Rectangle) -> F64 {
  var widest = -F64.infinity()
  for (x, y) in [(a.cos, a.sin), (-a.sin, a.cos), (b.cos, b.sin), (-b.sin, b.cos)] {
    apart = (F64(b.at.x - a.at.x) * x + F64(b.at.y - a.at.y) * y).abs()
    widest = max(widest, apart - a.reach(x, y) - b.reach(x, y))
  }

  widest
}

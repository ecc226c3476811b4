// The marks that identify a stick: its notches, and the jagged line that it's split along.
//
// Every length in the program is in tenths of a millimetre on the printed page. A stick lies along
// the x axis, from its square handle at 0 to its point. y runs down from its middle line.
import random { Rng }

pub const stick_length = 760
pub const stick_half_width = 90
pub const handle_length = 105  // The handle has no marks, which leaves room for a letter.
pub const shoulder = 700       // The stick tapers from here to its point.
pub const split_reach = 45     // The furthest that the split strays from the middle line.

// The smallest difference that we count on a reader to see.
pub const visible_limit = 15

pub const notch_count = 4
pub const bend_count = 8

// Marks keep clear of the handle and the taper.
const first_mark = handle_length + 20
const last_mark = shoulder - 15

pub type Along = Int where first_mark <= it <= last_mark
pub type Across = Int where -split_reach <= it <= split_reach

// A cut across the whole stick, so that both halves show it.
pub data Notch { start: Along, end: Along }

// A corner of the split.
pub data Bend { x: Along, y: Across }

pub type Notches = [Notch; notch_count] where are_distinct_cuts(it)
pub type Split = [Bend; bend_count] where is_zigzag(it)

// Forgeries have this type too, so they obey the same rules as real sticks.
pub data Carving { notches: Notches, split: Split }

const widest_notch = 65
const least_wood_between_notches = 25
const least_rise = 20
const least_run = 40

// Each notch can be seen, and none runs into the next.
fn are_distinct_cuts(notches: [Notch; notch_count]) -> Bool {
  for index, notch in notches {
    if not (visible_limit <= notch.end - notch.start <= widest_notch) { return false }
    if index > 0 and notch.start - notches[index - 1].end < least_wood_between_notches {
      return false
    }
  }

  true
}

// Each bend is a clear peak or valley, given that the split starts and ends on the middle line. A
// bend on a slope could be moved without changing the outline much.
fn is_zigzag(bends: [Bend; bend_count]) -> Bool {
  for index, bend in bends {
    before: Int = if index == 0 { 0 } else { bends[index - 1].y }
    after: Int = if index == bend_count - 1 { 0 } else { bends[index + 1].y }
    is_turn = bend.y >= max(before, after) + least_rise or bend.y <= min(before, after) - least_rise
    if not is_turn { return false }
    if index > 0 and bend.x - bends[index - 1].x < least_run { return false }
  }

  true
}

// Every carving that the rules allow is about as likely as any other.
pub fn Carving.random(edit rng: Rng) -> Carving {
  Carving { notches: random_notches(edit rng), split: random_split(edit rng) }
}

fn random_notches(edit rng: Rng) -> Notches {
  var cuts = [Notch { start: first_mark, end: first_mark }; notch_count]
  loop {
    edges = List.filled_by(2 * notch_count, _ => rng.between(first_mark, last_mark)).sorted()
    for index in 0..notch_count {
      cuts[index] = Notch { start: edges[2 * index], end: edges[2 * index + 1] }
    }

    if Notches.of(cuts) is some(notches) { return notches }
  }
}

// The bends are spaced about evenly from the handle to the shoulder.
fn random_split(edit rng: Rng) -> Split {
  var bends = [Bend { x: first_mark, y: 0 }; bend_count]
  loop {
    for index in 0..bend_count {
      bends[index] = Bend {
        x: 155 + 73 * index + rng.between(-18, 18),
        y: rng.between(-split_reach, split_reach),
      }
    }

    if Split.of(bends) is some(split) { return split }
  }
}

// The edge of some notch is at least this far from its place in the other carving.
pub spec fn some_notch_differs(a: Carving, b: Carving, distance: Int) -> Bool {
  any i in 0..notch_count {
    (a.notches[i].start - b.notches[i].start).abs() >= distance
      or (a.notches[i].end - b.notches[i].end).abs() >= distance
  }
}

// The same, for the edge of some notch or for some bend.
pub spec fn some_mark_differs(a: Carving, b: Carving, distance: Int) -> Bool {
  some_notch_differs(a, b, distance)
    or (any i in 0..bend_count {
      (a.split[i].x - b.split[i].x).abs() >= distance
        or (a.split[i].y - b.split[i].y).abs() >= distance
    })
}

// How far apart two carvings are at their worst point, when one is laid over the other.
pub fn mismatch(a: Carving, b: Carving) -> Int {
  claim (result == 0) == (a == b)
  claim some_mark_differs(a, b, result) and not some_mark_differs(a, b, result + 1)

  max(notch_mismatch(a, b), split_mismatch(a, b))
}

// The furthest that the edge of a notch is from the same edge in the other carving.
pub fn notch_mismatch(a: Carving, b: Carving) -> Int {
  claim some_notch_differs(a, b, result) and not some_notch_differs(a, b, result + 1)

  var worst = 0
  for index, notch in a.notches {
    other = b.notches[index]
    worst = max(worst, max((notch.start - other.start).abs(), (notch.end - other.end).abs()))
  }

  worst
}

// The furthest that a bend is from the same bend in the other carving, along or across the stick.
fn split_mismatch(a: Carving, b: Carving) -> Int {
  var worst = 0
  for index, bend in a.split {
    other = b.split[index]
    worst = max(worst, max((bend.x - other.x).abs(), (bend.y - other.y).abs()))
  }

  worst
}

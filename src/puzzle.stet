// The halves that go on a sheet, and which of them belong together.
import random { Rng }
import ./carving {
  Carving, mismatch, notch_mismatch, some_mark_differs, some_notch_differs, visible_limit,
}
import ./forgery { Forgery, Kind, Level, Mistake, is_only_difference }

// No more than this fits on a page at full size, when every stick has a forgery.
pub const most_pairs = 6

pub type PairCount = Int where 1 <= it <= most_pairs
pub type ForgeryCount = Int where 0 <= it <= most_pairs

// The notches of different sticks are further apart than any forgery is from its real half.
const least_between_sticks = 50

claim every level: Level { level.largest_mistake < least_between_sticks }

pub type Side = upper | lower

// A forgery has a mistake, and the number of the stick that it copies.
pub data Half { stick: Int, side: Side, carving: Carving, mistake: Mistake? = none }

// Partners are an upper and a lower half in which no notch or bend differs at all.
pub spec fn are_partners(a: Half, b: Half) -> Bool {
  a.side != b.side and not some_mark_differs(a.carving, b.carving, 1)
}

// Whether two halves are partners, going only by what a solver can see.
pub fn fits(a: Half, b: Half) -> Bool {
  claim result == are_partners(a, b)

  a.side != b.side and a.carving == b.carving
}

// The positions of two halves, in the order of their letters.
pub data Pair { earlier: Int, later: Int }

pub spec fn Pair.is_true(self, halves: [Half]) -> Bool {
  0 <= @earlier < @later < halves.size
    and halves[@earlier].mistake is none
    and halves[@later].mistake is none
    and are_partners(halves[@earlier], halves[@later])
}

pub spec fn is_copy_of(fake: Half, mistake: Mistake, real: Half) -> Bool {
  real.mistake is none
    and real.stick == fake.stick
    and real.side == fake.side
    and is_only_difference(mistake, real.carving, fake.carving)
    and mismatch(real.carving, fake.carving) == mistake.shift.abs()
}

// Every true half has exactly one partner, and a forgery has none.
spec fn has_right_partners(halves: [Half]) -> Bool {
  every half in halves {
    halves.count(other => fits(half, other)) == if half.mistake is none { 1 } else { 0 }
  }
}

// Nobody is asked to tell two halves apart by less than the visible limit.
spec fn has_visible_differences(halves: [Half]) -> Bool {
  every a in halves {
    every b in halves {
      a.carving == b.carving or mismatch(a.carving, b.carving) >= visible_limit
    }
  }
}

// A forgery copies a true half on the sheet, with one mistake of the level's size.
spec fn has_close_forgeries(halves: [Half], level: Level) -> Bool {
  every fake in halves {
    if fake.mistake is some(mistake) {
      level.smallest_mistake <= mistake.shift.abs() <= level.largest_mistake
        and any real in halves { is_copy_of(fake, mistake, real) }
    }
  }
}

// A stick has one true carving, and at most one forgery. That's all that a row of the key can show.
spec fn has_simple_sticks(halves: [Half]) -> Bool {
  every i in 0..halves.size {
    every j in 0..halves.size {
      if halves[i].stick == halves[j].stick and i != j {
        if halves[i].mistake is none and halves[j].mistake is none {
          fits(halves[i], halves[j])
        } else {
          halves[i].mistake is none or halves[j].mistake is none
        }
      }
    }
  }
}

// The halves are in the order of their letters.
pub type Puzzle { pub readonly level: Level, pub readonly halves: List<Half> }
  claim has_right_partners(@halves)
  claim has_visible_differences(@halves)
  claim has_close_forgeries(@halves, @level)
  claim has_simple_sticks(@halves)

  // Halves of different sticks never have the same notches, or nearly the same.
  claim every a in @halves {
    every b in @halves { a.stick == b.stick or are_unlike(a.carving, b.carving) }
  }

// The spec's rules as a solver meets them. They name none of the code's functions or limits, so a
// slip in one of those can't change the rule along with the code.
pub proof fn is_fair(made: Puzzle, a: Half, b: Half) {
  require made.halves.has(a), made.halves.has(b)

  claim made.halves.count(other => are_partners(a, other)) == if a.mistake is none { 1 } else { 0 }
  claim if are_partners(a, b) {
    a.mistake is none and b.mistake is none and a.stick == b.stick
  }

  claim a.carving == b.carving or some_mark_differs(a.carving, b.carving, 15)
  claim a.stick == b.stick or some_notch_differs(a.carving, b.carving, 50)
}

// Each forgery is as close to a true half as README.md says for its level.
pub proof fn is_as_close_as_promised(made: Puzzle, fake: Half) {
  require made.halves.has(fake), fake.mistake is not none

  claim any real in made.halves {
    real.mistake is none and real.side == fake.side and match made.level {
      :easy => differ_by(real, fake, 32, 40)
      :medium => differ_by(real, fake, 23, 29)
      :hard => differ_by(real, fake, 15, 20)
    }
  }
}

spec fn differ_by(a: Half, b: Half, least: Int, most: Int) -> Bool {
  some_mark_differs(a.carving, b.carving, least)
    and not some_mark_differs(a.carving, b.carving, most + 1)
}

fn are_unlike(a: Carving, b: Carving) -> Bool { notch_mismatch(a, b) >= least_between_sticks }

pub spec fn true_count(halves: [Half]) -> Int { halves.count(half => half.mistake is none) }
pub spec fn forged_count(halves: [Half]) -> Int { halves.count(half => half.mistake is not none) }

pub fn Puzzle.random(
  edit rng: Rng,
  level: Level,
  pairs: PairCount,
  forgeries: ForgeryCount,
) -> Puzzle {
  require forgeries <= pairs
  claim result.level == level
  claim true_count(result.halves) == 2 * pairs and forged_count(result.halves) == forgeries
  claim result.halves.size == 2 * pairs + forgeries
  claim every half in result.halves { 0 <= half.stick < pairs }
  claim every half in result.halves { half.mistake is none or half.stick < forgeries }

  // The kinds take turns, so that a sheet has a mix of them.
  var kinds: List<Kind> = copy Kind.all
  rng.shuffle(edit kinds)

  var puzzle = Puzzle { level, halves: [] }
  for stick in 0..pairs {
    invariant forged_count(puzzle.halves) == min(stick, forgeries)

    puzzle.add_stick(
      edit rng,
      stick,
      if stick < forgeries { kinds[stick % kinds.size] } else { none },
    )
  }

  rng.shuffle(edit puzzle.halves)
  puzzle
}

// The position of the partner of the half at `index`. A forgery has none.
pub fn Puzzle.partner_of(self, index: Int) -> Int? {
  half = @halves[index]
  @halves.find_where(other => fits(half, other))
}

// The position of a stick's forgery, if it has one.
pub fn Puzzle.forgery_of(self, stick: Int) -> Int? {
  @halves.find_where(half => half.stick == stick and half.mistake is not none)
}

// The halves of the last stick that has no forgery. It goes by the sticks' numbers, which a solver
// can't see, so the pair's letters say nothing about the other halves.
pub fn Puzzle.unforged_pair(self) -> Pair {
  claim result.is_true(@halves) and @forgery_of(@halves[result.earlier].stick) is none

  unforged = @halves.map(half => half.stick).filter(stick => @forgery_of(stick) is none)
  last = unforged.max() else panic("some stick has no forgery")
  earlier = @halves.find_where(half => half.stick == last) else panic("the stick is on the sheet")
  later = @partner_of(earlier) else panic("a true half has a partner")
  Pair { earlier, later }
}

// Carves sticks until one is unlike all of the others, and adds its halves.
fn Puzzle.add_stick(edit self, edit rng: Rng, stick: Int, forged: Kind?) {
  proved require stick >= 0 and every half in @halves { 0 <= half.stick < stick }
  claim every half in @halves { 0 <= half.stick <= stick }
  claim @level == old @level
  claim true_count(@halves) == true_count(old @halves) + 2
  claim forged_count(@halves) == forged_count(old @halves) + Int(forged is not none)

  loop {
    added = random_halves(edit rng, @level, stick, forged)
    if added.all(new => @halves.all(other => are_unlike(other.carving, new.carving))) {
      proof unlike_sticks_dont_interfere(@halves, added)
      @halves += added
      return
    }
  }
}

// The two halves of a new stick, and a forgery of one of them if a kind is given.
fn random_halves(edit rng: Rng, level: Level, stick: Int, forged: Kind?) -> List<Half> {
  claim has_right_partners(result) and has_visible_differences(result)
  claim has_close_forgeries(result, level) and has_simple_sticks(result)
  claim every half in result { half.stick == stick }
  claim true_count(result) == 2 and forged_count(result) == Int(forged is not none)

  kind = forged else return true_halves(stick, Carving.random(edit rng))
  made = Forgery.random(edit rng, level, kind)
  side: Side = if rng.chance(0.5) { :upper } else { :lower }
  true_halves(stick, made.real) + [Half { stick, side, carving: made.fake, mistake: made.mistake }]
}

fn true_halves(stick: Int, marks: Carving) -> List<Half> {
  [Half { stick, side: :upper, carving: marks }, Half { stick, side: :lower, carving: marks }]
}

// Adding a stick whose notches are unlike all the others gives no half a new partner or a near
// twin.
proof fn unlike_sticks_dont_interfere(first: [Half], second: [Half]) {
  require has_right_partners(first), has_right_partners(second)
  require has_visible_differences(first), has_visible_differences(second)
  require every a in first {
    every b in second { are_unlike(a.carving, b.carving) }
  }

  claim every a in first {
    every b in second { are_unlike(b.carving, a.carving) }
  }

  claim has_right_partners(first + second)
  claim has_visible_differences(first + second)

  prove every a in first {
    every b in second {
      a.carving != b.carving
        and are_unlike(b.carving, a.carving)
        and mismatch(a.carving, b.carving) >= visible_limit
        and mismatch(b.carving, a.carving) >= visible_limit
    }
  }
}

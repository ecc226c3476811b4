// A forgery is a copy of a carving with one mistake. The level sets how large that mistake is.
import random { Rng }
import ./carving {
  Across, Along, Bend, Carving, Notch, Notches, Split, bend_count, mismatch, notch_count,
  some_mark_differs,
}

pub table Level | smallest_mistake: Int | largest_mistake: Int {
  easy          | 32                    | 40
  medium        | 23                    | 29
  hard          | 15                    | 20
}

// No level goes below the visible limit, and a harder level's forgeries are all closer.
claim every level: Level { level.smallest_mistake >= carving.visible_limit }
claim Level.hard.largest_mistake < Level.medium.smallest_mistake
claim Level.medium.largest_mistake < Level.easy.smallest_mistake

pub type NotchIndex = Int where 0 <= it < notch_count
pub type BendIndex = Int where 0 <= it < bend_count
pub type Shift = Int where -100 <= it <= 100

// What the forger got wrong. A resized notch keeps its start, and a bend moves across the stick.
pub type Slip = moved_notch(NotchIndex) | resized_notch(NotchIndex) | moved_bend(BendIndex)

pub data Mistake { slip: Slip, shift: Shift }

// The kinds of Slip, so that a sheet can ask for a mix of them.
pub type Kind = moved_notch | resized_notch | moved_bend

pub data Forgery { real: Carving, fake: Carving, mistake: Mistake }

// The two carvings differ where the mistake says, by as much as it says, and nowhere else.
pub spec fn is_only_difference(mistake: Mistake, real: Carving, fake: Carving) -> Bool {
  (every i in 0..notch_count {
    fake.notches[i].start - real.notches[i].start
      == (if mistake.slip is :moved_notch(at) and at == i { mistake.shift } else { 0 })
  })
    and (every i in 0..notch_count {
      fake.notches[i].end - real.notches[i].end
        == (if mistake.slip is :moved_notch(at) | :resized_notch(at) and at == i {
          mistake.shift
        } else {
          0
        })
    })
    and (every i in 0..bend_count {
      fake.split[i].x == real.split[i].x
        and fake.split[i].y - real.split[i].y
          == (if mistake.slip is :moved_bend(at) and at == i { mistake.shift } else { 0 })
    })
}

// Returns none if the copy would break the rules for a carving.
pub fn miscopy(real: Carving, mistake: Mistake) -> Carving? {
  claim if result is some(fake) { is_only_difference(mistake, real, fake) }
  claim if result is some(fake) { mismatch(real, fake) == mistake.shift.abs() }

  var notches: [Notch; notch_count] = real.notches, bends: [Bend; bend_count] = real.split
  match mistake.slip {
    :moved_notch(index) => {
      notches[index].start = try Along.of(notches[index].start + mistake.shift)
      notches[index].end = try Along.of(notches[index].end + mistake.shift)
    }
    :resized_notch(index) => notches[index].end = try Along.of(notches[index].end + mistake.shift)
    :moved_bend(index) => bends[index].y = try Across.of(bends[index].y + mistake.shift)
  }

  Carving { notches: try Notches.of(notches), split: try Split.of(bends) }
}

// Makes a new carving and a forgery of it. If the mistake doesn't suit the carving, both are drawn
// again. That makes each as likely to be the real one, so a notch that's unusually wide or a bend
// that's unusually tall says nothing about which is forged.
pub fn Forgery.random(edit rng: Rng, level: Level, kind: Kind) -> Forgery {
  claim is_only_difference(result.mistake, result.real, result.fake)
  claim mismatch(result.real, result.fake) == result.mistake.shift.abs()
  claim level.smallest_mistake <= result.mistake.shift.abs() <= level.largest_mistake

  loop {
    real = Carving.random(edit rng)
    mistake = random_mistake(edit rng, level, kind)
    if miscopy(real, mistake) is some(fake) { return Forgery { real, fake, mistake } }
  }
}

fn random_mistake(edit rng: Rng, level: Level, kind: Kind) -> Mistake {
  slip: Slip = match kind {
    :moved_notch => :moved_notch(rng.below(notch_count))
    :resized_notch => :resized_notch(rng.below(notch_count))
    :moved_bend => :moved_bend(rng.below(bend_count))
  }

  size = rng.between(level.smallest_mistake, level.largest_mistake)
  Mistake { slip, shift: if rng.chance(0.5) { size } else { -size } }
}

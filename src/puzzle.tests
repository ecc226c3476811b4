import ./sample_carving { plain_carving }

test "only opposite halves of one carving fit" {
  [upper, lower] = true_halves(0, plain_carving()) else panic("a stick has two halves")
  bent = forgery.miscopy(plain_carving(), Mistake { slip: :moved_bend(0), shift: 15 })
    else panic("the bend has room to move")
  expect fits(upper, lower) and fits(lower, upper)
  expect not fits(upper, upper) and not fits(upper, Half { ..lower, carving: bent })
}

test "a puzzle of any size can be made" (seed: u32, level: Level, a: PairCount, b: ForgeryCount) {
  var rng = random.new(seed)
  expect Puzzle.random(edit rng, level, max(a, b), b).halves.size == 2 * max(a, b) + b
}

test "three forgeries are one of each kind" (seed: u32) {
  var rng = random.new(seed)
  slips = Puzzle.random(edit rng, :hard, 3, 3).halves.filter_map(half => half.mistake?.slip)
  expect slips.any(slip => slip is :moved_notch(_))
  expect slips.any(slip => slip is :resized_notch(_))
  expect slips.any(slip => slip is :moved_bend(_))
}

// Any other stick would change the example on sheets that are already printed.
test "the unforged pair is that of the last stick to be carved" {
  pairs = each(1..=6)
  var rng = random.new(each(1..=3))
  dealt = Puzzle.random(edit rng, :easy, pairs, each(0..pairs))
  expect dealt.halves[dealt.unforged_pair().earlier].stick == pairs - 1
}

test "a forgery may have any letter, and be on either side" {
  var rng = random.new(1), seen = Set<(Int, Side)>()
  for _ in 0..100 {
    for index, half in Puzzle.random(edit rng, :medium, 2, 1).halves {
      if half.mistake is not none { seen.add((index, half.side)) }
    }
  }

  expect seen.size == 5 * 2
}

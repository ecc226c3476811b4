import random
import ./sample_carving { plain_carving }

test "a mistake is described with its size and direction" {
  expect describe(Mistake { slip: :moved_notch(0), shift: 15 })
    == "Notch 1 is 1.5 mm too far right."
  expect describe(Mistake { slip: :moved_notch(3), shift: -40 })
    == "Notch 4 is 4.0 mm too far left."
  expect describe(Mistake { slip: :resized_notch(1), shift: 23 }) == "Notch 2 is 2.3 mm too wide."
  expect describe(Mistake { slip: :resized_notch(1), shift: -23 })
    == "Notch 2 is 2.3 mm too narrow."
  expect describe(Mistake { slip: :moved_bend(7), shift: 20 }) == "The bend is 2.0 mm too low."
  expect describe(Mistake { slip: :moved_bend(0), shift: -20 }) == "The bend is 2.0 mm too high."
}

fn dashes_for(slip: Slip) -> Text { wood.points_text(real_shape(slip, :upper, plain_carving())) }

test "the dashes follow the real notch or bend" {
  expect dashes_for(:moved_notch(1)) == "300,0 300,-90 325,-70 350,-90 350,0"
  expect dashes_for(:moved_bend(0)) == "105,0 150,20 220,-20"
  expect dashes_for(:moved_bend(7)) == "570,20 640,-20 760,0"
}

test "every half is in exactly one row" (seed: u32, forgeries: puzzle.ForgeryCount) {
  var rng = random.new(seed)
  dealt = Puzzle.random(edit rng, :hard, 6, forgeries)
  var listed = List<Int>()
  for row in rows_of(dealt) {
    listed += [row.upper, row.lower]
    if row.fake is some(fake) { listed.push(fake) }
  }

  expect listed.sorted() == List.filled_by(dealt.halves.size, index => index)
}

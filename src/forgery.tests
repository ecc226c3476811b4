import ./sample_carving { plain_carving }

fn copy_with(slip: Slip, shift: Shift) -> Carving? {
  miscopy(plain_carving(), Mistake { slip, shift })
}

test "each kind of mistake alters its own mark" {
  expect copy_with(:moved_notch(1), -20)?.notches[1] == Notch { start: 280, end: 330 }
  expect copy_with(:resized_notch(1), -20)?.notches[1] == Notch { start: 300, end: 330 }
  expect copy_with(:moved_bend(3), -20)?.split[3] == Bend { x: 360, y: -40 }
}

test "a mistake can't make a carving that no real stick could have" {
  expect copy_with(:moved_notch(0), -30) is none    // It would be on the handle.
  expect copy_with(:moved_notch(1), 30) is none     // It would crowd the next notch.
  expect copy_with(:resized_notch(2), -15) is none  // It would be too thin to see.
  expect copy_with(:moved_bend(2), 30) is none      // It would be too near the edge.
  expect copy_with(:moved_bend(2), -30) is none     // It would be nearly flat.
}

test "every level can make every kind of mistake" (seed: u32, level: Level, kind: Kind) {
  var rng = random.new(seed)
  made: Kind = match Forgery.random(edit rng, level, kind).mistake.slip {
    :moved_notch(_) => :moved_notch
    :resized_notch(_) => :resized_notch
    :moved_bend(_) => :moved_bend
  }

  expect made == kind
}

// How far a carving's marks stand out: its notches' widths and its bends' heights.
fn boldness(marks: Carving) -> Int {
  marks.notches.sum(notch => notch.end - notch.start) + marks.split.sum(bend => bend.y.abs())
}

test "guessing that the bolder of two twins is forged is no better than chance" {
  kind = each(Kind.resized_notch, Kind.moved_bend)
  var rng = random.new(1), bolder = 0
  for _ in 0..400 {
    made = Forgery.random(edit rng, :easy, kind)
    if boldness(made.fake) > boldness(made.real) { bolder += 1 }
  }

  expect 165 <= bolder <= 235
}

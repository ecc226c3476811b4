import ./sample_carving { plain_carving }

fn allows_second_notch(start: Along, end: Along) -> Bool {
  var notches: [Notch; notch_count] = plain_carving().notches
  notches[1] = Notch { start, end }
  Notches.of(notches) is not none
}

fn allows_bend(index: Int, x: Along, y: Across) -> Bool {
  var bends: [Bend; bend_count] = plain_carving().split
  bends[index] = Bend { x, y }
  Split.of(bends) is not none
}

test "a notch is from 1.5 to 6.5 mm wide" {
  expect allows_second_notch(300, 315) and allows_second_notch(300, 365)
  expect not allows_second_notch(300, 314) and not allows_second_notch(300, 366)
  expect not allows_second_notch(350, 300)
}

test "notches have 2.5 mm of wood between them" {
  expect allows_second_notch(205, 240) and allows_second_notch(340, 375)
  expect not allows_second_notch(204, 240) and not allows_second_notch(340, 376)
}

test "a bend stands out from both of its neighbours" {
  expect allows_bend(2, 290, 0) and not allows_bend(2, 290, -1)
  expect allows_bend(2, 260, 20) and not allows_bend(2, 259, 20)
  expect not allows_bend(0, 150, 19) and not allows_bend(7, 640, -19)
}

test "the mismatch is the largest difference in any notch or bend" {
  plain = plain_carving()
  var notches: [Notch; notch_count] = plain.notches, bends: [Bend; bend_count] = plain.split
  notches[0].start = 145
  notches[3].end = 622
  bends[7].y = -45
  expect mismatch(plain, plain) == 0
  expect mismatch(plain, Carving { ..plain, notches }) == 18
  expect mismatch(plain, Carving { notches, split: bends }) == 25
  expect notch_mismatch(plain, Carving { notches, split: bends }) == 18
}

test "random carvings differ" (seed: u32) {
  var rng = random.new(seed)
  expect Carving.random(edit rng) != Carving.random(edit rng)
}

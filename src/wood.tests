import ./sample_carving { plain_carving }

fn twice_area(points: [Point]) -> Int {
  var total = 0
  for index, point in points {
    next = points[(index + 1) % points.size]
    total += point.x * next.y - next.x * point.y
  }

  total.abs()
}

test "an outline follows the split and then the notches" {
  expect points_text(outline(:lower, plain_carving()))
    == "0,0 105,0 150,20 220,-20 290,20 360,-20 430,20 500,-20 570,20 640,-20 760,0 760,20 700,90 "
      + "640,90 620,70 600,90 420,90 410,70 400,90 350,90 325,70 300,90 180,90 165,70 150,90 "
      + "12,90 0,78"
}

test "two halves make up the whole stick, however it's split" (seed: u32) {
  var rng = random.new(seed)
  marks = Carving.random(edit rng)
  cut_away = marks.notches.sum(notch => (notch.end - notch.start) * notch_depth)
  whole = 760 * 180 - 60 * 70 - 12 * 12 - cut_away
  expect twice_area(outline(:upper, marks)) + twice_area(outline(:lower, marks)) == 2 * whole
}

test "the grain runs the stick's whole length, and covers its width" (seed: u32) {
  var rng = random.new(seed)
  lines = Grain.random(edit rng).lines
  expect lines.all(line => line.points[0].x == 0 and line.points.last()?.x == stick_length)
  for top in -90..90 by 45 {
    expect lines.any(line => top <= line.points[0].y <= top + 45)
  }
}

test "a half is clipped to its own outline" {
  var rng = random.new(1)
  drawing = draw_half(7, :upper, plain_carving(), Grain.random(edit rng)).xml()
  expect drawing.contains(`<clipPath id="half7">`) and drawing.contains(`clip-path="url(#half7)"`)
}

type Count = Int where 1 <= it <= 18

const page = Area { width: 1900, height: 1900 }

fn box_at(x: Int, y: Int, degrees: Int) -> Rectangle { Rectangle(Placement { x, y, degrees }) }

test "the gap between boxes side by side, end to end, in a T and crossed" {
  origin = box_at(0, 0, 0)
  expect gap(origin, box_at(100, 166, 0)) == 30.0
  expect gap(origin, box_at(-800, 20, 0)) == 40.0
  expect gap(origin, box_at(0, 498, 90)).round() == 50.0
  expect gap(origin, box_at(200, 100, 60)) < 0.0
}

test "a box is inside only if all of its corners are" {
  expect box_at(380, 68, 0).is_inside(page) and box_at(1520, 1832, 0).is_inside(page)
  expect not box_at(379, 68, 0).is_inside(page) and not box_at(1520, 1833, 0).is_inside(page)
  expect not box_at(380, 68, 1).is_inside(page)
}

fn expect_room(count: Int, area: Area, seed: Int) {
  var rng = random.new(seed)
  boxes = scatter(edit rng, count, area).map(at => Rectangle(at))
  expect boxes.size == count
  for index, box in boxes {
    expect box.is_inside(area)
    expect boxes[..index].all(other => gap(box, other) >= 25.0)
  }
}

test "scattered boxes keep clear of each other and the edges" (seed: u32, count: Count) {
  expect_room(count, page, seed)
}

test "an area can be filled to its capacity" { expect_room(page.capacity(), page, 1) }

test "a crowded page still has halves that point every way" {
  var rng = random.new(each(1..=5))
  directions = scatter(edit rng, 18, page).map(at => (at.degrees + 22) % 360 / 45)
  expect Set.of(directions).size >= 5
}

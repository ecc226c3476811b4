// Checks that everything on both pages is on the paper, and that nothing runs into anything else.
import ./page
import ./printer { Printout, Shape, Spot, rounded }
import ./reader { Piece, bounds, clearance, groups, pieces_in }
import ./sample_pages { ExampleRequest, Request, print_key, print_worksheet }

// All but the paper's white background and the halves: writing, lines, boxes and the key's marks.
fn lettering(printout: Printout, pieces: [Piece]) -> List<Shape> {
  printout.shapes[1..].filter(shape => not pieces.any(piece => piece.shapes.has(shape)))
}

// Where a shape can leave ink.
fn extent(shape: Shape) -> List<Spot> {
  if shape.clip.is_empty() { shape.points } else { shape.clip }
}

fn expect_within_margins(printout: Printout) {
  expect printout.style_sheet.starts_with("@page") and printout.style_sheet.count("\{") == 1
  expect printout.shapes[0].paint.fill == "#fff"
  ink = bounds(printout.shapes[1..].flat_map(shape => extent(shape)))
  expect rounded(min(ink.left, printout.width - ink.right)) >= 100.0
  expect rounded(min(ink.top, printout.height - ink.bottom)) >= 100.0
}

fn expect_legible(shapes: [Shape]) {
  for index, text in shapes {
    if text.tag != "text" { continue }
    expect text.points[3].y - text.points[0].y >= 28.0
    for at, other in shapes {
      if at != index { expect clearance(text.points, other.points) > 0.0 }
    }
  }
}

fn expect_tidy_worksheet(printout: Printout) {
  expect_within_margins(printout)
  pieces = pieces_in(printout.shapes)
  others = lettering(printout, pieces)
  expect_legible(others)
  for piece in pieces {
    for shape in others { expect clearance(piece.on_page, shape.points) >= 25.0 }
  }

  boxes = others.filter(shape => shape.class == "answer")
  expect boxes.size == pieces.size
  for index, box in boxes {
    for other in boxes[..index] { expect clearance(box.points, other.points) > 0.0 }
  }
}

fn expect_tidy_key(printout: Printout) {
  expect_within_margins(printout)
  pieces = pieces_in(printout.shapes)
  others = lettering(printout, pieces)
  expect_legible(others)

  // Only a forgery's ring and dashes lie over a half.
  for shape in others {
    if shape.tag is "circle" | "polyline" and reader.group_of(shape, "forgery") is not none {
      expect shape.paint.fill == "none"
    } else {
      for piece in pieces { expect clearance(piece.on_page, shape.points) >= 25.0 }
    }
  }

  // Each row is below the one before, and its forgery is to the right of its pair.
  var bottom = 0.0
  for row in groups(printout.shapes, "row") {
    band = bounds(row.flat_map(shape => extent(shape)))
    expect band.top > bottom
    bottom = band.bottom
    if pieces_in(row) is [pair, _, partner, _] {
      expect bounds(pair.on_page).right + 25.0 <= bounds(partner.on_page).left
    }
  }

  footer = others.first_where(shape => shape.words.starts_with("Seed ")) else panic("no footer")
  expect bounds(footer.points).top > bottom
}

test "both pages fit inside margins of 10 mm, and nothing overlaps" (request: Request) {
  made = request.sheet()
  expect_tidy_worksheet(print_worksheet(made, request.paper))
  expect_tidy_key(print_key(made, request.paper))
}

test "the fullest sheet and its key fit either paper" {
  request = Request { seed: 1, level: :easy, pairs: 6, forgeries: 6, paper: each(:a4, :letter) }
  made = request.sheet()
  expect_tidy_worksheet(print_worksheet(made, request.paper))
  expect_tidy_key(print_key(made, request.paper))
}

// The words and corners of every shape, measured from the title.
fn content(printout: Printout) -> List<(Text, List<Spot>)> {
  title = printout.shapes[1].points
  printout.shapes[1..].map(shape => (shape.words, reader.laid_straight(shape.points, title)))
}

test "the paper changes only the margins" {
  made = Request { seed: 1, level: :hard, pairs: 3, forgeries: 3, paper: :a4 }.sheet()
  expect content(print_worksheet(made, :a4)) == content(print_worksheet(made, :letter))
  expect content(print_key(made, :a4)) == content(print_key(made, :letter))
}

type SheetNumber = Int where 1 <= it <= 99

// A pack's page has every shape of the single sheet's, in the same place and ink. This returns the
// shapes that it has besides, which follow the paper and the title.
fn additions(numbered: Printout, alone: Printout) -> List<Shape> {
  expect Printout { ..numbered, shapes: [] } == Printout { ..alone, shapes: [] }
  end = 2 + numbered.shapes.size - alone.shapes.size
  expect ungrouped(numbered.shapes[..2] + numbered.shapes[end..]) == ungrouped(alone.shapes)
  copy numbered.shapes[2..end]
}

// A group's number counts the elements before it, so an addition changes it.
fn ungrouped(shapes: [Shape]) -> List<Shape> { shapes.map(shape => Shape { ..shape, groups: [] }) }

fn expect_number_at_top_right(label: Shape, number: Int, printout: Printout) {
  expect label.words == "Sheet {number}" and label.paint.fill == "#2b1d0e" and label.opacity == 1.0
  (box, title) = (bounds(label.points), bounds(printout.shapes[1].points))
  expect box.bottom - box.top >= 50.0 and box.bottom <= title.bottom
  expect box.right == title.left + 1900.0
}

// The line has 1 cm of clear paper above it, inside the margins, and its label just before it.
fn expect_room_for_name(label: Shape, line: Shape, printout: Printout) {
  (words, rule) = (bounds(label.points), bounds(line.points))
  expect label.words == "Name" and 0.0 < rule.left - words.right <= 20.0
  expect words.top < rule.top < words.bottom
  expect line.paint.stroke == "#6b5b47" and line.paint.stroke_width >= 2.0
  expect rule.top == rule.bottom and rule.right - rule.left >= 500.0 and rule.top >= 200.0

  room = line.points + line.points.reversed().map(p => Spot { ..p, y: p.y - 100.0 })
  for shape in printout.shapes[1..] { expect shape == line or clearance(room, extent(shape)) > 0.0 }
}

fn expect_tidy_pack_pages(request: Request, number: Int) {
  made = request.sheet()
  sheet = print_worksheet(made, request.paper, number)
  [label, line, sheet_number] = additions(sheet, print_worksheet(made, request.paper))
    else panic("a worksheet gains a name line with its label, and a number")
  expect_number_at_top_right(sheet_number, number, sheet)
  expect_room_for_name(label, line, sheet)
  expect_tidy_worksheet(sheet)

  its_key = print_key(made, request.paper, number)
  [key_number] =
    additions(its_key, print_key(made, request.paper)) else panic("a key gains only a number")
  expect_number_at_top_right(key_number, number, its_key)
  expect_tidy_key(its_key)
}

test "a pack's pages gain a number and a name line, and nothing moves or overlaps" (
  request: Request,
  number: SheetNumber,
) {
  expect_tidy_pack_pages(request, number)
}

test "the fullest sheet has room for the widest number and a name, on either paper" {
  request = Request { seed: 1, level: :easy, pairs: 6, forgeries: 6, paper: each(:a4, :letter) }
  expect_tidy_pack_pages(request, 99)
}

// The filled letters are inside their boxes. Nothing else may overlap, as on any other sheet.
fn expect_tidy_example(request: ExampleRequest, number: Int?) {
  made = request.sheet(has_example: true)
  sheet = print_worksheet(made, request.paper, number)
  [[first], [second], ..] = reader.written_in_boxes(sheet.shapes) else panic("no example")
  expect_tidy_worksheet(Printout {
    ..sheet,
    shapes: sheet.shapes.filter(shape => shape != first and shape != second),
  })

  expect_tidy_key(print_key(made, request.paper, number))

  // The caption is nearer to the filled boxes than to any of the forgeries'.
  caption = sheet.shapes.first_where(shape => shape.words == "One pair is done for you.")
    else panic("no caption")
  gaps = sheet.shapes
    .filter(shape => shape.class == "answer")
    .map(box => clearance(caption.points, box.points))
  expect gaps[0] <= 20.0 and gaps[2 * request.pairs..].all(gap => gap > 2.0 * gaps[0])
}

test "pages with an example fit, alone or in a pack" (
  request: ExampleRequest,
  number: SheetNumber?,
) {
  expect_tidy_example(request, number)
}

test "the fullest sheet has room for an example and the longest footer, on either paper" {
  paper = each(page.Paper.all)
  expect_tidy_example(
    Request { seed: 4294967295, level: :medium, pairs: 6, forgeries: 5, paper },
    99,
  )
}

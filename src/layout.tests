// Checks that everything on both pages is on the paper, and that nothing runs into anything else.
import ./printed { Request, print_key, print_worksheet }
import ./printer { Printout, Shape, Spot, rounded }
import ./reader { Piece, bounds, clearance, groups, pieces_in }

// All but the paper's white background and the halves: writing, lines, boxes and the key's marks.
fn lettering(printout: Printout, pieces: [Piece]) -> List<Shape> {
  printout.shapes[1..].filter(shape => not pieces.any(piece => piece.shapes.has(shape)))
}

// Where a shape can leave ink.
fn extent(shape: Shape) -> List<Spot> {
  if shape.clip.is_empty() { shape.points } else { shape.clip }
}

fn expect_within_margins(printout: Printout) {
  expect printout.style_sheet.starts_with("@page") and printout.style_sheet.count("\{") == 1
  expect printout.shapes[0].paint.fill == "#fff"
  ink = bounds(printout.shapes[1..].flat_map(shape => extent(shape)))
  expect rounded(min(ink.left, printout.width - ink.right)) >= 100.0
  expect rounded(min(ink.top, printout.height - ink.bottom)) >= 100.0
}

fn expect_legible(shapes: [Shape]) {
  for index, text in shapes {
    if text.tag != "text" { continue }
    expect text.points[3].y - text.points[0].y >= 28.0
    for at, other in shapes {
      if at != index { expect clearance(text.points, other.points) > 0.0 }
    }
  }
}

fn expect_tidy_worksheet(printout: Printout) {
  expect_within_margins(printout)
  pieces = pieces_in(printout.shapes)
  others = lettering(printout, pieces)
  expect_legible(others)
  for piece in pieces {
    for shape in others { expect clearance(piece.on_page, shape.points) >= 25.0 }
  }

  boxes = others.filter(shape => shape.class == "answer")
  expect boxes.size == pieces.size
  for index, box in boxes {
    for other in boxes[..index] { expect clearance(box.points, other.points) > 0.0 }
  }
}

fn expect_tidy_key(printout: Printout) {
  expect_within_margins(printout)
  pieces = pieces_in(printout.shapes)
  others = lettering(printout, pieces)
  expect_legible(others)

  // Only a forgery's ring and dashes lie over a half.
  for shape in others {
    if shape.tag is "circle" | "polyline" and reader.group_of(shape, "forgery") is not none {
      expect shape.paint.fill == "none"
    } else {
      for piece in pieces { expect clearance(piece.on_page, shape.points) >= 25.0 }
    }
  }

  // Each row is below the one before, and its forgery is to the right of its pair.
  var bottom = 0.0
  for row in groups(printout.shapes, "row") {
    band = bounds(row.flat_map(shape => extent(shape)))
    expect band.top > bottom
    bottom = band.bottom
    if pieces_in(row) is [pair, _, partner, _] {
      expect bounds(pair.on_page).right + 25.0 <= bounds(partner.on_page).left
    }
  }

  footer = others.first_where(shape => shape.words.starts_with("Seed ")) else panic("no footer")
  expect bounds(footer.points).top > bottom
}

test "both pages fit inside margins of 10 mm, and nothing overlaps" (request: Request) {
  made = request.sheet()
  expect_tidy_worksheet(print_worksheet(made, request.paper))
  expect_tidy_key(print_key(made, request.paper))
}

test "the fullest sheet and its key fit either paper" {
  request = Request { seed: 1, level: :easy, pairs: 6, forgeries: 6, paper: each(:a4, :letter) }
  made = request.sheet()
  expect_tidy_worksheet(print_worksheet(made, request.paper))
  expect_tidy_key(print_key(made, request.paper))
}

// The words and corners of every shape, measured from the title.
fn content(printout: Printout) -> List<(Text, List<Spot>)> {
  title = printout.shapes[1].points
  printout.shapes[1..].map(shape => (shape.words, reader.laid_straight(shape.points, title)))
}

test "the paper changes only the margins" {
  made = Request { seed: 1, level: :hard, pairs: 3, forgeries: 3, paper: :a4 }.sheet()
  expect content(print_worksheet(made, :a4)) == content(print_worksheet(made, :letter))
  expect content(print_key(made, :a4)) == content(print_key(made, :letter))
}

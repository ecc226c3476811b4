// Checks that a half's marks show in print, and that nothing but those marks gives a forgery away.
import ./printer { Paint, rounded }
import ./reader { Piece, bounds, is_within, laid_straight, pieces_in }
import ./sample_pages { Request, print_key, print_worksheet }

// How light a color such as #f0d3a0 is on a gray printer, from 0 to 100.
fn lightness(color: Str) -> Int {
  [red, green, blue] = [1, 3, 5].map(at => {
    Int(color[at..at + 2].parse_digits(16) else panic("a color is malformed"))
  }) else panic("a color has three parts")

  (30 * red + 59 * green + 11 * blue) / 255
}

// The parts of a half that don't vary with its stick's grain.
fn finish(piece: Piece) -> List<(Text, Paint, F64)> {
  piece.shapes
    .filter(shape => shape.tag is not "polyline" | "ellipse")
    .map(shape => (shape.tag, shape.paint, shape.opacity))
}

fn expect_clear_marks(piece: Piece) {
  [wood, .., edge, _, _] = piece.shapes else panic("a half has wood, an edge and a letter")
  expect wood.points == piece.on_page and wood.clip.is_empty()
  expect edge.class == "outline" and edge.clip.is_empty() and edge.paint.fill == "none"
  expect edge.paint.stroke_width == 3.0 and lightness(edge.paint.stroke) <= 25

  // The grain and the grooves are cut off at this half's own edge.
  inner = piece.shapes[1..piece.shapes.size - 3]
  expect inner.all(shape => shape.clip == piece.on_page)

  // The grain shows, but it's too fine and too pale to be taken for a mark.
  expect piece.grain.size >= 10
  for (_, paint) in piece.grain {
    expect 1.0 <= paint.stroke_width <= 2.0
    expect 10 <= lightness(wood.paint.fill) - lightness(paint.stroke) <= 25
  }

  // Each groove is dark, runs right across the wood, and lines up with a V in the outer edge.
  expect piece.grooves.size == 4 and piece.jagged_edge().size == 8 + 3
  for slope in inner.filter(shape => shape.tag == "rect") {
    expect lightness(wood.paint.fill) - lightness(slope.paint.fill) >= 30
    size = bounds(laid_straight(slope.points, piece.on_page))
    expect size.top <= -90.0 and size.bottom >= 90.0
    expect piece.grooves.any(((start, end)) => start <= size.left and size.right <= end)
  }

  rims = piece.notched_edge().filter(p => p.y.abs() == 90.0).map(p => p.x)
  expect rims[1..rims.size - 1] == piece.grooves.flat_map(((start, end)) => [start, end])
}

// The letter is upright, on a disc that's on the handle and so hides no mark.
fn expect_clear_letter(piece: Piece) {
  [.., disc, letter] = piece.shapes else panic("a half has a letter")
  expect disc.points.all(p => is_within(p, piece.on_page))
  expect bounds(laid_straight(disc.points, piece.on_page)).right < piece.outline[1].x
  expect letter.points.all(p => is_within(p, disc.points))
  expect disc.paint.fill == "#fff" and lightness(letter.paint.fill) <= 25

  [top_left, top_right, _, bottom_left] = letter.points else panic("a text has four corners")
  expect rounded(top_right.y - top_left.y) == 0.0
  expect top_right.x > top_left.x and bottom_left.y > top_left.y
}

test "every half shows its notches, its split and its letter" (request: Request) {
  made = request.sheet()
  for printout in [print_worksheet(made, request.paper), print_key(made, request.paper)] {
    for piece in pieces_in(printout.shapes) {
      expect_clear_marks(piece)
      expect_clear_letter(piece)
    }
  }
}

test "forged and true halves are drawn in the same ink" (request: Request) {
  pieces = pieces_in(print_worksheet(request.sheet(), request.paper).shapes)
  for piece in pieces {
    expect piece.shapes.all(shape => shape.opacity == 1.0)
    expect finish(piece) == finish(pieces[0])
  }
}

test "the writing is dark, and the key fades only the half beside a forgery" (request: Request) {
  made = request.sheet()
  key = print_key(made, request.paper).shapes
  for text in (print_worksheet(made, request.paper).shapes + key).filter(
    shape => shape.tag == "text"
  ) {
    expect lightness(text.paint.fill) <= 40
  }

  forgeries = reader.groups(key, "forgery")
  faded = forgeries.flat_map(beside => pieces_in(beside)[0].shapes)
  expect key.filter(shape => shape.opacity != 1.0) == faded
  expect faded.all(shape => shape.opacity == 0.5)

  // No line is so thick that it could hide a mistake of 1.5 mm.
  expect key.all(shape => shape.paint.stroke_width <= 7.5)
}

test "the halves are lettered from A without I, O and Q, and point every way" {
  made =
    Request { seed: u32(each(1..=5)), level: :hard, pairs: 6, forgeries: 6, paper: :a4 }.sheet()
  pieces = pieces_in(print_worksheet(made, :a4).shapes)
  expect pieces.map(piece => piece.letter).join("") == "ABCDEFGHJKLMNPRSTU"

  quarters = pieces.map(piece => {
    (piece.on_page[1].x > piece.on_page[0].x, piece.on_page[1].y > piece.on_page[0].y)
  })

  expect Set.of(quarters).size >= 3
}

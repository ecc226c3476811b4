// Checks the rules in NOTES.md on the finished pages, by solving each worksheet from its picture.
// Everything is measured as it lands on paper, in tenths of a millimetre.
import ./forgery { Level }
import ./key
import ./printer { Shape, Spot }
import ./reader { Piece, are_partners, bounds, difference, groups, pieces_in, written_in_boxes }
import ./sample_pages { ExampleRequest, Request, print_key, print_worksheet }
import ./sheet { Recipe, Settings, Sheet }
import ./worksheet

fn partner_count(piece: Piece, pieces: [Piece]) -> Int {
  pieces.count(other => are_partners(piece, other))
}

// The sizes of mistake that README.md gives.
table mistake_sizes(level: Level) -> (F64, F64) {
  :easy   => (32.0, 40.0)
  :medium => (23.0, 29.0)
  :hard   => (15.0, 20.0)
}

test "true halves have one partner, forgeries have none, and differences show" (request: Request) {
  made = request.sheet()
  pieces = pieces_in(print_worksheet(made, request.paper).shapes)
  expect Set.of(pieces.map(piece => piece.letter)).size == pieces.size
  expect pieces.size == 2 * request.pairs + request.forgeries
  expect pieces.count(piece => partner_count(piece, pieces) == 1) == 2 * request.pairs
  expect pieces.count(piece => partner_count(piece, pieces) == 0) == request.forgeries
  for index, piece in pieces {
    for other in pieces[..index] {
      expect are_partners(piece, other) or difference(piece, other) >= 15.0
    }
  }
}

test "the instructions give the numbers of pairs and forgeries that are on the page" {
  pairs = each(1..=6)
  settings = Settings { pairs, forgeries: each(0..=pairs) }
  made = Sheet(Recipe { seed: 1, level: :medium, settings })
  shapes = print_worksheet(made, :a4).shapes
  pieces = pieces_in(shapes)
  unmatched = pieces.count(piece => partner_count(piece, pieces) == 0)
  expect pieces.size == 2 * pairs + unmatched and unmatched == settings.forgeries
  expect shapes.any(shape => shape.words.starts_with("Find {pairs} pair"))
  warnings = shapes.filter_map(shape => shape.words.strip_prefix("Beware! ")?.cut('.').0)
  expect warnings.join("") == match unmatched {
    0 => ""
    1 => "One half is a forgery"
    else => "{unmatched} halves are forgeries"
  }
}

test "every half is printed at full size, from a stick of 76 by 18 mm" (request: Request) {
  made = request.sheet()
  for printout in [print_worksheet(made, request.paper), print_key(made, request.paper)] {
    for piece in pieces_in(printout.shapes) {
      size = bounds(piece.outline)
      expect size.left == 0.0 and size.right == 760.0
      expect (if piece.is_upper() { -size.top } else { size.bottom }) == 90.0
    }
  }
}

test "halves keep clear of each other, the margins and the writing" (request: Request) {
  printout = print_worksheet(request.sheet(), request.paper)
  pieces = pieces_in(printout.shapes)
  warning = printout.shapes.last_where(
    shape => shape.words.contains(" half ") or shape.words.contains(" halves ")
  ) else panic("the worksheet has instructions")
  answer = printout.shapes.first_where(shape => shape.class == "answer") else panic("no boxes")
  margin = ((printout.width - 1900.0) / 2.0).floor()
  for index, piece in pieces {
    expect piece.on_page.all(p => -0.001 <= p.x - margin <= 1900.001)
    expect piece.on_page.all(p => warning.points[3].y + 30.0 <= p.y <= answer.points[0].y - 30.0)
    for other in pieces[..index] {
      expect reader.clearance(piece.on_page, other.on_page) >= 24.999
    }
  }
}

fn lettered(pieces: [Piece], letter: Str) -> Piece {
  pieces.first_where(piece => piece.letter == letter) else panic("the worksheet lacks a letter")
}

fn says(shapes: [Shape], words: Str) -> Bool { shapes.any(shape => shape.words == words) }

// The two halves start at one spot, and both lie from left to right, as the key's wording assumes.
fn expect_side_by_side(a: Piece, b: Piece) {
  expect a.on_page[0] == b.on_page[0]
  for piece in [a, b] {
    expect piece.on_page[1].y == piece.on_page[0].y and piece.on_page[1].x > piece.on_page[0].x
  }
}

// What the key should say about a forgery, and the real mark's line, going by the two pictures.
fn mistake_in(fake: Piece, real: Piece) -> (Text, List<Spot>) {
  size = "{(difference(fake, real) / 10.0).to_fixed(1)} mm"
  (fake_edge, real_edge) = (fake.jagged_edge(), real.jagged_edge())
  match (places_that_differ(fake.grooves, real.grooves), places_that_differ(fake_edge, real_edge)) {
    ([index], []) => {
      ((fake_start, fake_end), (start, end)) = (fake.grooves[index], real.grooves[index])
      fault = if fake_start == start {
        if fake_end > end { "wide" } else { "narrow" }
      } else {
        expect fake_end - fake_start == end - start
        if fake_start > start { "far right" } else { "far left" }
      }

      nick = real.notched_edge().filter(p => start <= p.x <= end)
      line = [Spot { x: start, y: 0.0 }] + nick + [Spot { x: end, y: 0.0 }]
      ("Notch {index + 1} is {size} too {fault}.", line)
    }
    ([], [index]) => {
      expect fake_edge[index].x == real_edge[index].x
      fault = if fake_edge[index].y > real_edge[index].y { "low" } else { "high" }
      ("The bend is {size} too {fault}.", copy real_edge[index - 1..index + 2])
    }
    else => panic("a forgery has just one notch or one bend wrong")
  }
}

fn places_that_differ<T: Equal>(a: [T], b: [T]) -> List<Int> {
  expect a.size == b.size
  List.filled_by(a.size, index => index).filter(index => a[index] != b[index])
}

// Finds a mark, which has to be a red line that's painted over the halves and hides nothing.
fn red_mark(shapes: [Shape], class: Str) -> Shape {
  last_letter = shapes.find_last_where(shape => shape.tag == "text") else panic("no letters")
  [mark] = shapes[last_letter..].filter(shape => shape.class == class) else panic("one mark")
  expect mark.paint.stroke == "#d0121b" and mark.paint.stroke_width >= 3.0
  expect mark.paint.fill == "none" and mark.opacity == 1.0 and mark.clip.is_empty()
  mark
}

// Checks the right-hand side of a row of the key, whose pair is `upper` and `lower`.
fn expect_exposed(shapes: [Shape], upper: Piece, lower: Piece, pieces: [Piece], level: Level) {
  [partner, fake] = pieces_in(shapes) else panic("a forgery is shown with one other half")
  (real, opposite) = if fake.is_upper() { (upper, lower) } else { (lower, upper) }
  expect reader.are_alike(partner, opposite) and fake.grain == real.grain
  expect says(shapes, "{fake.letter} is a forgery of {real.letter}")
  expect partner_count(fake, pieces) == 0
  expect_side_by_side(partner, fake)

  (smallest, largest) = mistake_sizes(level)
  expect smallest <= difference(fake, real) <= largest

  (description, real_line) = mistake_in(fake, real)
  expect says(shapes, description)
  dashes = red_mark(shapes, "real")
  [dash, gap] = dashes.paint.dashes else panic("the real shape is dashed")
  expect 3.0 <= gap <= dash <= 15.0
  expect reader.laid_straight(dashes.points, fake.on_page) == real_line

  ring = bounds(reader.laid_straight(red_mark(shapes, "mistake").points, fake.on_page))
  center = Spot { x: (ring.left + ring.right) / 2.0, y: (ring.top + ring.bottom) / 2.0 }
  radius = ring.right - center.x
  expect radius <= 80.0 and ring.bottom - center.y == radius
  for (spot, _) in fake.misses(real) + real.misses(fake) {
    expect reader.distance(spot, center) < radius
  }
}

test "the key joins the worksheet's pairs, and circles and measures its mistakes" (
  request: Request,
) {
  made = request.sheet()
  pieces = pieces_in(print_worksheet(made, request.paper).shapes)
  shapes = print_key(made, request.paper).shapes
  shown = pieces_in(shapes)
  for piece in shown {
    expect reader.are_alike(piece, lettered(pieces, piece.letter))
  }

  rows = groups(shapes, "row")
  expect rows.size == request.pairs
  expect groups(shapes, "forgery").size == request.forgeries
  expect Set.of(shown.map(piece => piece.letter)).size == pieces.size
  for row in rows {
    pair = row.filter(shape => reader.group_of(shape, "forgery") is none)
    [upper, lower] = pieces_in(pair) else panic("a pair is two halves")
    expect are_partners(upper, lower) and upper.grain == lower.grain
    expect_side_by_side(upper, lower)
    expect says(pair, [upper.letter, lower.letter].sorted().join(" + "))
    for beside in groups(row, "forgery") {
      expect_exposed(beside, upper, lower, pieces, request.level)
    }
  }
}

fn height(text: Shape) -> F64 { printer.rounded(text.points[3].y - text.points[0].y) }

test "the first two boxes hold a true pair, which is the one that the key marks" (
  request: ExampleRequest,
) {
  made = request.sheet(has_example: true)
  shapes = print_worksheet(made, request.paper).shapes
  written = written_in_boxes(shapes)
  [[first], [second], ..] = written else panic("the first two boxes hold a letter each")
  expect written[2..].all(box => box.is_empty())
  expect first.words < second.words and first.points[0].x < second.points[0].x

  pieces = pieces_in(shapes)
  expect are_partners(lettered(pieces, first.words), lettered(pieces, second.words))
  for filled in [first, second] {
    expect filled.paint.fill == "#2b1d0e" and filled.opacity == 1.0
    expect pieces.all(piece => height(filled) >= height(piece.shapes[piece.shapes.size - 1]))
  }

  rows = groups(print_key(made, request.paper).shapes, "row")
  [marked] = rows.filter(row => row.any(shape => shape.words.contains("example")))
    else panic("the key marks one row")
  expect says(marked, "{first.words} + {second.words} (example)")
  expect pieces_in(marked)[..2].map(piece => piece.letter).sorted() == [first.words, second.words]
}

test "an example adds only a mark to the key, and a word to its footer" (request: ExampleRequest) {
  (plain, worked) = (request.sheet(), request.sheet(has_example: true))
  marked = key.draw(worked, request.paper)
  expect marked.count(" (example)<") == 1 and marked.count(", example<") == 1
  expect marked.replace(" (example)", "").replace(", example", "") == key.draw(plain, request.paper)
}

test "an example leaves the worksheet's halves and words as they were" (request: ExampleRequest) {
  (plain, worked) = (request.sheet(), request.sheet(has_example: true))
  before = print_worksheet(plain, request.paper).shapes
  after = print_worksheet(worked, request.paper).shapes
  expect pieces_in(after) == pieces_in(before)

  var words = before.map(shape => shape.words)
  footer = words.find_where(text => text.starts_with("Seed ")) else panic("no footer")
  words[footer].add(", example")
  words += written_in_boxes(after).flat_map(box => box.map(shape => shape.words))
  words.push("One pair is done for you.")
  expect after.map(shape => shape.words).sorted() == words.sorted()
}

test "no two halves on a page share a clipping path" {
  made = Sheet(Recipe { seed: 1, level: :hard, settings: Settings { pairs: 6, forgeries: 6 } })
  svg = each(worksheet.draw(made, :letter), key.draw(made, :letter))
  ids = svg.split_text(`<clipPath id="`).map(rest => rest.cut('"').0).split_off(1)
  expect ids.size >= 18 and Set.of(ids).size == ids.size
}

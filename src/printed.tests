// Checks the rules in NOTES.md on the finished pages, by solving each worksheet from its picture.
import ./forgery { Level }
import ./key
import ./puzzle { ForgeryCount, PairCount }
import ./reader { Piece, Spot, are_partners, attribute, between, difference, sections }
import ./sheet { Recipe, Sheet }
import ./worksheet

// Unlike a Recipe, any values of these make a sheet, so that none of the generated ones is wasted.
data Request { seed: u32, level: Level, pairs: PairCount, forgeries: ForgeryCount }

fn Request.sheet(self) -> Sheet {
  pairs = max(@pairs, @forgeries)
  Sheet(Recipe { seed: @seed, level: @level, pairs, forgeries: @forgeries })
}

fn pieces_of(made: Sheet) -> List<Piece> { reader.scattered_pieces(worksheet.draw(made, :a4)) }

fn partner_count(piece: Piece, pieces: [Piece]) -> Int {
  pieces.count(other => are_partners(piece, other))
}

// The sizes of mistake that README.md gives.
table mistake_sizes(level: Level) -> (F64, F64) {
  :easy   => (32.0, 40.0)
  :medium => (23.0, 29.0)
  :hard   => (15.0, 20.0)
}

test "true halves have one partner, forgeries have none, and differences show" (request: Request) {
  made = request.sheet()
  pieces = pieces_of(made)
  expect Set.of(pieces.map(piece => piece.letter)).size == pieces.size
  expect pieces.size == 2 * made.recipe.pairs + request.forgeries
  expect pieces.count(piece => partner_count(piece, pieces) == 1) == 2 * made.recipe.pairs
  expect pieces.count(piece => partner_count(piece, pieces) == 0) == request.forgeries
  for index, piece in pieces {
    for other in pieces[..index] {
      expect are_partners(piece, other) or difference(piece, other) >= 15.0
    }
  }
}

test "halves keep clear of each other, the margins and the writing" (request: Request) {
  svg = worksheet.draw(request.sheet(), :a4)
  pieces = reader.scattered_pieces(svg)
  instructions = sections(svg.cut_text(`class="half"`).0, "<text y='")
  last_baseline = reader.number(instructions[instructions.size - 1].cut('\'').0)
  answers_top = attribute(sections(svg, `class="answer"`)[0], "y")
  for index, piece in pieces {
    expect piece.on_page.all(p => -0.001 <= p.x <= 1900.001)
    expect piece.on_page.all(p => last_baseline + 30.0 <= p.y <= answers_top - 30.0)
    for other in pieces[..index] { expect reader.clearance(piece, other) >= 24.999 }
  }
}

fn lettered(pieces: [Piece], letter: Str) -> Piece {
  pieces.first_where(piece => piece.letter == letter) else panic("the worksheet lacks a letter")
}

// Checks the right-hand side of a row of the key, whose pair is `upper` and `lower`.
fn expect_exposed(svg: Str, upper: Piece, lower: Piece, pieces: [Piece], level: Level) {
  [partner, fake] = reader.pieces_in(svg) else panic("a forgery is shown with one other half")
  (real, opposite) = if fake.is_upper() { (upper, lower) } else { (lower, upper) }
  expect partner == opposite and fake.grain == real.grain
  expect svg.contains(">{fake.letter} is a forgery of {real.letter}<")
  expect partner_count(fake, pieces) == 0

  size = difference(fake, real)
  (smallest, largest) = mistake_sizes(level)
  expect smallest <= size <= largest
  expect svg.contains(" is {(size / 10.0).to_fixed(1)} mm too ")

  ring = between(svg, `class="mistake"`, "/>")
  center = Spot { x: attribute(ring, "cx"), y: attribute(ring, "cy") }
  expect attribute(ring, "r") <= 80.0
  for (spot, _) in fake.misses(real) + real.misses(fake) {
    expect reader.distance(spot, center) < attribute(ring, "r")
  }
}

test "the key joins the worksheet's pairs, and circles and measures its mistakes" (
  request: Request,
) {
  made = request.sheet()
  pieces = pieces_of(made)
  svg = key.draw(made, :a4)
  for shown in reader.pieces_in(svg) {
    expect shown == Piece { ..lettered(pieces, shown.letter), on_page: shown.on_page }
  }

  rows = sections(svg, `class="row"`)
  expect rows.size == made.recipe.pairs
  expect svg.count(`class="forgery"`) == request.forgeries
  expect Set.of(reader.pieces_in(svg).map(piece => piece.letter)).size == pieces.size
  for row in rows {
    (pair, forged) = row.cut_text(`class="forgery"`)
    [upper, lower] = reader.pieces_in(pair) else panic("a pair is two halves")
    expect are_partners(upper, lower) and upper.grain == lower.grain
    expect pair.contains(">{[upper.letter, lower.letter].sorted().join(" + ")}<")
    if forged is some(beside) { expect_exposed(beside, upper, lower, pieces, request.level) }
  }
}

test "no two halves on a page share a clipping path" {
  made = Sheet(Recipe { seed: 1, level: :hard, pairs: 6, forgeries: 6 })
  svg = each(worksheet.draw(made, :letter), key.draw(made, :letter))
  ids = sections(svg, "<clipPath").map(element => between(element, `id="`, `"`))
  expect ids.size >= 18 and Set.of(ids).size == ids.size
}

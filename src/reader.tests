// Reads halves back from a finished SVG page, and measures them as a solver with a ruler would. It
// shares no code with the program.

pub data Spot { x: F64, y: F64 }

// `outline` and `grooves` are as the half would lie on a table, and `on_page` is where it's
// printed.
pub data Piece {
  letter: Text,
  outline: List<Spot>,
  grooves: List<(F64, F64)>,
  grain: Text,
  on_page: List<Spot>,
}

// The text between the first `opening` and the next `closing`.
pub fn between(text: Str, opening: Str, closing: Str) -> Text {
  (_, some(rest)) = text.cut_text(opening) else panic("an element is missing")
  rest.cut_text(closing).0
}

// The text after each `opening`, as far as the next one.
pub fn sections(text: Str, opening: Str) -> List<Text> {
  var found = List<Text>()
  for part in text.split_text(opening) { found.push(part) }
  found.split_off(1)
}

pub fn number(text: Str) -> F64 { text.to_float() else panic("a number is malformed") }

pub fn attribute(element: Str, name: Str) -> F64 { number(between(element, " {name}=\"", "\"")) }

fn spot(text: Str, separator: Str) -> Spot {
  (x, some(y)) = text.cut_text(separator) else panic("a point is malformed")
  Spot { x: number(x), y: number(y) }
}

// The halves in a part of a page, before they're moved to their places.
pub fn pieces_in(svg: Str) -> List<Piece> {
  sections(svg, "<clipPath").map(drawing => {
    outline = between(drawing, `class="outline" points="`, `"`).words().map(word => spot(word, ","))
    rects = sections(between(drawing, "clip-path=", `class="outline"`), "<rect")
    Piece {
      letter: between(drawing, `text-anchor="middle">`, "<"),
      outline,
      grooves: rects.filter(rect => rect.contains("#9a6430")).map(rect => {
        (attribute(rect, "x"), attribute(rect, "x") + attribute(rect, "width"))
      }),
      grain: between(drawing, "<polyline", "</g>"),
      on_page: outline,
    }
  })
}

// The halves on a worksheet, with `on_page` measured from the top left corner inside the margins.
pub fn scattered_pieces(svg: Str) -> List<Piece> {
  sections(svg, `<g class="half" transform=`).map(drawing => {
    [outer, inner] = sections(between(drawing, `"`, `"`), "translate") else panic("two moves")
    to = spot(between(outer, "(", ")"), " ")
    from = spot(between(inner, "(", ")"), " ")
    angle = number(between(outer, "rotate(", ")")).to_radians()
    piece = pieces_in(drawing)[0]
    on_page = piece.outline.map(p => Spot {
      x: to.x + (p.x + from.x) * angle.cos() - (p.y + from.y) * angle.sin(),
      y: to.y + (p.x + from.x) * angle.sin() + (p.y + from.y) * angle.cos(),
    })

    Piece { ..piece, on_page }
  })
}

pub fn distance(a: Spot, b: Spot) -> F64 { ((a.x - b.x).powi(2) + (a.y - b.y).powi(2)).sqrt() }

pub fn distance_to_line(p: Spot, line: [Spot]) -> F64 {
  var nearest = F64.infinity()
  for index in 1..line.size {
    (a, b) = (line[index - 1], line[index])
    along = ((p.x - a.x) * (b.x - a.x) + (p.y - a.y) * (b.y - a.y)) / distance(a, b).powi(2)
    share = along.clamp(0.0, 1.0)
    foot = Spot { x: a.x + share * (b.x - a.x), y: a.y + share * (b.y - a.y) }
    nearest = min(nearest, distance(p, foot))
  }

  nearest
}

pub fn Piece.is_upper(self) -> Bool { @outline.any(p => p.y < -80.0) }

// The jagged edge is the part of the outline that runs from the handle to the point.
fn Piece.jagged_edge(self) -> List<Spot> {
  point = @outline.find_max_by(p => p.x) else panic("an outline has corners")
  copy @outline[..point + 1]
}

// Each corner of the jagged edge and each side of a groove, with how far it is from the nearest
// thing like it on the other half.
pub fn Piece.misses(self, other: Piece) -> List<(Spot, F64)> {
  edge = other.jagged_edge()
  var found = @jagged_edge().map(corner => (corner, distance_to_line(corner, edge)))
  y = if @is_upper() { -90.0 } else { 90.0 }
  for (start, end) in @grooves {
    found.push((Spot { x: start, y }, least(other.grooves.map(groove => (groove.0 - start).abs()))))
    found.push((Spot { x: end, y }, least(other.grooves.map(groove => (groove.1 - end).abs()))))
  }

  found.filter(miss => miss.1 > 0.001)
}

fn least(lengths: [F64]) -> F64 {
  lengths.min_by(length => length) else panic("nothing to measure")
}

// The worst miss either way round, in tenths of a millimetre.
pub fn difference(a: Piece, b: Piece) -> F64 {
  var worst = 0.0
  for (_, miss) in a.misses(b) + b.misses(a) { worst = max(worst, miss) }
  worst
}

pub fn are_partners(a: Piece, b: Piece) -> Bool {
  a.is_upper() != b.is_upper() and difference(a, b) == 0.0
}

fn turn(a: Spot, b: Spot, p: Spot) -> F64 { (b.x - a.x) * (p.y - a.y) - (b.y - a.y) * (p.x - a.x) }

// The least paper between two halves, which is 0 if their outlines cross.
pub fn clearance(first: Piece, second: Piece) -> F64 {
  one = first.on_page + [first.on_page[0]]
  two = second.on_page + [second.on_page[0]]
  for i in 1..one.size {
    for j in 1..two.size {
      (a, b, c, d) = (one[i - 1], one[i], two[j - 1], two[j])
      if turn(a, b, c) * turn(a, b, d) < 0.0 and turn(c, d, a) * turn(c, d, b) < 0.0 { return 0.0 }
    }
  }

  least(one.map(p => distance_to_line(p, two)) + two.map(p => distance_to_line(p, one)))
}

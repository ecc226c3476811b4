// Finds the halves and the filled boxes among a printed page's shapes, and measures them as a
// solver with a ruler would. It shares no code with the program.
import ./printer { Shape, Spot, rounded }

// `outline`, `grooves` and `grain` are as the half would lie if it were cut out and laid straight,
// so they keep the size that they have on paper. `on_page` is its outline where it's printed.
pub data Piece {
  letter: Text,
  outline: List<Spot>,
  grooves: List<(F64, F64)>,
  grain: List<(List<Spot>, printer.Paint)>,
  on_page: List<Spot>,
  shapes: List<Shape>,
}

pub data Bounds { left: F64, top: F64, right: F64, bottom: F64 }

pub fn bounds(points: [Spot]) -> Bounds {
  Bounds {
    left: least(points.map(p => p.x)),
    top: least(points.map(p => p.y)),
    right: -least(points.map(p => -p.x)),
    bottom: -least(points.map(p => -p.y)),
  }
}

pub fn group_of(shape: Shape, class: Str) -> Int? {
  shape.groups.first_where(group => group.class == class)?.number
}

// The shapes of each group that has this class.
pub fn groups(shapes: [Shape], class: Str) -> List<List<Shape>> {
  var found = Map<Int, List<Shape>>()
  for shape in shapes {
    if group_of(shape, class) is some(number) { found.get_or_insert(number, []).push(shape) }
  }

  found.values()
}

// A half is painted from its wood, which is a filled polygon, to its letter.
pub fn pieces_in(shapes: [Shape]) -> List<Piece> {
  var pieces = List<Piece>()
  for start, shape in shapes {
    if shape.tag != "polygon" or shape.paint.fill == "none" { continue }
    letter = shapes[start..].find_where(later => later.tag == "text") else panic("no letter")
    pieces.push(Piece(shapes[start..start + letter + 1]))
  }

  pieces
}

fn Piece.new(shapes: [Shape]) -> Piece {
  [edge] = shapes.filter(shape => shape.class == "outline") else panic("a half has one outline")
  on_page = edge.points
  Piece {
    letter: shapes[shapes.size - 1].words,
    outline: laid_straight(on_page, on_page),
    grooves: shapes.filter(shape => shape.paint.fill == "#9a6430").map(shape => {
      groove = bounds(laid_straight(shape.points, on_page))
      (groove.left, groove.right)
    }),
    grain: shapes
      .filter(shape => shape.tag is "polyline" | "ellipse")
      .map(shape => (laid_straight(shape.points, on_page), shape.paint)),
    on_page,
    shapes: copy shapes,
  }
}

// Slides and turns the paper so that an outline starts at 0, and its handle runs along the x axis.
pub fn laid_straight(points: [Spot], outline: [Spot]) -> List<Spot> {
  (start, next) = (outline[0], outline[1])
  cos = (next.x - start.x) / distance(start, next)
  sin = (next.y - start.y) / distance(start, next)
  points.map(p => Spot {
    x: rounded((p.x - start.x) * cos + (p.y - start.y) * sin),
    y: rounded((p.y - start.y) * cos - (p.x - start.x) * sin),
  })
}

// Whether two pieces are the same but for where they're printed.
pub fn are_alike(a: Piece, b: Piece) -> Bool {
  a.letter == b.letter and a.outline == b.outline and a.grooves == b.grooves and a.grain == b.grain
}

pub fn distance(a: Spot, b: Spot) -> F64 { ((a.x - b.x).powi(2) + (a.y - b.y).powi(2)).sqrt() }

pub fn distance_to_line(p: Spot, line: [Spot]) -> F64 {
  var nearest = F64.infinity()
  for index in 1..line.size {
    (a, b) = (line[index - 1], line[index])
    along = ((p.x - a.x) * (b.x - a.x) + (p.y - a.y) * (b.y - a.y)) / distance(a, b).powi(2)
    share = along.clamp(0.0, 1.0)
    foot = Spot { x: a.x + share * (b.x - a.x), y: a.y + share * (b.y - a.y) }
    nearest = min(nearest, distance(p, foot))
  }

  nearest
}

pub fn Piece.is_upper(self) -> Bool { @outline.any(p => p.y < -80.0) }

// The jagged edge is the part of the outline that runs from the handle to the point.
pub fn Piece.jagged_edge(self) -> List<Spot> {
  point = @outline.find_max_by(p => p.x) else panic("an outline has corners")
  copy @outline[..point + 1]
}

// The rest of the outline, also from the handle to the point.
pub fn Piece.notched_edge(self) -> List<Spot> { @outline[@jagged_edge().size..].reversed() }

// Each corner of the jagged edge and each side of a groove, with how far it is from the nearest
// thing like it on the other half.
pub fn Piece.misses(self, other: Piece) -> List<(Spot, F64)> {
  edge = other.jagged_edge()
  var found = @jagged_edge().map(corner => (corner, distance_to_line(corner, edge)))
  y = if @is_upper() { -90.0 } else { 90.0 }
  for (start, end) in @grooves {
    found.push((Spot { x: start, y }, least(other.grooves.map(groove => (groove.0 - start).abs()))))
    found.push((Spot { x: end, y }, least(other.grooves.map(groove => (groove.1 - end).abs()))))
  }

  found.filter(miss => miss.1 > 0.001)
}

fn least(lengths: [F64]) -> F64 {
  lengths.min_by(length => length) else panic("nothing to measure")
}

// The worst miss either way round, in tenths of a millimetre.
pub fn difference(a: Piece, b: Piece) -> F64 {
  var worst = 0.0
  for (_, miss) in a.misses(b) + b.misses(a) { worst = max(worst, miss) }
  worst
}

pub fn are_partners(a: Piece, b: Piece) -> Bool {
  a.is_upper() != b.is_upper() and difference(a, b) == 0.0
}

fn turn(a: Spot, b: Spot, p: Spot) -> F64 { (b.x - a.x) * (p.y - a.y) - (b.y - a.y) * (p.x - a.x) }

// A line from the spot to the right crosses the outline an odd number of times.
pub fn is_within(p: Spot, outline: [Spot]) -> Bool {
  var is_inside = false
  for index, a in outline {
    b = outline[(index + 1) % outline.size]
    if (a.y > p.y) != (b.y > p.y) and p.x < a.x + (p.y - a.y) / (b.y - a.y) * (b.x - a.x) {
      is_inside = not is_inside
    }
  }

  is_inside
}

// The writing that's wholly inside each answer box, from the first of the pairs' boxes on.
pub fn written_in_boxes(shapes: [Shape]) -> List<List<Shape>> {
  shapes.filter(shape => shape.class == "answer").map(box => {
    shapes.filter(shape => {
      shape.tag == "text" and shape.points.all(p => is_within(p, box.points))
    })
  })
}

// The least paper between two outlines, which is 0 if they cross or one is inside the other.
pub fn clearance(first: [Spot], second: [Spot]) -> F64 {
  if is_within(first[0], second) or is_within(second[0], first) { return 0.0 }
  one = first + [first[0]]
  two = second + [second[0]]
  for i in 1..one.size {
    for j in 1..two.size {
      (a, b, c, d) = (one[i - 1], one[i], two[j - 1], two[j])
      if turn(a, b, c) * turn(a, b, d) < 0.0 and turn(c, d, a) * turn(c, d, b) < 0.0 { return 0.0 }
    }
  }

  least(one.map(p => distance_to_line(p, two)) + two.map(p => distance_to_line(p, one)))
}

// The answer key. Each row rejoins a pair, and beside it shows that stick's forgery against the
// half that it pretends to match, with the mistake circled.
import markup
import ./carving { Carving, bend_count, notch_count, stick_half_width }
import ./forgery { Level, Mistake, Slip, is_only_difference }
import ./page { Paper, millimetres }
import ./puzzle { Half, Pair, Puzzle, Side, are_partners, is_copy_of }
import ./sheet { Sheet, letter }
import ./wood { Point }

const rows_top = 250
const row_height = 378
const forgery_column = 1000
const red = "#d0121b"

// The halves of one stick, as positions in the puzzle.
data Row { upper: Int, lower: Int, fake: Int? }

fn Row.pair(self) -> Pair {
  Pair { earlier: min(@upper, @lower), later: max(@upper, @lower) }
}

fn Row.is_example(self, made: Sheet) -> Bool { made.example == @pair() }

// A row joins a true pair, and its forgery is a copy of the half on the same side.
spec fn is_right(row: Row, halves: [Half]) -> Bool {
  0 <= row.upper < halves.size
    and 0 <= row.lower < halves.size
    and halves[row.upper].side == :upper
    and halves[row.upper].mistake is none
    and halves[row.lower].mistake is none
    and are_partners(halves[row.upper], halves[row.lower])
    and if row.fake is some(fake) {
      0 <= fake < halves.size
        and halves[fake].mistake is some(mistake)
        and is_copy_of(
          halves[fake],
          mistake,
          halves[if halves[fake].side == :upper { row.upper } else { row.lower }],
        )
    }
}

spec fn shows(row: Row, index: Int) -> Bool {
  row.upper == index or row.lower == index or row.fake == index
}

// A stick gets its row at the first of its true halves.
spec fn has_true_half_before(halves: [Half], stick: Int, end: Int) -> Bool {
  any at in 0..min(end, halves.size) { halves[at].mistake is none and halves[at].stick == stick }
}

// The rows are in the order of their first letters.
fn rows_of(dealt: Puzzle) -> List<Row> {
  claim every row in result { is_right(row, dealt.halves) }
  claim every index in 0..dealt.halves.size { result.count(row => shows(row, index)) == 1 }

  halves = dealt.halves
  var rows = List<Row>()
  for index, half in halves {
    invariant every row in rows { is_right(row, halves) }
    invariant every at in 0..halves.size {
      rows.count(row => shows(row, at))
        == Int(has_true_half_before(halves, halves[at].stick, index))
    }

    partner = dealt.partner_of(index) else continue
    prove half.mistake is none
      and halves[partner].mistake is none
      and halves[partner].stick == half.stick
    if partner < index { continue }
    (upper, lower) = if half.side == :upper { (index, partner) } else { (partner, index) }
    fake = dealt.forgery_of(half.stick)
    prove every at in 0..halves.size {
      shows(Row { upper, lower, fake }, at) == (halves[at].stick == half.stick)
    }

    rows.push(Row { upper, lower, fake })
  }

  rows
}

// The key marks one row if the sheet has an example, and that row joins the example's two halves.
pub proof fn marks_the_example(made: Sheet) {
  claim rows_of(made.puzzle).count(row => row.is_example(made))
    == Int(made.recipe.settings.has_example)
  claim every row in rows_of(made.puzzle) {
    if row.is_example(made) {
      made.example is some(pair)
        and ((row.upper, row.lower) == (pair.earlier, pair.later)
          or (row.lower, row.upper) == (pair.earlier, pair.later))
    }
  }

  rows = rows_of(made.puzzle)
  if made.example is some(pair) {
    prove every row in rows { row.is_example(made) == shows(row, pair.earlier) }
    prove rows.count(row => row.is_example(made)) == rows.count(row => shows(row, pair.earlier))
  }
}

// `number` is the sheet's number, if it's in a pack.
pub fn draw(made: Sheet, paper: Paper, number: Int? = none) -> Text {
  var introduction: List<Text> = ["Each true pair is joined up again."]
  if made.recipe.settings.forgeries > 0 {
    introduction[0].add(
      " On the right, each forgery lies against the half that it pretends to match."
    )
    introduction.push(
      "Its mistake is circled, and dashes show the real half's shape. The smaller the mistake, the closer the forgery."
    )
  }

  rows = rows_of(made.puzzle)
  drawn = List.filled_by(rows.size, index => draw_row(made, rows[index], index))
  content: Html = "{page.number_label(number)}{page.paragraph(140, introduction)}{drawn}"
  page.document(paper, "Match the Split Sticks: the key", made.recipe, content)
}

fn draw_row(made: Sheet, row: Row, index: Int) -> Html {
  proved require is_right(row, made.puzzle.halves)

  Pair { earlier, later } = row.pair()
  note = if row.is_example(made) { " (example)" } else { "" }
  id = 4 * index  // A row draws up to four halves.
  beside: Html = if row.fake is some(fake) { draw_forgery(made, row, fake, id + 2) } else { "" }
  """
    <g class="row" transform="translate(0 {rows_top + index * row_height})">
    <path d="M0 0H{page.width}" stroke="#d9cdb8" stroke-width="2"/>
    <text y="58" font-size="40" font-weight="bold">{letter(earlier)} + {letter(later)}{note}</text>
    <g transform="translate(0 205)">{made.draw_half(row.upper, id, 0)}{made.draw_half(row.lower, id + 1, 0)}</g>
    {beside}</g>

    """
}

fn draw_forgery(made: Sheet, row: Row, fake: Int, id: Int) -> Html {
  proved require is_right(row, made.puzzle.halves) and row.fake == fake

  half = made.puzzle.halves[fake]
  mistake = half.mistake else panic("a row's fake is forged")
  (real, partner) = if half.side == :upper {
    (row.upper, row.lower)
  } else {
    (row.lower, row.upper)
  }

  real_marks = made.puzzle.halves[real].carving
  ring = ring_around(mistake, half, real_marks)
  dashes = real_shape(mistake.slip, half.side, real_marks)
  """
    <g class="forgery" transform="translate({forgery_column} 0)">
    <text y="58" font-size="40" font-weight="bold" fill="{red}">{letter(fake)} is a forgery of {letter(real)}</text>
    <text y="358" font-size="34">{describe(mistake)}</text>
    <g transform="translate(0 205)">
    <g opacity="0.5">{made.draw_half(partner, id, 0)}</g>{made.draw_half(fake, id + 1, 0)}
    <g fill="none" stroke-linejoin="round">
    <polyline points="{wood.points_text(dashes)}" stroke="#fff" stroke-width="4.5"/>
    <polyline class="real" points="{wood.points_text(dashes)}" stroke="{red}" stroke-width="3.5" stroke-dasharray="9 6"/>
    <circle class="mistake" cx="{ring.center.x}" cy="{ring.center.y}" r="{ring.radius}" stroke="{red}" stroke-width="7"/></g></g></g>
    """
}

data Ring { center: Point, radius: Int }

spec fn Ring.has(self, x: Int, y: Int) -> Bool {
  (x - @center.x) * (x - @center.x) + (y - @center.y) * (y - @center.y) < @radius * @radius
}

// The ring is around each bend of `marks`, and the rim of each notch, that differs in `other`.
spec fn circles_differences(ring: Ring, side: Side, marks: Carving, other: Carving) -> Bool {
  rim = if side == :upper { -stick_half_width } else { stick_half_width }
  (every i in 0..notch_count {
    notch = marks.notches[i]
    notch == other.notches[i] or (ring.has(notch.start, rim) and ring.has(notch.end, rim))
  })
    and (every i in 0..bend_count {
      marks.split[i] == other.split[i] or ring.has(marks.split[i].x, marks.split[i].y)
    })
}

// A circle around both the wrong mark and the place where it should be.
fn ring_around(mistake: Mistake, fake: Half, real: Carving) -> Ring {
  proved require is_only_difference(mistake, real, fake.carving)
  proved require mistake.shift.abs() <= Level.easy.largest_mistake
  claim circles_differences(result, fake.side, fake.carving, real)
  claim circles_differences(result, fake.side, real, fake.carving)
  claim 0 < result.radius <= 75

  match mistake.slip {
    :moved_notch(index) | :resized_notch(index) => {
      start = min(fake.carving.notches[index].start, real.notches[index].start)
      end = max(fake.carving.notches[index].end, real.notches[index].end)
      center = Point { x: (start + end) / 2, y: wood.outward(fake.side) * 50 }
      ring = Ring { center, radius: (end - start) / 4 + 48 }
      proof reaches_rim(ring, wood.outward(fake.side) * stick_half_width)
      ring
    }
    :moved_bend(index) => {
      y = (fake.carving.split[index].y + real.split[index].y) / 2
      Ring { center: Point { x: real.split[index].x, y }, radius: 52 }
    }
  }
}

// How much of a stick's rim a notch's ring takes in.
proof fn reaches_rim(ring: Ring, rim: Int) {
  require (rim - ring.center.y).abs() == 40, 48 <= ring.radius <= 75
  claim every x: Int {
    if (x - ring.center.x).abs() <= 2 * ring.radius - 94 { ring.has(x, rim) }
  }
}

// The line of the mark that the forger should have copied.
fn real_shape(slip: Slip, side: Side, real: Carving) -> List<Point> {
  match slip {
    :moved_notch(index) | :resized_notch(index) => {
      notch = real.notches[index]
      [Point { x: notch.start, y: 0 }] + wood.nick(side, notch) + [Point { x: notch.end, y: 0 }]
    }
    // The line has two points on the handle before its first bend.
    :moved_bend(index) => copy wood.split_line(real)[index + 1..index + 4]
  }
}

// Says what's wrong and by how much, with the stick lying as it does in the key.
fn describe(mistake: Mistake) -> Text {
  size = "{millimetres(mistake.shift.abs())} mm"
  is_more = mistake.shift > 0
  match mistake.slip {
    :moved_notch(index) =>
      "Notch {index + 1} is {size} too far {if is_more { "right" } else { "left" }}."
    :resized_notch(index) =>
      "Notch {index + 1} is {size} too {if is_more { "wide" } else { "narrow" }}."
    :moved_bend(_) => "The bend is {size} too {if is_more { "low" } else { "high" }}."
  }
}

// Draws a half of a stick. Nothing here is told whether the half is forged, so a forgery can only
// look different where its carving does.
import markup
import math { tau }
import random { Rng }
import ./carving { Carving, Notch, handle_length, shoulder, stick_half_width, stick_length }
import ./puzzle { Side }

pub data Point { x: Int, y: Int }

const notch_depth = 20

const wood_color = "#f0d3a0"
const grain_color = "#c99c5e"
const edge_color = "#3b2410"

// The sign of y along a half's outer edge.
pub table outward(side: Side) -> Int {
  :upper => -1
  :lower => 1
}

// The split from the handle to the point, which both halves share.
pub fn split_line(marks: Carving) -> List<Point> {
  var line: List<Point> = [Point { x: 0, y: 0 }, Point { x: handle_length, y: 0 }]
  for bend in marks.split { line.push(Point { x: bend.x, y: bend.y }) }
  line.push(Point { x: stick_length, y: 0 })
  line
}

// Runs along the split, and back along the notched edge. The two ends differ so that a half that's
// turned around can't pass for one from the other side.
pub fn outline(side: Side, marks: Carving) -> List<Point> {
  out = outward(side)
  edge = out * stick_half_width
  var points = split_line(marks)
  points += [Point { x: stick_length, y: out * 20 }, Point { x: shoulder, y: edge }]
  for notch in reverse marks.notches { points += nick(side, notch).reversed() }
  points + [Point { x: 12, y: edge }, Point { x: 0, y: edge - out * 12 }]
}

// The V that a notch cuts in a half's outer edge.
pub fn nick(side: Side, notch: Notch) -> List<Point> {
  edge = outward(side) * stick_half_width
  [
    Point { x: notch.start, y: edge },
    Point { x: middle(notch), y: edge - outward(side) * notch_depth },
    Point { x: notch.end, y: edge },
  ]
}

fn middle(notch: Notch) -> Int { (notch.start + notch.end) / 2 }

// The value of an SVG `points` attribute.
pub fn points_text(points: [Point]) -> Text { points.map(point => "{point.x},{point.y}").join(" ") }

data GrainLine { points: List<Point>, width: Int }

// The grain of a whole stick, so that it carries on across the split.
pub type Grain { lines: List<GrainLine>, knot: Point }

// Wavy lines along the stick, which part to flow around a knot.
pub fn Grain.random(edit rng: Rng) -> Grain {
  knot = Point { x: rng.between(150, 660), y: rng.between(-65, 65) }
  phase = rng.float() * tau
  wavelength = F64(rng.between(380, 700))
  var lines = List<GrainLine>(), level = -stick_half_width
  while level < stick_half_width + 10 {
    ripple_phase = rng.float() * tau
    var points = List<Point>()
    for x in 0..=stick_length by 20 {
      wave = 7.0 * (F64(x) / wavelength * tau + phase + F64(level) / 90.0).sin()
      y = F64(level) + wave + 1.2 * (F64(x) / 37.0 + ripple_phase).sin()
      points.push(Point { x, y: rounded(y + push_from(knot, x, level)) })
    }

    lines.push(GrainLine { points, width: rng.between(1, 2) })
    level += rng.between(8, 19)
  }

  Grain { lines, knot }
}

// How far a knot pushes aside the line at this level.
fn push_from(knot: Point, x: Int, level: Int) -> F64 {
  along = F64(x - knot.x) / 55.0
  across = F64(level - knot.y) / 38.0
  strength = 17.0 * (-along * along - across * across).exp()
  if level < knot.y { -strength } else { strength }
}

fn rounded(length: F64) -> Int { length.round().to_int() else panic("a length is finite") }

fn Grain.draw(self) -> Html {
  lines: List<Html> = @lines.map(line => draw_grain_line(line))
  """
    <g fill="none" stroke="{grain_color}" stroke-linejoin="round">{lines}
    <ellipse cx="{@knot.x}" cy="{@knot.y}" rx="22" ry="10" stroke-width="1.5"/>
    <ellipse cx="{@knot.x}" cy="{@knot.y}" rx="11" ry="4" fill="{grain_color}"/></g>
    """
}

fn draw_grain_line(line: GrainLine) -> Html {
  "<polyline points='{points_text(line.points)}' stroke-width='{line.width}'/>"
}

// The two slopes of a notch, right across the stick. They're dark enough for a gray printer.
fn draw_groove(notch: Notch) -> Html {
  top = -stick_half_width
  """
    <rect x="{notch.start}" y="{top}" width="{notch.end - notch.start}" height="{-2 * top}" fill="#9a6430"/>
    <rect x="{notch.start}" y="{top}" width="{middle(notch) - notch.start}" height="{-2 * top}" fill="#6b401b"/>
    """
}

// Draws a half in the stick's own coordinates. No other half on the page may have the same `id`.
pub fn draw_half(id: Int, side: Side, marks: Carving, grain: Grain) -> Html {
  points = points_text(outline(side, marks))
  grooves: List<Html> = marks.notches.map(notch => draw_groove(notch))
  """
    <clipPath id="half{id}"><polygon points="{points}"/></clipPath>
    <polygon points="{points}" fill="{wood_color}"/>
    <g clip-path="url(#half{id})">{grain.draw()}{grooves}</g>
    <polygon class="outline" points="{points}" fill="none" stroke="{edge_color}" stroke-width="3" stroke-linejoin="round"/>
    """
}

// Draws a letter on a half's handle, upright on a page where the half is turned by `degrees`.
pub fn draw_letter(letter: Str, side: Side, degrees: Int) -> Html {
  """
    <g transform="translate({handle_length / 2} {outward(side) * stick_half_width / 2}) rotate({-degrees})">
    <circle r="33" fill="#fff" stroke="{edge_color}" stroke-width="2"/>
    <text y="16" font-size="44" font-weight="bold" text-anchor="middle">{letter}</text></g>
    """
}

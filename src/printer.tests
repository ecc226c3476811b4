// Works out where a printer would put each shape of an SVG page, after every group's transform and
// the page's own scale. Lengths are in tenths of a millimetre from the paper's top left corner.
//
// It shares no code with the program. It panics at any element or attribute that it doesn't know,
// so that a new one can't move or hide something without the tests noticing.
import html
import math { tau }

pub data Spot { x: F64, y: F64 }

pub data Paint {
  fill: Text = "#000",
  stroke: Text = "none",
  stroke_width: F64 = 1.0,
  dashes: List<F64> = [],  // This has the lengths of a dash and a gap, unless the line is solid.
}

// A group that has a class. `number` tells it from the others.
pub data Group { class: Text, number: Int }

// A circle's points go around it, and a text's are the corners of a box around its words, clockwise
// from the top left. A path gives a shape for each stroke of the pen.
pub data Shape {
  tag: Text,
  class: Text,
  points: List<Spot>,
  words: Text,
  paint: Paint,
  opacity: F64,
  clip: List<Spot>,  // This is empty if the shape isn't clipped.
  groups: List<Group>,
}

// The shapes are in the order that they're painted in.
pub data Printout { width: F64, height: F64, style_sheet: Text, shapes: List<Shape> }

// Where an element's origin is on the paper, and where one unit along each of its axes leads.
data Frame { origin: Spot, right: Spot, down: Spot }

fn Frame.step(self, x: F64, y: F64) -> Spot {
  Spot { x: x * @right.x + y * @down.x, y: x * @right.y + y * @down.y }
}

fn Frame.place(self, x: F64, y: F64) -> Spot {
  step = @step(x, y)
  Spot { x: @origin.x + step.x, y: @origin.y + step.y }
}

fn Frame.scale(self) -> F64 { (@right.x * @down.y - @right.y * @down.x).abs().sqrt() }

fn Frame.transformed(self, transform: Str) -> Frame {
  (name, some(rest)) = transform.trim().cut('(') else return self
  (arguments, some(later)) = rest.cut(')') else panic("a transform is malformed")
  next = match (name, numbers(arguments)) {
    ("translate", [x, y]) => Frame { ..self, origin: @place(x, y) }
    ("scale", [by]) => Frame { ..self, right: @step(by, 0.0), down: @step(0.0, by) }
    ("scale", [x, y]) => Frame { ..self, right: @step(x, 0.0), down: @step(0.0, y) }
    ("rotate", [degrees]) => {
      (cos, sin) = (degrees.to_radians().cos(), degrees.to_radians().sin())
      Frame { ..self, right: @step(cos, sin), down: @step(-sin, cos) }
    }
    else => panic("a transform is unknown")
  }

  next.transformed(later)
}

// What an element passes on to those inside it.
data Context {
  frame: Frame,
  paint: Paint = Paint {},
  opacity: F64 = 1.0,
  font_size: F64 = 16.0,
  is_bold: Bool = false,
  anchor: Text = "start",
  clip: List<Spot> = [],
  groups: List<Group> = [],
}

// The outline of each clipping path so far, in the coordinates of whatever uses it.
type Clips = Map<Text, Text>

fn Context.inside(self, tag: html.Tag, number: Int, clips: Clips) -> Context {
  var inner = self
  inner.frame = @frame.transformed(tag.get("transform") else "")
  for (name, value) in tag.attributes {
    match name {
      "class" => if tag.name == "g" { inner.groups.push(Group { class: value, number }) }
      "fill" => inner.paint.fill = value
      "stroke" => inner.paint.stroke = value
      "stroke-width" => inner.paint.stroke_width = number_in(value)
      "stroke-dasharray" => inner.paint.dashes = numbers(value)
      "opacity" => inner.opacity *= number_in(value)
      "font-size" => inner.font_size = number_in(value)
      "font-weight" => inner.is_bold = value == "bold"
      "text-anchor" => inner.anchor = value
      "clip-path" => {
        outline = clips.get(value) else panic("a clipping path is missing")
        inner.clip = corners(inner.frame, numbers(outline))
      }
      "transform" | "font-family" | "stroke-linejoin" => {}
      "x" | "y" | "width" | "height" | "cx" | "cy" | "r" | "rx" | "ry" | "points" | "d" => {}
      else => panic("an attribute is unknown")
    }
  }

  inner
}

fn Context.shapes(self, tag: html.Tag, words: Str) -> List<Shape> {
  @strokes(tag, words).map(line => Shape {
    tag: tag.name,
    class: tag.get("class") else "",
    points: corners(@frame, line),
    words,
    paint: Paint { ..@paint, stroke_width: rounded(@paint.stroke_width * @frame.scale()) },
    opacity: @opacity,
    clip: @clip,
    groups: @groups,
  })
}

// Each stroke is a list of x, y, x, y and so on.
fn Context.strokes(self, tag: html.Tag, words: Str) -> List<List<F64>> {
  (x, y) = (length(tag, "x"), length(tag, "y"))
  match tag.name {
    "polygon" | "polyline" => [numbers(tag.get("points") else "")]
    "path" => pen_strokes(tag.get("d") else "")
    "rect" => [box(x, y, x + length(tag, "width"), y + length(tag, "height"))]
    "circle" => [oval(tag, length(tag, "r"), length(tag, "r"))]
    "ellipse" => [oval(tag, length(tag, "rx"), length(tag, "ry"))]
    "text" => {
      // There are no fonts here, so this is an estimate, which is roomy for a line of Times.
      width = F64(words.char_count()) * @font_size * if @is_bold { 0.55 } else { 0.46 }
      left = x
        - width * match @anchor {
          "middle" => 0.5
          "end" => 1.0
          else => 0.0
        }

      [box(left, y - 0.75 * @font_size, left + width, y + 0.25 * @font_size)]
    }
    else => panic("an element is unknown")
  }
}

fn box(left: F64, top: F64, right: F64, bottom: F64) -> List<F64> {
  [left, top, right, top, right, bottom, left, bottom]
}

fn oval(tag: html.Tag, x_radius: F64, y_radius: F64) -> List<F64> {
  var line = List<F64>()
  for step in 0..32 {
    angle = F64(step) * tau / 32.0
    line += [length(tag, "cx") + x_radius * angle.cos(), length(tag, "cy") + y_radius * angle.sin()]
  }

  line
}

fn pen_strokes(path: Str) -> List<List<F64>> {
  var strokes = List<List<F64>>(), x = 0.0, y = 0.0, at = 0
  while at < path.size {
    end = path.skip(at + 1, ascii_set("0123456789.-, "))
    command = path[at..at + 1]
    (x, y) = match (command, numbers(path[at + 1..end])) {
      ("M", [to_x, to_y]) => (to_x, to_y)
      ("m", [right, down]) => (x + right, y + down)
      ("H", [to_x]) => (to_x, y)
      ("h", [right]) => (x + right, y)
      ("v", [down]) => (x, y + down)
      else => panic("a path command is unknown")
    }

    if command is "M" | "m" { strokes.push([]) }
    strokes[strokes.size - 1] += [x, y]
    at = end
  }

  strokes
}

fn corners(frame: Frame, line: [F64]) -> List<Spot> {
  List.filled_by(line.size / 2, index => frame.place(line[2 * index], line[2 * index + 1]))
}

// Takes off the error that turning a shape leaves, so that lengths can be compared with `==`.
pub fn rounded(length: F64) -> F64 { (length * 1000.0).round() / 1000.0 }

fn number_in(text: Str) -> F64 { text.to_float() else panic("a number is malformed") }
fn numbers(text: Str) -> List<F64> { text.replace(",", " ").words().map(word => number_in(word)) }
fn length(tag: html.Tag, name: Str) -> F64 { number_in(tag.get(name) else "0") }

fn paper_length(root: html.Tag, name: Str) -> F64 {
  millimetres = root.get(name)?.strip_suffix("mm") else panic("the paper's size isn't in mm")
  rounded(10.0 * number_in(millimetres))
}

// The view box is scaled to fit the paper, and centered on it.
fn paper_frame(root: html.Tag, width: F64, height: F64) -> Frame {
  [left, top, across, down] = numbers(root.get("viewbox") else "") else panic("no view box")
  scale = min(width / across, height / down)
  Frame {
    origin: Spot {
      x: (width - scale * across) / 2.0 - scale * left,
      y: (height - scale * down) / 2.0 - scale * top,
    },
    right: Spot { x: scale, y: 0.0 },
    down: Spot { x: 0.0, y: scale },
  }
}

pub fn print(svg: Str) -> Printout {
  tokens = html.tokens(svg)
  :start(root) = tokens[0] else panic("a page starts with a tag")
  expect root.name == "svg"
  expect root.attributes.map(pair => pair.0) == ["xmlns", "width", "height", "viewbox"]
  (width, height) = (paper_length(root, "width"), paper_length(root, "height"))

  var page = Printout { width, height, style_sheet: "", shapes: [] }, clips = Clips(), words = ""
  var open: List<(html.Tag, Context)> = [
    (root, Context { frame: paper_frame(root, width, height) }),
  ]
  for number, token in tokens[1..] {
    match token {
      :start(tag) => {
        (parent, outer) = open.last() else panic("something follows the page")
        words = ""
        if parent.name == "clippath" {
          [("points", outline)] = tag.attributes else panic("a clipping path isn't a polygon")
          id = "url(#{parent.get("id") else ""})"
          expect not clips.has(id)
          clips[id] = outline
        } else if tag.name == "clippath" {
          expect tag.attributes.size == 1
          open.push((tag, outer))
        } else {
          expect parent.name is "svg" | "g"
          inner = outer.inside(tag, number, clips)
          if tag.is_self_closing {
            page.shapes += inner.shapes(tag, "")
          } else {
            open.push((tag, inner))
          }
        }
      }
      :text(more) => words += more
      :end(name) => {
        (tag, context) = open.pop() else panic("an element is closed twice")
        expect name == tag.name
        match name {
          "svg" | "g" | "clippath" | "title" => {}
          "style" => page.style_sheet += words
          else => page.shapes += context.shapes(tag, words)
        }
      }
      :comment(_) => {}
    }
  }

  expect open.is_empty()
  page
}

fn sample(content: Str) -> List<Shape> {
  print(
    `<svg xmlns="" width="20mm" height="20mm" viewBox="0 0 100 100">` + content + "</svg>"
  ).shapes
}

fn Shape.listed(self) -> Text {
  @points.map(p => "{p.x.to_fixed(0)},{p.y.to_fixed(0)}").join(" ")
}

test "the printer applies the page's scale and each transform, innermost first" {
  [turned, after] = sample("""
    <g transform="translate(10 20)" stroke-width="3"><g transform="rotate(90) scale(0.5)">
    <polyline points="0,0 8,2"/></g><rect x="1" width="2" height="3"/></g>
    """)
    else panic("there are two shapes")
  expect turned.listed() == "20,40 18,48" and turned.paint.stroke_width == 3.0
  expect after.listed() == "22,40 26,40 26,46 22,46" and after.paint.stroke_width == 6.0
}

test "the printer follows a path's pen" {
  expect sample(`<path d="M5 1v2h10m-4 -1H7"/>`).map(shape => shape.listed())
    == ["10,2 10,6 30,6", "22,4 14,4"]
}

import ./printer

fn blank(paper: Paper) -> printer.Printout {
  settings = Settings { pairs: 1, forgeries: 0 }
  printer.print(document(paper, "", Recipe { seed: 1, level: :easy, settings }, ""))
}

test "the page is the size of its paper, and asks the browser for no more margins" {
  (paper, size, name) =
    each((Paper.a4, (2100.0, 2970.0), "A4"), (Paper.letter, (2159.0, 2794.0), "letter"))
  printout = blank(paper)
  expect (printout.width, printout.height) == size
  expect printout.style_sheet == "@page \{ size: {name}; margin: 0 }"
}

test "the ruler is 5 cm long on paper, with a tick at each centimetre" {
  shapes = blank(each(Paper.all)).shapes
  expect shapes.any(shape => shape.words.ends_with("This ruler is 5 cm:"))

  ruler = shapes.filter(shape => shape.tag == "path")
  expect ruler.all(stroke => stroke.paint.stroke == faint_ink and stroke.paint.stroke_width >= 2.0)
  var ticks = ruler.flat_map(stroke => stroke.points.map(point => point.x)).sorted_by(x => x)
  ticks.dedup()
  expect ticks.map(x => x - ticks[0]) == [0.0, 100.0, 200.0, 300.0, 400.0, 500.0]
}

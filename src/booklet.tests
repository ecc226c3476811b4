import html
import ./key
import ./printer
import ./sample_pages { Request }
import ./worksheet

// The SVG of each page in an HTML file.
fn pages_in(bound: Str) -> List<Text> {
  bound.split_text("<div>").map(rest => copy rest.cut_text("</div>").0).split_off(1)
}

test "each page prints as its SVG does, and shares no id with another" (a: Request, b: Request) {
  pages = [
    worksheet.draw(a.sheet(), a.paper, 1),
    worksheet.draw(b.sheet(), a.paper, 2),
    key.draw(b.sheet(), a.paper, 2),
  ]
  bound = bind(a.paper, "Pages", pages)

  // The printer takes one page at a time, and panics if a clipping path isn't on that page.
  expect pages_in(bound).map(svg => printer.print(svg)) == pages.map(svg => printer.print(svg))

  var ids = Set<Text>()
  for token in html.tokens(bound) {
    if token is :start(tag) and tag.get("id") is some(id) {
      expect not ids.has(id)
      ids.add(id)
    }
  }

  expect ids.size == pages.sum(svg => svg.count("<clipPath"))
}

test "pages are on the chosen paper, with a break between them and none after the last" {
  (paper, name, size) = each(
    (Paper.a4, "A4", "width: 210.0mm; height: 292.0mm"),
    (Paper.letter, "letter", "width: 215.9mm; height: 274.4mm"),
  )
  expect bind(paper, "Two pages", ["<svg>1</svg>", "<svg>2</svg>"]) == """
    <!doctype html>
    <html lang="en">
    <meta charset="utf-8">
    <title>Two pages</title>
    <style>@page \{ size: {name}; margin: 0 }</style>
    <style>
    body \{ margin: 0 }
    div \{ {size}; overflow: hidden }
    div + div \{ break-before: page }
    svg \{ display: block }
    </style>
    <div><svg>1</svg></div>
    <div><svg>2</svg></div>
    </html>

    """
}

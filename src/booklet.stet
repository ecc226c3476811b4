// Binds SVG pages into one HTML file, which prints in one go and needs no other file.
import markup
import ./page { Paper, millimetres }

// A page's box ends halfway down its blank bottom margin. If it were as tall as the paper, a
// browser's rounding could spill it onto a blank page.
const spare_height = 50

pub fn bind(paper: Paper, title: Str, pages: [Text]) -> Text {
  head: Html = "<title>{title}</title>\n{page.print_style(paper)}"
  var html = """
    <!doctype html>
    <html lang="en">
    <meta charset="utf-8">
    {head.text()}
    <style>
    body \{ margin: 0 }
    div \{ width: {millimetres(paper.width)}mm; height: {millimetres(paper.height - spare_height)}mm; overflow: hidden }
    div + div \{ break-before: page }
    svg \{ display: block }
    </style>

    """
  for index, svg in pages { html.add("<div>{with_own_ids(svg, index + 1)}</div>\n") }
  html + "</html>\n"
}

// Every page uses the same ids, and in one file they'd all lead to the first page's clipping paths.
fn with_own_ids(svg: Str, number: Int) -> Text {
  svg.replace(` id="`, " id=\"page{number}-").replace("url(#", "url(#page{number}-")
}

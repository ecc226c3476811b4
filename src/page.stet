// The frame that the worksheet and the key share: the paper, a title and a footer.
import markup
import ./sheet { Recipe, Settings }

pub table Paper | width: Int | height: Int {
  a4            | 2100       | 2970
  letter        | 2159       | 2794
}

// The content has one size, which fits either paper with margins of at least 10 mm.
pub const width = 1900
pub const height = 2590

pub const ink = "#2b1d0e"
pub const faint_ink = "#6b5b47"

pub fn millimetres(length: Int) -> Text {
  require length >= 0

  "{length / 10}.{length % 10}"
}

// Returns a whole SVG file. `content` is drawn from the top left corner inside the margins.
pub fn document(paper: Paper, title: Str, recipe: Recipe, content: Html) -> Text {
  left = (paper.width - width) / 2
  top = (paper.height - height) / 2
  svg: Html = """
    <svg xmlns="http://www.w3.org/2000/svg" width="{millimetres(paper.width)}mm" height="{millimetres(paper.height)}mm" viewBox="0 0 {paper.width} {paper.height}">
    <title>{title}</title>
    {print_style(paper)}
    <rect width="{paper.width}" height="{paper.height}" fill="#fff"/>
    <g transform="translate({left} {top})" font-family="Georgia, 'Times New Roman', 'Liberation Serif', serif" fill="{ink}">
    <text y="72" font-size="88" font-weight="bold">{title}</text>
    {content}
    {footer(recipe)}
    </g>
    </svg>
    """
  svg.xml() + "\n"
}

// Goes at the top right of a pack's pages. A sheet that's made alone has no number.
pub fn number_label(number: Int?) -> Html {
  shown = number else return ""
  "<text x='{width}' y='72' font-size='56' font-weight='bold' text-anchor='end'>Sheet {shown}</text>\n"
}

// Without this, a browser adds margins of its own and shrinks the page to fit them.
pub table print_style(paper: Paper) -> Html {
  :a4     => "<style>@page \{ size: A4; margin: 0 }</style>"
  :letter => "<style>@page \{ size: letter; margin: 0 }</style>"
}

// Gives all that's needed to make the sheet again, and a ruler that shows up a shrunken print.
fn footer(recipe: Recipe) -> Html {
  Settings { pairs, forgeries, has_example } = recipe.settings
  counts = "{pairs.with_noun("pair", "pairs")}, {forgeries.with_noun("forgery", "forgeries")}"
  example = if has_example { ", example" } else { "" }
  """
    <g font-size="28" fill="{faint_ink}" transform="translate(0 {height - 8})">
    <text>Seed {recipe.seed}, {recipe.level.name}, {counts}{example}</text>
    <text x="{width - 520}" text-anchor="end">Print at 100%. This ruler is 5 cm:</text>
    <path d="M{width - 502} -20v20h500v-20m-100 20v-12m-100 12v-12m-100 12v-12m-100 12v-12" fill="none" stroke="{faint_ink}" stroke-width="3"/></g>
    """
}

// Sets lines of ordinary text, with the first one's baseline at `top`.
pub fn paragraph(top: Int, lines: [Text]) -> List<Html> {
  List.filled_by(lines.size, index => text_line(top + 48 * index, lines[index]))
}

fn text_line(y: Int, line: Str) -> Html { "<text y='{y}' font-size='35'>{line}</text>\n" }

// The page that a visitor gets: the story, the scattered halves and boxes for the answers.
import markup
import ./carving { stick_half_width }
import ./page { Paper }
import ./puzzle { Pair }
import ./scatter { box_length, box_width }
import ./sheet { Settings, Sheet, letter, play_area }
import ./wood

const play_top = 350
const answers_top = play_top + play_area.height + 40
const answer_size = 90
const first_box_left = 220
const column_spacing = 290
const partner_offset = 138  // How far a pair's second box is from its first.
const row_spacing = answer_size + 30
const caption_height = 40

const story: List<Text> = [
  "Long ago, a debt was recorded by cutting notches in a stick and splitting it down its length. The lender kept",
  "one half and the borrower kept the other. When it was time to pay, the two halves had to match, or “tally”.",
]

// A sheet that's in a pack has a `number`, and gets a line for a name as well.
pub fn draw(made: Sheet, paper: Paper, number: Int? = none) -> Text {
  name: Html = if number is none { "" } else { name_line() }
  halves = List.filled_by(made.placements.size, index => draw_placed_half(made, index))
  content: Html = """
    {name}{page.number_label(number)}{page.paragraph(140, story)}
    <g font-weight="bold">{page.paragraph(250, instructions(made.recipe.settings))}</g>
    {halves}
    {answer_boxes(made.recipe.settings, made.example)}
    """
  page.document(paper, "Match the Split Sticks", made.recipe, content)
}

// The gap between the title and the sheet's number is the only room that every sheet has to spare.
// The label is below the title's baseline, so that a title in a wide font passes over it.
fn name_line() -> Html {
  """
    <text x="1130" y="100" font-size="32" text-anchor="end">Name</text>
    <path class="name" d="M1136 102h510" fill="none" stroke="{page.faint_ink}" stroke-width="3"/>

    """
}

fn instructions(settings: Settings) -> List<Text> {
  task = "Find {settings.pairs.with_noun("pair", "pairs")}. Partners have the same notches, and their jagged edges fit together exactly."
  warning: Text = match settings.forgeries {
    0 => "The halves have been turned around, so start from their square ends."
    1 => "Beware! One half is a forgery. It has one notch or one bend wrong, so it has no partner."
    else => "Beware! {settings.forgeries} halves are forgeries. Each has one notch or one bend wrong, so it has no partner."
  }

  [task, warning]
}

fn draw_placed_half(made: Sheet, index: Int) -> Html {
  at = made.placements[index]

  // One long side of the half's box is the stick's outer edge.
  box_middle = wood.outward(made.puzzle.halves[index].side) * (stick_half_width - box_width / 2)
  """
    <g class="half" transform="translate({at.x} {play_top + at.y}) rotate({at.degrees}) translate({-box_length / 2} {-box_middle})">
    {made.draw_half(index, id: index, degrees: at.degrees)}</g>

    """
}

// An example's caption goes between the two rows of boxes.
fn answer_boxes(settings: Settings, example: Pair?) -> Html {
  worked: Html = if example is some(pair) { worked_example(pair) } else { "" }
  second_row = answers_top + row_spacing + if example is none { 0 } else { caption_height }
  "{pair_boxes(settings.pairs)}{worked}{forgery_boxes(settings.forgeries, second_row)}"
}

fn pair_boxes(pairs: Int) -> List<Html> {
  var parts: List<Html> = [answer_heading("Pairs", answers_top)]
  for column in 0..pairs {
    left = column_left(column)
    parts.push(answer_box(left, answers_top))
    parts.push(
      "<text x='{left + 114}' y='{answers_top + 59}' font-size='42' text-anchor='middle'>+</text>"
    )
    parts.push(answer_box(left + partner_offset, answers_top))
  }

  parts
}

fn forgery_boxes(forgeries: Int, top: Int) -> Html {
  if forgeries == 0 { return "" }
  boxes = List.filled_by(forgeries, column => answer_box(column_left(column), top))
  "{answer_heading("Forgeries", top)}{boxes}"
}

fn column_left(column: Int) -> Int { first_box_left + column_spacing * column }

// Fills in the first two boxes, and says so just below them.
fn worked_example(pair: Pair) -> Html {
  middle = first_box_left + answer_size / 2
  """
    <g font-size="56" font-weight="bold" text-anchor="middle">
    <text x="{middle}" y="{answers_top + 64}">{letter(pair.earlier)}</text>
    <text x="{middle + partner_offset}" y="{answers_top + 64}">{letter(pair.later)}</text></g>
    <text x="{first_box_left}" y="{answers_top + answer_size + 35}" font-size="35">One pair is done for you.</text>

    """
}

fn answer_heading(words: Str, top: Int) -> Html {
  "<text y='{top + 58}' font-size='38' font-weight='bold'>{words}</text>\n"
}

fn answer_box(left: Int, top: Int) -> Html {
  """
    <rect class="answer" x="{left}" y="{top}" width="{answer_size}" height="{answer_size}" rx="12" fill="none" stroke="{page.faint_ink}" stroke-width="3"/>

    """
}

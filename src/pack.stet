// A graded pack of sheets for a class, no two of which have the same answers.
import ./answers { Answers }
import ./forgery { Level }
import ./puzzle { ForgeryCount, PairCount }
import ./sheet { Recipe, Sheet }

// A sheet's number has two digits in the names of its files.
const most_sheets = 99

pub type SheetCount = Int where 0 <= it <= most_sheets

pub data Order {
  easy: SheetCount,
  medium: SheetCount,
  hard: SheetCount,
  pairs: PairCount,
  forgeries: ForgeryCount,
  first_seed: u32,
} where forgeries <= pairs

pub type Refusal = no_sheets | too_many_sheets | too_few_answers(Int)

pub fn Refusal.message(self) -> LogLine {
  match self {
    :no_sheets => "--pack needs at least one sheet from --easy, --medium or --hard"
    :too_many_sheets => "a pack can have at most {most_sheets} sheets"
    :too_few_answers(most) => "with so few pairs and forgeries, at most {most} of a pack's sheets can have different answers"
  }
}

fn Order.size(self) -> Int { @easy + @medium + @hard }

// An order that's over both limits is told the lower one.
fn Order.refusal(self) -> Refusal? {
  possible = answers.possible(@pairs, @forgeries)
  if @size() == 0 { return :no_sheets }
  if @size() <= min(possible, most_sheets) { return none }
  if possible < most_sheets { :too_few_answers(possible) } else { :too_many_sheets }
}

fn Order.level_at(self, index: Int) -> Level {
  if index < @easy { :easy } else if index < @easy + @medium { :medium } else { :hard }
}

// The sheets are in the order of their numbers, which start at 1.
pub type Pack { pub readonly sheets: List<Sheet> }

// Tries each seed in turn for the next sheet, and passes over one whose answers are taken.
pub fn Pack.new(order: Order) -> Pack {
  if order.refusal() is some(reason) { fail reason }

  var sheets = List<Sheet>(), seed = order.first_seed
  while sheets.size < order.size() {
    level = order.level_at(sheets.size)
    made = Sheet(Recipe { seed, level, pairs: order.pairs, forgeries: order.forgeries })
    solved = Answers(made.puzzle)
    if sheets.all(earlier => Answers(earlier.puzzle) != solved) { sheets.push(made) }
    seed = seed +% 1
  }

  Pack { sheets }
}

// Has a line for each sheet.
pub fn Pack.marking_list(self) -> Text {
  var lines = ""
  for index, made in @sheets {
    heading = "Sheet {index + 1}, {made.recipe.level.name}, seed {made.recipe.seed}"
    lines.add("{heading}: {Answers(made.puzzle).describe()}\n")
  }

  lines
}

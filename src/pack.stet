// A graded pack of sheets for a class, no two of which have the same answers.
import ./answers { Answers }
import ./forgery { Level }
import ./puzzle { are_partners }
import ./refusal { Refusal }
import ./sheet { Recipe, Settings, Sheet }

// A sheet's number has two digits in the names of its files.
const most_sheets = 99

pub type SheetCount = Int where 0 <= it <= most_sheets

pub data Order {
  easy: SheetCount,
  medium: SheetCount,
  hard: SheetCount,
  first_seed: u32,
  settings: Settings,
}

fn Order.size(self) -> Int { @easy + @medium + @hard }

// An order that's over both limits is told the lower one.
fn Order.refusal(self) -> Refusal? {
  possible = answers.possible(@settings.pairs, @settings.forgeries)
  if @size() == 0 { return :no_sheets }
  if @size() <= min(possible, most_sheets) { return none }
  if possible < most_sheets { :too_few_answers(possible) } else { :too_many_sheets(most_sheets) }
}

// A level only sets how close the forgeries are, so with none it's just a word in the footer.
pub fn Order.only_looks_graded(self) -> Bool {
  @settings.forgeries == 0 and [@easy, @medium, @hard].count(sheets => sheets > 0) > 1
}

fn Order.level_at(self, index: Int) -> Level {
  if index < @easy { :easy } else if index < @easy + @medium { :medium } else { :hard }
}

// Some two letters are a pair on one sheet and not on the other, so copying gives a wrong answer.
spec fn have_different_pairs(a: Sheet, b: Sheet) -> Bool {
  (first, second) = (a.puzzle.halves, b.puzzle.halves)
  first.size == second.size and any i in 0..first.size {
    any j in 0..first.size {
      are_partners(first[i], first[j]) != are_partners(second[i], second[j])
    }
  }
}

// The sheets are in the order of their numbers, which start at 1.
pub type Pack { pub readonly sheets: List<Sheet> }
  claim every later in 0..@sheets.size {
    every earlier in 0..later { have_different_pairs(@sheets[earlier], @sheets[later]) }
  }

// The sheet at `index` has the order's settings, and the easy ones come first and the hard ones
// last.
spec fn is_as_ordered(recipe: Recipe, index: Int, order: Order) -> Bool {
  recipe.settings == order.settings
    and (recipe.level == :easy) == (index < order.easy)
    and (recipe.level == :hard) == (index >= order.easy + order.medium)
    and if index == 0 { recipe.seed == order.first_seed }
}

// Tries each seed in turn for the next sheet, and passes over one whose answers are taken.
pub fn Pack.new(order: Order) -> Pack {
  spec size = order.easy + order.medium + order.hard
  spec possible = answers.possible(order.settings.pairs, order.settings.forgeries)
  claim succeeds == (1 <= size <= 99 and size <= possible)
  claim if succeeds {
    result.sheets.size == size
      and every index, made in result.sheets { is_as_ordered(made.recipe, index, order) }
  }

  if order.refusal() is some(reason) { fail reason }

  var sheets = List<Sheet>(), taken = List<Answers>(), seed = order.first_seed
  while sheets.size < order.size() {
    invariant sheets.size <= size and if sheets.is_empty() { seed == order.first_seed }
    invariant taken.size == sheets.size
      and every i in 0..sheets.size { taken[i].solves(sheets[i].puzzle) }

    made = Sheet(Recipe { seed, level: order.level_at(sheets.size), settings: order.settings })
    solved = Answers(made.puzzle)
    if not taken.has(solved) {
      prove every i in 0..sheets.size { have_different_pairs(sheets[i], made) } by {
        answers_tell_apart(sheets[i], taken[i], made, solved)
      }

      sheets.push(made)
      taken.push(solved)
    }

    seed = seed +% 1
  }

  Pack { sheets }
}

// The forgeries are the letters that are left over, so answers can only differ if their pairs do.
proof fn answers_tell_apart(a: Sheet, of_a: Answers, b: Sheet, of_b: Answers) {
  require a.recipe.settings.pairs == b.recipe.settings.pairs
  require a.recipe.settings.forgeries == b.recipe.settings.forgeries
  require of_a.solves(a.puzzle), of_b.solves(b.puzzle), of_a != of_b
  claim have_different_pairs(a, b)

  prove a.puzzle.halves.size == b.puzzle.halves.size
  prove any i in 0..of_a.partners.size { of_a.partners[i] != of_b.partners[i] }
}

// Has a line for each sheet.
pub fn Pack.marking_list(self) -> Text {
  var lines = ""
  for index, made in @sheets {
    heading = "Sheet {index + 1}, {made.recipe.level.name}, seed {made.recipe.seed}"
    lines.add("{heading}: {Answers(made.puzzle).describe()}\n")
  }

  lines
}

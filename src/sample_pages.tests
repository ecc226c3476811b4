// Makes sheets for the tests of the pages, and puts their pages through the printer.
import ./forgery { Level }
import ./key
import ./page { Paper }
import ./printer { Printout }
import ./puzzle { ForgeryCount, PairCount }
import ./sheet { Recipe, Settings, Sheet, settings_refusal }
import ./worksheet

// A sheet that a user could ask for, and the paper to print it on.
pub data Request {
  seed: u32,
  level: Level,
  pairs: PairCount,
  forgeries: ForgeryCount,
  paper: Paper,
} where settings_refusal(pairs, forgeries, has_example: false) is none

// One whose counts also allow an example.
pub type ExampleRequest = Request
  where settings_refusal(it.pairs, it.forgeries, has_example: true) is none

pub fn Request.sheet(self, has_example: Bool = false) -> Sheet {
  settings = Settings { pairs: @pairs, forgeries: @forgeries, has_example }
  Sheet(Recipe { seed: @seed, level: @level, settings })
}

pub fn print_worksheet(made: Sheet, paper: Paper, number: Int? = none) -> Printout {
  printer.print(worksheet.draw(made, paper, number))
}

pub fn print_key(made: Sheet, paper: Paper, number: Int? = none) -> Printout {
  printer.print(key.draw(made, paper, number))
}

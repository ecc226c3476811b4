// The command: reads the options, makes a sheet, and prints or saves it.
import cli
import io
import ./forgery { Level }
import ./page { Paper }
import ./puzzle { ForgeryCount, PairCount }
import ./sheet { Recipe, Sheet }
import ./worksheet

// Makes a worksheet of split tally sticks to match, as an SVG page.
data Options {
  out: cli.File?,            // save the worksheet here, in place of printing it
  level: Level = :medium,    // harder levels have closer forgeries
  pairs: PairCount = 5,      // how many sticks to split
  forgeries: ForgeryCount?,  // at most one for each pair (default: half of the pairs, rounded up)
  seed: u32?,                // make the same sheet again (default: a new one)
  paper: Paper = :a4,        // the size of the page
} where (forgeries else 0) <= pairs, "--forgeries can't be more than --pairs"

Options is cli.Cli {
  out as "-o --out FILE", level as "--level", paper as "--paper"
}

// A fresh seed has at most six digits, so that it's easy to type from a printed page.
fn Options.recipe(self) -> Recipe {
  Recipe {
    seed: @seed else u32(Random.below(1_000_000)),
    level: @level,
    pairs: @pairs,
    forgeries: @forgeries else @pairs.ceil_div(2),
  }
}

fn main() -> u8 {
  options = cli.read<Options>("split-sticks") catch e { return cli.report(e) }
  made = Sheet(options.recipe())
  io.save_or_print(options.out?.path(), add => add(worksheet.draw(made, options.paper))) catch e {
    return io.report(1, "split-sticks: {e}")
  }

  0
}

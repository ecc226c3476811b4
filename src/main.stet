// The command: reads the options, makes a sheet or a pack, and prints or saves it.
import cli
import io
import ./forgery { Level }
import ./pack { Order, Pack, SheetCount }
import ./pack_folder
import ./page { Paper }
import ./puzzle { ForgeryCount, PairCount }
import ./refusal { Refusal }
import ./sheet { Recipe, Sheet }
import ./sheet_files

// Makes a worksheet of split tally sticks to match, and its key, as SVG pages, or a pack of them.
data Options {
  out: cli.File?,            // save the worksheet here, in place of printing it
  key: cli.File?,            // save the answer key here
  level: Level?,             // harder levels have closer forgeries (default: medium)
  pairs: PairCount = 5,      // how many sticks to split
  forgeries: ForgeryCount?,  // at most one for each pair (default: half of the pairs, rounded up)
  seed: u32?,                // make the same sheet again (default: a new one)
  paper: Paper = :a4,        // the size of the page
  example: Bool,             // fill in one pair, to show how it's done
  pack: cli.File?,           // save a pack of different sheets in this new or empty folder
  easy: SheetCount?,         // how many easy sheets the pack has (default: 0)
  medium: SheetCount?,       // how many medium sheets the pack has (default: 0)
  hard: SheetCount?,         // how many hard sheets the pack has (default: 0)
}
  where (forgeries else 0) <= pairs, "--forgeries can't be more than --pairs",
    not example or pairs >= 2, "--example needs at least 2 pairs, so that one is left to match",
    not example or (forgeries else 0) < pairs,
    "--example needs fewer forgeries than pairs, so that it gives no forgery away",
    pack is none or out is none, "--out can't be used with --pack",
    pack is none or key is none, "--key can't be used with --pack",
    pack is none or level is none, "--level can't be used with --pack",
    pack is not none or (easy is none and medium is none and hard is none),
    "--easy, --medium and --hard need --pack"

Options is cli.Cli {
  out as "-o --out FILE",
  key as "-k --key FILE",
  level as "--level",
  paper as "--paper",
  pack as "--pack FOLDER"
}

// A fresh seed has at most six digits, so that it's easy to type from a printed page.
fn Options.recipe(self) -> Recipe {
  claim result.level == (@level else :medium) and result.pairs == @pairs
  claim result.forgeries == (@forgeries else (@pairs + 1) / 2)
  claim if @seed is some(seed) { result.seed == seed }
  claim result.has_example == @example

  Recipe {
    seed: @seed else u32(Random.below(1_000_000)),
    level: @level else :medium,
    pairs: @pairs,
    forgeries: @forgeries else @pairs.ceil_div(2),
    has_example: @example,
  }
}

// A pack's seed and counts have the same defaults as a single sheet's.
fn Options.order(self) -> Order {
  claim result.easy == (@easy else 0)
    and result.medium == (@medium else 0)
    and result.hard == (@hard else 0)
  claim result.pairs == @pairs and result.forgeries == (@forgeries else (@pairs + 1) / 2)
  claim if @seed is some(seed) { result.first_seed == seed }
  claim result.has_examples == @example

  Recipe { seed, pairs, forgeries, .. } = @recipe()
  Order {
    easy: @easy else 0,
    medium: @medium else 0,
    hard: @hard else 0,
    pairs,
    forgeries,
    first_seed: seed,
    has_examples: @example,
  }
}

fn write_pack(order: Order, paper: Paper, folder: Path) {
  claim before io.write_stdout(_) { pack_folder.save returned _ }
  claim before io.print_error(_) { pack_folder.save returned _ }

  made = Pack(order)
  pack_folder.save(made, paper, folder)
  io.write_stdout(made.marking_list())
  if order.only_looks_graded() {
    io.print_error("split-sticks: warning: without forgeries, the levels are equally hard")
  }
}

fn run(options: Options) {
  if options.pack is some(folder) {
    write_pack(options.order(), options.paper, folder.path())
  } else {
    made = Sheet(options.recipe())
    sheet_files.save(made, options.paper, options.out?.path(), options.key?.path())
  }
}

fn main() -> u8 {
  options = cli.read<Options>("split-sticks") catch e { return cli.report(e) }
  run(options) catch e {
    return match e {
      Refusal(reason) => cli.report(cli.invalid("split-sticks", reason.message()))
      io.Error(reason) => io.report(1, "split-sticks: {reason}")
    }
  }

  0
}

// The command: reads the options, makes a sheet or a pack, and prints or saves it.
import cli
import io
import ./forgery { Level }
import ./pack { Order, Pack, SheetCount }
import ./pack_folder
import ./page { Paper }
import ./puzzle { ForgeryCount, PairCount }
import ./refusal { Refusal }
import ./sheet { Recipe, Settings, Sheet }
import ./sheet_files

// Makes a worksheet of split tally sticks to match, and its key, as SVG pages, or a pack of them.
data Options {
  out: cli.File?,            // save the worksheet here, in place of printing it
  key: cli.File?,            // save the answer key here
  level: Level?,             // harder levels have closer forgeries (default: medium)
  pairs: PairCount = 5,      // how many sticks to split
  forgeries: ForgeryCount?,  // at most one for each pair (default: half of the pairs, rounded up)
  seed: u32?,                // make the same sheet again (default: a new one)
  paper: Paper = :a4,        // the size of the page
  has_example: Bool,         // fill in one pair, to show how it's done
  pack: cli.File?,           // save a pack of different sheets in this new or empty folder
  easy: SheetCount?,         // how many easy sheets the pack has (default: 0)
  medium: SheetCount?,       // how many medium sheets the pack has (default: 0)
  hard: SheetCount?,         // how many hard sheets the pack has (default: 0)
}

Options is cli.Cli {
  out as "-o --out FILE",
  key as "-k --key FILE",
  level as "--level",
  paper as "--paper",
  has_example as "--example",
  pack as "--pack FOLDER"
}

fn Options.settings(self) -> Settings {
  spec wanted = @forgeries else (@pairs + 1) / 2
  claim succeeds == (sheet.settings_refusal(@pairs, wanted, @has_example) is none)
  claim if succeeds {
    result.pairs == @pairs and result.forgeries == wanted and result.has_example == @has_example
  }

  forgeries: ForgeryCount = @forgeries else @pairs.ceil_div(2)
  if sheet.settings_refusal(@pairs, forgeries, @has_example) is some(reason) { fail reason }
  Settings { pairs: @pairs, forgeries, has_example: @has_example }
}

// Some options are only for a single sheet, and some only for a pack.
fn Options.misplaced_option(self) -> Refusal? {
  if @pack is none {
    if (@easy else @medium else @hard) is not none { return :sheet_counts_without_pack }
  } else {
    if @out is not none { return :not_for_a_pack("out") }
    if @key is not none { return :not_for_a_pack("key") }
    if @level is not none { return :not_for_a_pack("level") }
  }

  none
}

// A fresh seed has at most six digits, so that it's easy to type from a printed page.
fn Options.seed_or_fresh(self) -> u32 { @seed else u32(Random.below(1_000_000)) }

fn Options.recipe(self, settings: Settings) -> Recipe {
  claim result.level == (@level else :medium) and result.settings == settings
  claim if @seed is some(seed) { result.seed == seed }

  Recipe { seed: @seed_or_fresh(), level: @level else :medium, settings }
}

fn Options.order(self, settings: Settings) -> Order {
  claim result.easy == (@easy else 0)
    and result.medium == (@medium else 0)
    and result.hard == (@hard else 0)
  claim result.settings == settings
  claim if @seed is some(seed) { result.first_seed == seed }

  Order {
    easy: @easy else 0,
    medium: @medium else 0,
    hard: @hard else 0,
    first_seed: @seed_or_fresh(),
    settings,
  }
}

fn write_pack(order: Order, paper: Paper, folder: Path) {
  claim before io.write_stdout(_) { pack_folder.save returned _ }
  claim before io.print_error(_) { pack_folder.save returned _ }

  made = Pack(order)
  pack_folder.save(made, paper, folder)
  io.write_stdout(made.marking_list())
  if order.only_looks_graded() {
    io.print_error("split-sticks: warning: without forgeries, the levels are equally hard")
  }
}

fn run(options: Options) {
  settings = options.settings()
  if options.misplaced_option() is some(reason) { fail reason }

  if options.pack is some(folder) {
    write_pack(options.order(settings), options.paper, folder.path())
  } else {
    made = Sheet(options.recipe(settings))
    sheet_files.save(made, options.paper, options.out?.path(), options.key?.path())
  }
}

pub fn main() -> u8 {
  options = cli.read<Options>("split-sticks") catch e { return cli.report(e) }
  run(options) catch e {
    return match e {
      Refusal(reason) => cli.report(cli.invalid("split-sticks", reason.message()))
      io.Error(reason) => io.report(1, "split-sticks: {reason}")
    }
  }

  0
}

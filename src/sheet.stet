// Everything that's decided about one sheet. The worksheet and its key are both drawn from this.
import markup
import random
import ./carving { some_notch_differs }
import ./forgery { Level }
import ./puzzle { ForgeryCount, Pair, PairCount, Puzzle, forged_count, true_count }
import ./refusal { Refusal }
import ./scatter { Area, Placement }
import ./wood { Grain }

// What a sheet has on it. All of a pack's sheets have the same settings.
pub data Settings { pairs: PairCount, forgeries: ForgeryCount, has_example: Bool = false }
  where settings_refusal(pairs, forgeries, has_example) is none

// Why no sheet can have these settings. If they break several rules, this gives the first.
pub fn settings_refusal(pairs: PairCount, forgeries: ForgeryCount, has_example: Bool) -> Refusal? {
  if forgeries > pairs { return :more_forgeries_than_pairs }
  if has_example and pairs < 2 { return :example_leaves_no_pair }
  if has_example and forgeries == pairs { return :example_gives_forgery_away }
  none
}

// All that's needed to make a sheet again.
pub data Recipe { seed: u32, level: Level, settings: Settings }

// The part of the worksheet that the halves are scattered over.
pub const play_area = Area { width: 1900, height: 1900 }

pub type Sheet {
  pub readonly recipe: Recipe,
  pub readonly puzzle: Puzzle,
  pub readonly placements: List<Placement>,
  pub readonly example: Pair?,  // the pair that's done for the solver
  grains: List<Grain>,
}
  // The pages print the recipe's level and counts, so the puzzle has to have them.
  claim @puzzle.level == @recipe.level
  claim true_count(@puzzle.halves) == 2 * @recipe.settings.pairs
  claim forged_count(@puzzle.halves) == @recipe.settings.forgeries

  // Each half has a placement, a letter and its stick's grain.
  claim @placements.size == @puzzle.halves.size
  claim @puzzle.halves.size <= letters.size
  claim every half in @puzzle.halves { 0 <= half.stick < @grains.size }

  // There's an example just when the recipe asks for one, and it's a true pair that leaves another.
  claim (@example is not none) == @recipe.settings.has_example
  claim if @example is some(pair) { pair.is_true(@puzzle.halves) and @recipe.settings.pairs >= 2 }

  // No forgery copies the example.
  claim if @example is some(pair) {
    every half in @puzzle.halves {
      half.mistake is none or half.stick != @puzzle.halves[pair.earlier].stick
    }
  }

pub fn Sheet.new(recipe: Recipe) -> Sheet {
  claim result.recipe == recipe

  Settings { pairs, forgeries, has_example } = recipe.settings
  var rng = random.new(recipe.seed)
  dealt = Puzzle.random(edit rng, recipe.level, pairs, forgeries)
  placements = scatter.scatter(edit rng, dealt.halves.size, play_area)
  grains = List.filled_by(pairs, _ => Grain.random(edit rng))
  example = if has_example { dealt.unforged_pair() } else { none }
  Sheet { recipe, puzzle: dealt, placements, example, grains }
}

// Asking for an example changes no half, letter, place or grain.
pub proof fn example_keeps_the_puzzle(plain: Recipe, worked: Recipe) {
  require plain == Recipe { ..worked, settings: Settings { ..worked.settings, has_example: false } }

  claim if Sheet(plain) returns a and Sheet(worked) returns b {
    a.puzzle == b.puzzle and a.placements == b.placements and a.grains == b.grains
  }
}

// To a solver, no forgery looks like either half of the example: a notch is at least 5 mm out.
pub proof fn example_gives_no_forgery_away(made: Sheet) {
  claim if made.example is some(pair) {
    every half in made.puzzle.halves {
      if half.mistake is not none {
        some_notch_differs(half.carving, made.puzzle.halves[pair.earlier].carving, 50)
          and some_notch_differs(half.carving, made.puzzle.halves[pair.later].carving, 50)
      }
    }
  }
}

// I, O and Q are left out, since they're easily mistaken in a child's writing.
const letters = "ABCDEFGHJKLMNPRSTU"

pub fn letter(index: Int) -> Str { letters[index..index + 1] }

// Draws the half at `index` with its letter, for a page on which it's turned by `degrees`. A
// forgery gets the grain of the stick that it copies. `id` is as for `wood.draw_half`.
pub fn Sheet.draw_half(self, index: Int, id: Int, degrees: Int) -> Html {
  half = @puzzle.halves[index]
  body = wood.draw_half(id, half.side, half.carving, @grains[half.stick])
  "{body}{wood.draw_letter(letter(index), half.side, degrees)}"
}

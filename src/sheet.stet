// Everything that's decided about one sheet. The worksheet and its key are both drawn from this.
import markup
import random
import ./forgery { Level }
import ./puzzle { ForgeryCount, PairCount, Puzzle }
import ./scatter { Area, Placement }
import ./wood { Grain }

pub data Recipe { seed: u32, level: Level, pairs: PairCount, forgeries: ForgeryCount }
  where forgeries <= pairs

// The part of the worksheet that the halves are scattered over.
pub const play_area = Area { width: 1900, height: 1900 }

// There's a placement for each half, and a grain for each stick.
pub type Sheet {
  pub readonly recipe: Recipe,
  pub readonly puzzle: Puzzle,
  pub readonly placements: List<Placement>,
  grains: List<Grain>,
}

pub fn Sheet.new(recipe: Recipe) -> Sheet {
  claim result.recipe == recipe and result.puzzle.level == recipe.level

  var rng = random.new(recipe.seed)
  dealt = Puzzle.random(edit rng, recipe.level, recipe.pairs, recipe.forgeries)
  placements = scatter.scatter(edit rng, dealt.halves.size, play_area)
  grains = List.filled_by(recipe.pairs, _ => Grain.random(edit rng))
  Sheet { recipe, puzzle: dealt, placements, grains }
}

// I, O and Q are left out, since they're easily mistaken in a child's writing.
const letters = "ABCDEFGHJKLMNPRSTU"

pub fn letter(index: Int) -> Str { letters[index..index + 1] }

// Draws the half at `index` with its letter, for a page on which it's turned by `degrees`. A
// forgery gets the grain of the stick that it copies. `id` is as for `wood.draw_half`.
pub fn Sheet.draw_half(self, index: Int, id: Int, degrees: Int) -> Html {
  half = @puzzle.halves[index]
  body = wood.draw_half(id, half.side, half.carving, @grains[half.stick])
  "{body}{wood.draw_letter(letter(index), half.side, degrees)}"
}

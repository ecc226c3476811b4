const usual = Order {
  easy: 0,
  medium: 0,
  hard: 0,
  first_seed: 0,
  settings: Settings { pairs: 5, forgeries: 3 },
}

test "a seed is passed over if an earlier sheet has its answers, even at another level" {
  settings = Settings { pairs: 1, forgeries: 1 }
  order = Order { ..usual, easy: 2, hard: 1, first_seed: 10, settings }
  expect Pack(order).marking_list() == """
    Sheet 1, easy, seed 10: A+C; forged: B
    Sheet 2, easy, seed 11: B+C; forged: A
    Sheet 3, hard, seed 26: A+B; forged: C

    """
}

test "seed 0 follows the largest seed" {
  made = Pack(Order { ..usual, easy: 3, first_seed: 4294967294 })
  expect made.sheets.map(one => one.recipe.seed) == [4294967294, 4294967295, 0]
}

test "a pack has 1 to 99 sheets" {
  expect Pack(usual) fails Refusal.no_sheets
  expect Pack(Order { ..usual, easy: 33, medium: 33, hard: 34 }) fails Refusal.too_many_sheets(99)
  expect Pack(Order { ..usual, hard: 1 }).sheets.size == 1
}

test "a pack may use up all of the possible answers, but can't be larger" {
  (pairs, forgeries, most) =
    each((1, 0, 1), (1, 1, 3), (2, 0, 3), (2, 1, 15), (2, 2, 45), (3, 0, 15))
  settings = Settings { pairs, forgeries }
  order = Order { ..usual, medium: most / 2, hard: most - most / 2, settings }
  expect Pack(order).sheets.size == most
  expect Order { ..order, easy: 1 }.refusal() == :too_few_answers(most)
  expect Order { ..order, easy: 99 }.refusal() == :too_few_answers(most)
}

// A slow model of Pack.new. Each sheet takes the next seed whose answers no earlier sheet has, and
// answers are compared by their pairs of letters alone.
fn recipes_by_hand(order: Order) -> List<Recipe> {
  levels = List.filled(order.easy, Level.easy)
    + List.filled(order.medium, Level.medium)
    + List.filled(order.hard, Level.hard)
  var recipes = List<Recipe>(), taken = Set<Text>()
  for level in levels {
    var seed = if recipes.last() is some(last) { Int(last.seed) + 1 } else { Int(order.first_seed) }
    loop {
      recipe = Recipe { seed: u32(seed % 4294967296), level, settings: order.settings }
      pairs = pairs_in(Sheet(recipe))
      if not taken.has(pairs) {
        taken.add(pairs)
        recipes.push(recipe)
        break
      }

      seed += 1
    }
  }

  recipes
}

fn pairs_in(made: Sheet) -> Text {
  var pairs = ""
  for second, b in made.puzzle.halves {
    for first, a in made.puzzle.halves[..second] {
      if a.stick == b.stick and a.mistake is none and b.mistake is none {
        pairs.add("{first}+{second} ")
      }
    }
  }

  pairs
}

// Small sheets are the ones whose answers often repeat.
type Few = Int where 0 <= it <= 4

test "each sheet takes the first further seed with new answers" (
  easy: Few,
  medium: Few,
  hard: Few,
  has_forgery: Bool,
  first_seed: u32,
) {
  (pairs, forgeries) = if has_forgery { (2, 1) } else { (3, 0) }
  order = Order { easy, medium, hard, first_seed, settings: Settings { pairs, forgeries } }
  made = Pack(order) catch _ {
    expect easy + medium + hard == 0
    return
  }

  expect made.sheets.map(one => one.recipe) == recipes_by_hand(order)

  with_example = Settings { pairs, forgeries, has_example: true }
  expect Pack(Order { ..order, settings: with_example }).sheets.map(one => one.recipe)
    == made.sheets.map(one => Recipe { ..one.recipe, settings: with_example })
}

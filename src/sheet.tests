test "an example is a true pair, which has no forgery" {
  pairs = each(2..=6)
  settings = Settings { pairs, forgeries: each(0..pairs), has_example: true }
  made = Sheet(Recipe { seed: u32(each(1..=3)), level: :easy, settings })
  Pair { earlier, later } = made.example else panic("an example was asked for")
  halves = made.puzzle.halves
  expect earlier < later and puzzle.fits(halves[earlier], halves[later])
  expect halves.count(half => half.stick == halves[earlier].stick) == 2
}

test "an example changes nothing else about a sheet" (seed: u32, level: Level) {
  recipe = Recipe { seed, level, settings: Settings { pairs: 3, forgeries: 2 } }
  made = Sheet(Recipe { ..recipe, settings: Settings { ..recipe.settings, has_example: true } })
  expect Sheet { ..made, recipe, example: none } == Sheet(recipe)
}

test "whatever an example's letters are, any of the others may be the forgery" {
  settings = Settings { pairs: 2, forgeries: 1, has_example: true }
  var seen = Set<(Int, Int, Int?)>()
  for seed in 0..300 {
    made = Sheet(Recipe { seed: u32(seed), level: :easy, settings })
    Pair { earlier, later } = made.example else panic("an example was asked for")
    seen.add((earlier, later, made.puzzle.halves.find_where(half => half.mistake is not none)))
  }

  // Five letters make ten pairs, and each leaves three letters.
  expect seen.size == 10 * 3
}

import random
import ./forgery { Level }
import ./reader
import ./sample_pages { Request, print_worksheet }
import ./sheet { Recipe, Settings, Sheet }

test "pairs and forgeries are listed in alphabetical order, and forgeries only if there are any" {
  expect Answers { partners: [none, 2, 1, 5, none, 3] }.describe() == "B+C D+F; forged: A E"
  expect Answers { partners: [3, 2, 1, 0] }.describe() == "A+D B+C"
}

test "a known sheet has the answers that its key shows" {
  made = Sheet(Recipe { seed: 1826, level: :hard, settings: Settings { pairs: 3, forgeries: 3 } })
  expect Answers(made.puzzle).describe() == "C+G D+E F+H; forged: A B J"
}

test "the answers are those of someone who solves the worksheet" (request: Request) {
  made = request.sheet()
  pieces = reader.pieces_in(print_worksheet(made, request.paper).shapes)
  var pairs = List<Text>(), forged = List<Text>()
  for piece in pieces {
    partners = pieces.filter(other => reader.are_partners(piece, other))
    if partners.is_empty() { forged.push(piece.letter) }
    for other in partners {
      pairs.push_unique([piece.letter, other.letter].sorted().join("+"))
    }
  }

  (listed_pairs, listed_forged) = Answers(made.puzzle).describe().cut_text("; forged: ")
  expect listed_pairs == pairs.sorted().join(" ")
  expect (listed_forged else "") == forged.sorted().join(" ")
}

fn factorial(n: Int) -> Int {
  if n == 0 { 1 } else { n * factorial(n - 1) }
}

test "the possible answers are the orders of the letters, less those that only swap like halves" {
  pairs = each(1..=6)
  forgeries = each(0..=pairs)
  expect possible(pairs, forgeries) * factorial(forgeries) * factorial(pairs) * 2.pow(pairs)
    == factorial(2 * pairs + forgeries)
}

// These are all the sizes with few enough answers for a pack to use up most of them. If one answer
// never came up, the search for a pack that needs it would never end.
test "a small sheet has just the possible answers, and each comes up at every level" {
  (pairs, forgeries, count) = each(
    (1, 0, 1),
    (1, 1, 3),
    (2, 0, 3),
    (2, 1, 15),
    (2, 2, 45),
    (3, 0, 15),
    (3, 1, 105),
    (4, 0, 105),
  )
  level = each(Level.all)
  var seen = Set<Text>()
  for seed in 0..10 * count {
    var rng = random.new(u32(seed))
    seen.add(Answers(Puzzle.random(edit rng, level, pairs, forgeries)).describe())
  }

  expect seen.size == count and possible(pairs, forgeries) == count
}

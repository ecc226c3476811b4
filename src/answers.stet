// What a solver should write on a sheet: which letters pair up, and which are forged.
import ./puzzle { ForgeryCount, PairCount, Puzzle, are_partners }
import ./sheet { letter }

// For each half in the order of the letters, the position of its partner. A forgery has none.
pub data Answers { partners: List<Int?> }

// Two letters are given as a pair just when their halves are partners, and a letter is given as
// forged just when its half is.
pub spec fn Answers.solves(self, dealt: Puzzle) -> Bool {
  halves = dealt.halves
  @partners.size == halves.size and every i in 0..halves.size {
    (@partners[i] is none) == (halves[i].mistake is not none)
      and (if @partners[i] is some(j) { 0 <= j < halves.size })
      and every j in 0..halves.size { (@partners[i] == j) == are_partners(halves[i], halves[j]) }
  }
}

pub fn Answers.new(dealt: Puzzle) -> Answers {
  claim result.solves(dealt)

  Answers { partners: List.filled_by(dealt.halves.size, index => dealt.partner_of(index)) }
}

// As in "B+C D+F; forged: A E".
pub fn Answers.describe(self) -> Text {
  var pairs = List<Text>(), forged = List<Text>()
  for index, partner in @partners {
    if partner is some(other) {
      if index < other { pairs.push("{letter(index)}+{letter(other)}") }
    } else {
      forged.push(letter(index))
    }
  }

  if forged.is_empty() { pairs.join(" ") } else { "{pairs.join(" ")}; forged: {forged.join(" ")}" }
}

// How many different answers a sheet of this size can have.
pub fn possible(pairs: PairCount, forgeries: ForgeryCount) -> Int {
  // The pairs pick their letters in turn, and the order that they pick in makes no difference.
  var ways = 1
  for pair in 1..=pairs {
    letters_left = forgeries + 2 * pair
    ways = ways * (letters_left * (letters_left - 1) / 2) / pair
  }

  ways
}

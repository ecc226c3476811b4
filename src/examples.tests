// A carving with round numbers, for tests that are worked out by hand.
import arrays
import ./carving { Bend, Carving, Notch }

pub fn plain_carving() -> Carving {
  Carving {
    notches: [
      Notch { start: 150, end: 180 },
      Notch { start: 300, end: 350 },
      Notch { start: 400, end: 420 },
      Notch { start: 600, end: 640 },
    ],
    split: arrays.filled_by(index => Bend {
      x: 150 + 70 * index,
      y: if index % 2 == 0 { 20 } else { -20 },
    }),
  }
}

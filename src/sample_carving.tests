// A carving with round numbers, for tests that are worked out by hand.
import ./carving { Bend, Carving, Notch }

pub fn plain_carving() -> Carving {
  Carving {
    notches: [
      Notch { start: 150, end: 180 },
      Notch { start: 300, end: 350 },
      Notch { start: 400, end: 420 },
      Notch { start: 600, end: 640 },
    ],
    split: [
      Bend { x: 150, y: 20 },
      Bend { x: 220, y: -20 },
      Bend { x: 290, y: 20 },
      Bend { x: 360, y: -20 },
      Bend { x: 430, y: 20 },
      Bend { x: 500, y: -20 },
      Bend { x: 570, y: 20 },
      Bend { x: 640, y: -20 },
    ],
  }
}

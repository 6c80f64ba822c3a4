// A way to finish each shift, found by searching over all aims.
import ./aim { Aim }

pub data Move { sack: Int, aim: Aim }

fn move(sack: Int, lean: Int, power: Int) -> Move { Move { sack, aim: Aim { lean, power } } }

pub const all: List<List<Move>> = [
  [move(0, -62, 76), move(1, 20, 112)],
  [move(0, 20, 102), move(1, 14, 94), move(2, 18, 90)],
  [move(0, -54, 78), move(0, -94, 58), move(1, -46, 114), move(1, -92, 58)],
  [move(0, 22, 88), move(1, 2, 78), move(2, -42, 118)],
  [move(0, 0, 82)],
  [
    move(0, -94, 34), move(1, -28, 88), move(2, -2, 98), move(3, -22, 56), move(4, 16, 88),
    move(5, -10, 124),
  ],
]

// A way to finish each shift, found by searching over all aims.
import ./aim { Aim }

pub data Move { sack: Int, aim: Aim }

fn move(sack: Int, lean: Int, power: Int) -> Move { Move { sack, aim: Aim { lean, power } } }

pub const all: List<List<Move>> = [
  [move(0, -62, 76), move(1, 20, 112)],
  [move(0, 20, 102), move(1, 14, 94), move(2, 18, 90)],
  [move(0, -54, 78), move(0, -94, 58), move(1, -46, 114), move(1, -92, 58)],
  [move(0, 22, 88), move(1, 2, 78), move(2, -42, 118)],
  [move(0, 0, 82)],
  [
    move(0, -94, 34), move(1, -28, 88), move(2, -2, 98), move(3, -22, 56), move(4, 16, 88),
    move(5, -10, 124),
  ],
]

// The same, for a player who digs every pocket before the first throw.
pub const after_digging_all: List<List<Move>> = [
  [move(0, -60, 78), move(1, 20, 112)],
  [move(0, 16, 86), move(1, 16, 86), move(2, 16, 86)],
  [move(0, -56, 76), move(0, -80, 56), move(1, -36, 104), move(1, -88, 58)],
  [move(0, 12, 82), move(1, -4, 84), move(2, -40, 116)],
  [move(0, 4, 80)],
  [move(0, -76, 20), move(1, -36, 74), move(2, 8, 94), move(3, -8, 62), move(4, 20, 88), move(5, -16, 122)],
]

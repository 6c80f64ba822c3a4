// A way to finish each shift, found by searching over all aims, as slow/search.stet does.
import ./aim { Aim }
import ./bore { Spot }
import ./crew { Miner }
import ./game { Game }
import ./samples { spot }

pub data Move { sack: Int, aim: Aim }

fn move(sack: Int, lean: Int, power: Int) -> Move { Move { sack, aim: Aim { lean, power } } }

// The known throws that other tests use too. Each is named for its thrower's sack and its catcher.
pub const bos_ice_to_ada = Aim { lean: -62, power: 76 }
pub const daras_opal_to_cruz = Aim { lean: -62, power: 115 }
pub const adas_ice_to_eli = Aim { lean: 56, power: 62 }

pub const all: List<List<Move>> = [
  [move(0, -62, 76), move(1, 20, 112)],
  [move(0, 20, 102), move(1, 14, 94), move(2, 18, 90)],
  [move(0, -54, 78), move(0, -94, 58), move(1, -46, 114), move(1, -92, 58)],
  [move(0, 22, 88), move(1, 2, 78), move(2, -42, 118)],
  [move(0, 0, 82)],
  [
    move(0, -94, 34), move(1, -28, 88), move(2, -2, 98), move(3, -22, 56), move(4, 16, 88),
    move(5, -10, 124),
  ],
  [move(0, -62, 115)],
  [move(0, 56, 62), move(1, 65, 164)],
]

// The same, for a player who digs every pocket before the first throw.
pub const after_digging_all: List<List<Move>> = [
  [move(0, -60, 78), move(1, 20, 112)],
  [move(0, 16, 86), move(1, 16, 86), move(2, 16, 86)],
  [move(0, -56, 76), move(0, -80, 56), move(1, -36, 104), move(1, -88, 58)],
  [move(0, 12, 82), move(1, -4, 84), move(2, -40, 116)],
  [move(0, 4, 80)],
  [
    move(0, -76, 20), move(1, -36, 74), move(2, 8, 94), move(3, -8, 62), move(4, 20, 88),
    move(5, -16, 122),
  ],
  [move(0, -62, 115)],
  [move(0, 56, 62), move(1, 65, 164)],
]

pub const under_cruz = spot(80, -10)
pub const tunnel: List<Spot> = [spot(16, -35), spot(10, -18), spot(-3, 15), spot(-6, 36)]

// The moves for a shift with a drill begin with every pocket dug, and with its bores drilled.
pub fn prepare(edit game: Game) {
  bores: List<Spot> = match game.shift.title {
    "Lighten the load" => [under_cruz]
    "Straight through" => tunnel
    else => return
  }

  for sack in 0..game.sacks.size { game.dig(sack) }
  for bore in bores { game.drill(bore) }
}

pub data Pass { thrower: Miner, aim: Aim }

fn pass(thrower: Miner, lean: Int, power: Int) -> Pass {
  Pass { thrower, aim: Aim { lean, power } }
}

// For each shift with no drill, enough throws to get any sack where it's wanted, whatever has been
// dug. They were picked from every fourth angle and every second speed. If a change leaves a sack
// with no route, search those for its holder again.
pub const passes: List<List<Pass>> = [
  [pass(:ada, -28, 96), pass(:bo, -80, 92)],
  [pass(:fen, -24, 80), pass(:fen, -16, 92), pass(:fen, 4, 88)],
  [
    pass(:ada, -100, 56), pass(:ada, -80, 80), pass(:bo, -76, 90), pass(:cruz, -100, 52),
    pass(:dara, -100, 60), pass(:eli, -52, 108), pass(:fen, -68, 84),
  ],
  [
    pass(:ada, 84, 64), pass(:bo, 68, 48), pass(:bo, 80, 70), pass(:cruz, -32, 102),
    pass(:cruz, -24, 96), pass(:dara, 16, 80), pass(:dara, 84, 80), pass(:fen, -32, 128),
    pass(:fen, 96, 36),
  ],
  [pass(:ada, -28, 114)],
  [
    pass(:ada, -48, 62), pass(:ada, -44, 66), pass(:ada, -40, 62), pass(:ada, -32, 64),
    pass(:ada, -32, 74), pass(:ada, -28, 94), pass(:ada, -24, 64), pass(:ada, -24, 78),
    pass(:ada, -20, 100), pass(:ada, 0, 94), pass(:bo, -96, 98), pass(:bo, -80, 94),
    pass(:bo, -72, 68), pass(:bo, -72, 76), pass(:bo, -68, 66), pass(:bo, -68, 80),
    pass(:bo, -68, 86), pass(:bo, -56, 84), pass(:cruz, -4, 76), pass(:cruz, 8, 88),
    pass(:cruz, 12, 86), pass(:cruz, 12, 92), pass(:cruz, 28, 90), pass(:cruz, 56, 98),
    pass(:dara, -100, 30), pass(:dara, -92, 38), pass(:dara, -72, 58), pass(:dara, -64, 62),
    pass(:dara, -64, 74), pass(:dara, -56, 62), pass(:dara, -56, 74), pass(:dara, -56, 78),
    pass(:dara, -28, 100), pass(:eli, -56, 90), pass(:eli, -44, 120), pass(:fen, 8, 96),
    pass(:fen, 12, 90), pass(:fen, 16, 82),
  ],
]

// A way to finish each shift, found by searching over all aims, as slow/search.stet does.
import ./aim { Aim }
import ./bore { Spot }
import ./crew { Miner }
import ./game { Game }
import ./samples { spot }
import ./shifts { Site }

// A throw of the sack that comes from this site, by whoever has it.
pub data Move { site: Site, aim: Aim }
pub data Pass { thrower: Miner, aim: Aim }

pub data Solution {
  title: Text,
  // On a shift with a drill, the moves begin with every pocket dug, and with these bores drilled.
  bores: List<Spot> = [],
  // For a player who digs each pocket as it's needed.
  moves: List<Move>,
  // For a player who digs every pocket before the first throw.
  after_digging_all: List<Move>,
  // On a shift with no drill, enough throws to get any sack where it's wanted, whatever has been
  // dug. They were picked from every fourth angle and every second speed. If a change leaves a sack
  // with no route, search those for its holder again.
  passes: List<Pass> = [],
}

pub fn solution_to(title: Str) -> Solution {
  all.first_where(it => it.title == title) else panic("{title} has no known solution")
}

// Does the digging and drilling that a shift's moves begin with, if there is any.
pub fn prepare(edit game: Game) {
  bores = solution_to(game.shift.title).bores
  if bores.is_empty() { return }
  for sack in 0..game.sacks.size { game.dig(sack) }
  for bore in bores { game.drill(bore) }
}

// The parts of the solutions that other tests use too. A throw is named for who makes it, with
// what, and who catches it.
pub const bos_ice_to_ada = Aim { lean: -62, power: 76 }
pub const bos_ice_to_ada_with_all_dug = Aim { lean: -60, power: 78 }
pub const adas_gold_to_bo = Aim { lean: 20, power: 112 }
pub const fens_deep_ice_to_ada = Aim { lean: 20, power: 102 }
pub const bos_opal_to_ada = Aim { lean: -54, power: 78 }
pub const bos_opal_to_ada_with_all_dug = Aim { lean: -56, power: 76 }
pub const adas_opal_to_fen = Aim { lean: -94, power: 58 }
pub const adas_gold_round_to_bo = Aim { lean: 0, power: 82 }
pub const daras_opal_to_cruz = Aim { lean: -62, power: 115 }
pub const adas_ice_to_eli = Aim { lean: 56, power: 62 }
pub const elis_gold_to_ada = Aim { lean: 65, power: 164 }
pub const under_cruz = spot(80, -10)
pub const tunnel: List<Spot> = [spot(16, -35), spot(10, -18), spot(-3, 15), spot(-6, 36)]

fn aim_of(lean: Int, power: Int) -> Aim { Aim { lean, power } }

fn move(site: Site, aim: Aim) -> Move { Move { site, aim } }

fn pass(thrower: Miner, lean: Int, power: Int) -> Pass {
  Pass { thrower, aim: aim_of(lean, power) }
}

pub const all: List<Solution> = [
  Solution {
    title: "First toss",
    moves: [move(:bo_deep, bos_ice_to_ada), move(:ada_deep, adas_gold_to_bo)],
    after_digging_all: [
      move(:bo_deep, bos_ice_to_ada_with_all_dug),
      move(:ada_deep, adas_gold_to_bo),
    ],
    passes: [pass(:ada, -28, 96), pass(:bo, -80, 92)],
  },
  Solution {
    title: "Hollow ground",
    moves: [
      move(:fen_deep, fens_deep_ice_to_ada),
      move(:fen_cliff, aim_of(14, 94)),
      move(:fen_far, aim_of(18, 90)),
    ],
    after_digging_all: [
      move(:fen_deep, aim_of(16, 86)), move(:fen_cliff, aim_of(16, 86)),
      move(:fen_far, aim_of(16, 86)),
    ],
    passes: [pass(:fen, -24, 80), pass(:fen, -16, 92), pass(:fen, 4, 88)],
  },
  Solution {
    title: "Handle with care",
    moves: [
      move(:bo_cliff, bos_opal_to_ada),
      move(:bo_cliff, adas_opal_to_fen),
      move(:eli_deep, aim_of(-46, 114)),
      move(:eli_deep, aim_of(-92, 58)),
    ],
    after_digging_all: [
      move(:bo_cliff, bos_opal_to_ada_with_all_dug),
      move(:bo_cliff, aim_of(-80, 56)),
      move(:eli_deep, aim_of(-36, 104)),
      move(:eli_deep, aim_of(-88, 58)),
    ],
    passes: [
      pass(:ada, -100, 56), pass(:ada, -80, 80), pass(:bo, -76, 90), pass(:cruz, -100, 52),
      pass(:dara, -100, 60), pass(:eli, -52, 108), pass(:fen, -68, 84),
    ],
  },
  Solution {
    title: "Backspin",
    moves: [
      move(:dara_deep, aim_of(22, 88)), move(:fen_cliff, aim_of(2, 78)),
      move(:cruz_deep, aim_of(-42, 118)),
    ],
    after_digging_all: [
      move(:dara_deep, aim_of(12, 82)), move(:fen_cliff, aim_of(-4, 84)),
      move(:cruz_deep, aim_of(-40, 116)),
    ],
    passes: [
      pass(:ada, 84, 64), pass(:bo, 68, 48), pass(:bo, 80, 70), pass(:cruz, -32, 102),
      pass(:cruz, -24, 96), pass(:dara, 16, 80), pass(:dara, 84, 80), pass(:fen, -32, 128),
      pass(:fen, 96, 36),
    ],
  },
  Solution {
    title: "The long way round",
    moves: [move(:ada_deep, adas_gold_round_to_bo)],
    after_digging_all: [move(:ada_deep, aim_of(4, 80))],
    passes: [pass(:ada, -28, 114)],
  },
  Solution {
    title: "Last freighter out",
    moves: [
      move(:dara_deep, aim_of(-94, 34)), move(:bo_deep, aim_of(-28, 88)),
      move(:ada_cliff, aim_of(-2, 98)), move(:fen_deep, aim_of(-22, 56)),
      move(:cruz_deep, aim_of(16, 88)), move(:eli_deep, aim_of(-10, 124)),
    ],
    after_digging_all: [
      move(:dara_deep, aim_of(-76, 20)), move(:bo_deep, aim_of(-36, 74)),
      move(:ada_cliff, aim_of(8, 94)), move(:fen_deep, aim_of(-8, 62)),
      move(:cruz_deep, aim_of(20, 88)), move(:eli_deep, aim_of(-16, 122)),
    ],
    passes: [
      pass(:ada, -48, 62), pass(:ada, -44, 66), pass(:ada, -40, 62), pass(:ada, -32, 64),
      pass(:ada, -32, 74), pass(:ada, -28, 94), pass(:ada, -24, 64), pass(:ada, -24, 78),
      pass(:ada, -20, 100), pass(:ada, 0, 94), pass(:bo, -96, 98), pass(:bo, -80, 94),
      pass(:bo, -72, 68), pass(:bo, -72, 76), pass(:bo, -68, 66), pass(:bo, -68, 80),
      pass(:bo, -68, 86), pass(:bo, -56, 84), pass(:cruz, -4, 76), pass(:cruz, 8, 88),
      pass(:cruz, 12, 86), pass(:cruz, 12, 92), pass(:cruz, 28, 90), pass(:cruz, 56, 98),
      pass(:dara, -100, 30), pass(:dara, -92, 38), pass(:dara, -72, 58), pass(:dara, -64, 62),
      pass(:dara, -64, 74), pass(:dara, -56, 62), pass(:dara, -56, 74), pass(:dara, -56, 78),
      pass(:dara, -28, 100), pass(:eli, -56, 90), pass(:eli, -44, 120), pass(:fen, 8, 96),
      pass(:fen, 12, 90), pass(:fen, 16, 82),
    ],
  },
  Solution {
    title: "Lighten the load",
    bores: [under_cruz],
    moves: [move(:dara_deep, daras_opal_to_cruz)],
    after_digging_all: [move(:dara_deep, daras_opal_to_cruz)],
  },
  Solution {
    title: "Straight through",
    bores: tunnel,
    moves: [move(:ada_deep, adas_ice_to_eli), move(:eli_deep, elis_gold_to_ada)],
    after_digging_all: [move(:ada_deep, adas_ice_to_eli), move(:eli_deep, elis_gold_to_ada)],
  },
]

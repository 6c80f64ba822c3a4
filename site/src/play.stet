// The state of play, and everything that the player can do to it.
import ./crew { Miner }
import ./game { Game }
import ./shifts

pub var game = Game(shifts.all[0])

// The miner whose point of view is shown.
pub var miner = Miner.bo

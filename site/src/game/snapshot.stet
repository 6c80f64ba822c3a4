// The record that's kept of a game, and restoring a game from one.
part of game

// All that a game has to be restored from. The rock isn't here, since it follows from the sacks and
// the bores. One that was kept before there was drilling has no list of bores.
pub data Snapshot {
  spin: F64,
  sacks: List<Sack>,
  throws: Size,
  misses: Size,
  bores: List<Spot> = [],
}

pub Snapshot is Json

// While a sack is in the air, this is the game just before that throw, which can be made again.
pub fn Game.snapshot(self) -> Snapshot {
  claim identical(result.spin, @shift.spin) and result.misses == @misses and result.bores == @bores
  claim result.throws == if @airborne is none { @throws } else { @throws - 1 }
  claim result.sacks.size == @sacks.size and every i, sack in @sacks {
    match @airborne {
      some(airborne) if sack == :flying => result.sacks[i] == :held(airborne.flight.throw.thrower)
      else => result.sacks[i] == sack
    }
  }

  var sacks = @sacks, throws = @throws
  if @airborne is some(Airborne { sack, flight }) {
    sacks[sack] = :held(flight.throw.thrower)
    throws -= 1
  }

  Snapshot { spin: @shift.spin, sacks, throws, misses: @misses, bores: @bores }
}

// It's none if the snapshot breaks the rules of this shift.
pub fn Game.restore(shift: Shift, snapshot: Snapshot) -> Game? {
  claim if result is some(game) {
    (game.sacks, game.throws, game.misses) == (snapshot.sacks, snapshot.throws, snapshot.misses)
      and game.bores == snapshot.bores
      and game.airborne is none
      and identical(game.shift, Shift { ..shift, spin: snapshot.spin })
      and (shift.orders.is_empty() or game.shift.spin == shift.spin)
  }

  if not snapshot.is_possible_in(shift) { return none }
  Snapshot { spin, sacks, throws, misses, bores } = snapshot
  rock = rock_left_by(shift, sacks, bores)
  Game { shift: Shift { ..shift, spin }, rock, sacks, bores, throws, misses }
}

fn Snapshot.is_possible_in(self, shift: Shift) -> Bool {
  has_right_spin = if shift.is_free_play() { @spin.abs() <= max_spin } else { @spin == shift.spin }
  if not has_right_spin or @sacks.size != shift.pockets.size { return false }

  // Ore is never put back where a bore is, so a spot that was allowed when it was drilled still is.
  if @bores.size > shift.max_bores { return false }
  if @bores.any(bore => refusal_among(shift, @sacks, bore) is not none) { return false }

  // Each miss took a throw, and so did each sack that has left the miner who dug it.
  var fewest_throws: Int = @misses
  for i, sack in @sacks {
    if sack == :buried or sack == :held(shift.pockets[i].site.miner) { continue }
    if not @could_have_caught(i, shift) { return false }
    fewest_throws += 1
  }

  @throws >= fewest_throws
}

// Whether a catch could have left this sack where it is.
fn Snapshot.could_have_caught(self, sack: Int, shift: Shift) -> Bool {
  ore = shift.pockets[sack].ore
  match @sacks[sack] {
    :held(miner) => {
      for i, order in shift.orders {
        if order == Order { miner, ore } and not @sacks.has(:delivered(i)) { return false }
      }

      shift.crew.has(miner)
    }
    :delivered(order) =>
      shift.orders.get(order)?.ore == ore and @sacks.find(:delivered(order)) == sack
    :buried | :flying => false
  }
}

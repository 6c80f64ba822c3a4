// The moves, which are the only ways to change a game. One that isn't allowed changes nothing.
part of game

pub fn Game.dig(edit self, sack: Int) {
  claim @throws == old @throws and @bores == old @bores
  claim every order: Int { @is_filled(order) == (old self).is_filled(order) }

  // The sack goes to whoever works its pocket, and no other sack moves.
  claim if old @airborne is none and old @sacks.get(sack) == :buried {
    @sacks[sack] == :held(@shift.pockets[sack].site.miner) and moves_only(old self, self, sack)
  } else {
    identical(self, old self)
  }

  if not @can_dig(sack) { return }
  site = @shift.pockets[sack].site
  @rock = rock_with(@rock, site.hollow())
  @sacks[sack] = :held(site.miner)
}

pub fn Game.put_back(edit self, sack: Int) {
  // It's no throw, and it leaves the bores, the forecast's length and every other sack alone.
  claim identical(self, Game { ..old self, rock: @rock, sacks: @sacks })
  claim moves_only(old self, self, sack)
  claim every order: Int { @is_filled(order) == (old self).is_filled(order) }
  claim if old @airborne is none and can_be_buried(old self, sack) {
    @sacks[sack] == :buried and @can_dig(sack)
  } else {
    identical(self, old self)
  }

  if @airborne is not none or @holder_of(sack) is none { return }
  if @hindrance_to(sack) is not none { return }
  @sacks[sack] = :buried
  @rock = rock_left_by(@shift, @sacks, @bores)
}

pub fn Game.drill(edit self, spot: Spot) {
  // It's no throw, it moves no sack, and it leaves the forecast's length alone.
  claim identical(self, Game { ..old self, rock: @rock, bores: @bores })
  spec has_room = old @airborne is none and old @bores.size < old @shift.max_bores
  claim if has_room and is_harmless(spot, @shift, @sacks) {
    @bores == old @bores + [spot]
  } else {
    identical(self, old self)
  }

  if not @can_drill(spot) { return }
  @rock = rock_with(@rock, spot.hollow())
  @bores.push(spot)
}

// A bore has the number of its place in `bores`.
pub fn Game.fill_in(edit self, bore: Int) {
  claim identical(self, Game { ..old self, rock: @rock, bores: @bores })
  claim if old @airborne is none and 0 <= bore < old @bores.size {
    @bores == old @bores[..bore] + old @bores[bore + 1..]
  } else {
    identical(self, old self)
  }

  if @airborne is not none or @bores.get(bore) is none { return }
  _ = @bores.remove(bore)
  @rock = rock_left_by(@shift, @sacks, @bores)
}

pub fn Game.set_spin(edit self, spin: F64) {
  // Only the spin changes, and just when it's free play and the sky is clear.
  claim identical(self, Game { ..old self, shift: Shift { ..old @shift, spin: @shift.spin } })
  claim if @shift.orders.is_empty() and @airborne is none {
    identical(@shift.spin, spin)
  } else {
    identical(self, old self)
  }

  if @shift.is_free_play() and @airborne is none { @shift.spin = spin }
}

pub fn Game.throw(edit self, sack: Int, aim: Aim) {
  // The sack flies exactly as it was forecast to, and counts as one throw.
  claim match (old self).forecast(sack, aim) {
    some(flight) =>
      identical(@airborne, some(Airborne { sack, flight })) and @throws == old @throws + 1
    none => identical(self, old self)
  }

  claim every order: Int { @is_filled(order) == (old self).is_filled(order) }
  claim moves_only(old self, self, sack) and identical(@rock, old @rock)
  claim @bores == old @bores

  flight = @forecast(sack, aim) else return
  @airborne = Airborne { sack, flight }
  @sacks[sack] = :flying
  @throws += 1
}

// Ends the flight. A sack that nobody catches is fetched back to its thrower.
pub fn Game.land(edit self) {
  spec before = old self

  // One landing fills at most one order, and a sack that has filled one stays with it.
  claim every a: Int {
    every b: Int {
      a == b or not (fills(before, self, a) and fills(before, self, b))
    }
  }

  claim every i, earlier in before.sacks {
    if earlier is :delivered(_) { @sacks[i] == earlier }
  }

  // It fills an order when, and only when, a miner safely catches ore that they were waiting for.
  claim every i, order in @shift.orders {
    if fills(before, self, i) { is_safe_delivery(before, order) }
  }

  claim every i, order in @shift.orders {
    if is_safe_delivery(before, order) and not before.is_filled(i) {
      any j, other in @shift.orders { other == order and fills(before, self, j) }
    }
  }

  // The sack ends up with its catcher, or else with its thrower, and nothing else moves.
  claim @airborne is none and identical(@rock, before.rock) and @throws == before.throws
  claim @bores == before.bores
  claim match before.airborne {
    some(Airborne { sack, flight }) => moves_only(before, self, sack) and match flight.ending {
      :caught(miner) => has_sack(self, miner, sack)
      :crashed | :adrift => @sacks[sack] == :held(flight.throw.thrower)
    }
    none => identical(self, before)
  }

  Airborne { sack, flight } = @airborne else return
  ore = @ore_of(sack)
  place: Sack = match flight.ending {
    :caught(miner) => if @find_open(Order { miner, ore }) is some(order) {
      :delivered(order)
    } else {
      :held(miner)
    }
    :crashed | :adrift => :held(flight.throw.thrower)
  }

  // These shorten the proof that only a safe catch fills an order.
  prove if flight.ending is :caught(miner) { is_safe_delivery(before, Order { miner, ore }) }
  prove if place is :delivered(order) { is_safe_delivery(before, @shift.orders[order]) }

  if flight.ending is not :caught(_) { @misses += 1 }
  if place is :delivered(_) { @misses = 0 }
  @sacks[sack] = place
  @airborne = none
}

fn Game.find_open(self, wanted: Order) -> Int? {
  for i, order in @shift.orders {
    if order == wanted and not @is_filled(i) { return i }
  }

  none
}

// The rock is made in two ways. `the_sacks_and_bores_decide_the_rock` proves that they pull alike
// and are solid alike, but they don't look alike, since the hollows' rims are painted in order. A
// new hollow goes last, so that its rim lies over its neighbors', and theirs stay as they were.
fn rock_with(rock: Rock, hollow: Hollow) -> Rock { Rock(rock.hollows + [hollow]) }

// A hollow doesn't say what made it, and a snapshot has none. So when rock comes back, or a game is
// restored, the hollows are listed afresh from the bores and the sacks.
fn rock_left_by(shift: Shift, sacks: [Sack], bores: [Spot]) -> Rock {
  var hollows = bores.map(bore => bore.hollow())
  for i, sack in sacks {
    if sack != :buried { hollows.push(shift.pockets[i].site.hollow()) }
  }

  Rock(hollows)
}

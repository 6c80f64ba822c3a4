// The rules that take several moves or two games to state, and the terms that the claims in
// game.stet use. The page runs none of this.
part of game

// Putting a sack back and digging it straight out again leaves every throw flying as it did.
pub proof fn digging_undoes_putting_back(game: Game, sack: Int, thrown: Int, aim: Aim) {
  require game.holder_of(sack) is not none

  spec after = after_putting_back_and_digging(game, sack)
  claim identical(after.forecast(thrown, aim), game.forecast(thrown, aim))
  claim identical(after, Game { ..game, rock: after.rock })

  if game.forecast(thrown, aim) is some(flight) {
    same_hollows_fly_alike(game.rock, after.rock, flight.throw)
  }
}

fn after_putting_back_and_digging(take game: Game, sack: Int) -> Game {
  game.put_back(sack)
  game.dig(sack)
  game
}

// After drilling, a throw flies exactly as it was previewed.
pub proof fn the_preview_comes_true(game: Game, spot: Spot, sack: Int, aim: Aim) {
  claim if game.preview(spot, sack, aim) is some(flight) {
    identical(after_drilling_and_throwing(game, spot, sack, aim).airborne, some(Airborne {
      sack,
      flight,
    }))
  }
}

fn after_drilling_and_throwing(take game: Game, spot: Spot, sack: Int, aim: Aim) -> Game {
  game.drill(spot)
  game.throw(sack, aim)
  game
}

// A miss never costs the player their progress: every sack is where it was before the throw.
pub proof fn a_miss_loses_nothing(game: Game, sack: Int, aim: Aim) {
  claim if game.forecast(sack, aim) is some(flight) and flight.ending is not :caught(_) {
    after_throw(game, sack, aim).sacks == game.sacks
  }
}

fn after_throw(take game: Game, sack: Int, aim: Aim) -> Game {
  game.throw(sack, aim)
  game.land()
  game
}

// Gravity and crashes don't depend on the order of digging and drilling, or on what was filled in.
// So a restored game has the rock that it had before.
pub proof fn the_sacks_and_bores_decide_the_rock(a: Game, b: Game, point: Vector) {
  require a.shift.pockets == b.shift.pockets
  require every i, sack in a.sacks { (sack == :buried) == (b.sacks[i] == :buried) }
  require (every bore in a.bores { b.bores.has(bore) })
    and every bore in b.bores { a.bores.has(bore) }

  claim identical(a.rock.pull_at(point), b.rock.pull_at(point))
  claim a.rock.is_solid_at(point) == b.rock.is_solid_at(point)

  same_hollows_pull_alike(a.rock, b.rock, point)
}

spec fn is_harmless(bore: Spot, shift: Shift, sacks: [Sack]) -> Bool {
  peanut.contains(bore.center())
    and (every miner in shift.crew { not is_under(bore, miner) })
    and every i, pocket in shift.pockets {
      sacks.get(i) != :buried or not overlaps(bore, pocket.site.hollow())
    }
}

spec fn can_be_buried(game: Game, sack: Int) -> Bool {
  pocket = game.shift.pockets.get(sack) else return false
  game.sacks[sack] == :held(pocket.site.miner)
    and every bore in game.bores { not overlaps(bore, pocket.site.hollow()) }
}

spec fn moves_only(before: Game, after: Game, sack: Int) -> Bool {
  identical(after.shift, before.shift)
    and every i, earlier in before.sacks { i == sack or after.sacks.get(i) == earlier }
}

// The miner is holding the sack, or it has filled an order of theirs.
spec fn has_sack(game: Game, miner: Miner, sack: Int) -> Bool {
  match game.sacks.get(sack) {
    some(:held(holder)) => holder == miner
    some(:delivered(order)) => game.shift.orders.get(order)?.miner == miner
    else => false
  }
}

spec fn fills(before: Game, after: Game, order: Int) -> Bool {
  after.is_filled(order) and not before.is_filled(order)
}

spec fn is_safe_delivery(game: Game, order: Order) -> Bool {
  Airborne { sack, flight } = game.airborne else return false
  game.ore_of(sack) == order.ore
    and flight.ending == :caught(order.miner)
    and (flight.landing().position - order.miner.stance().hands).length() <= reach
    and flight.landing().velocity.length() < order.ore.safe_speed
}

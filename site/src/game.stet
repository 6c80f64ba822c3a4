// One shift in progress: what it holds, what's always true of it, and what can be asked of it. The
// moves that change it are in game/moves.stet.
import json { Json }
import ./aim { Aim }
import ./bore { Refusal, Spot, is_under, overlaps }
import ./crew { Miner, reach }
import ./flight { Flight, Throw, fly, same_hollows_fly_alike }
import ./peanut
import ./plane { Vector }
import ./rock { Hollow, Rock, same_hollows_pull_alike }
import ./shifts { Order, Ore, Shift, max_spin }

// These are parts of this module, so that no other module needs a way to make or change a Game.
part game/moves, game/proofs, game/snapshot

// Each miss teaches the crew this much more of the next flight.
const forecast_per_miss = 3.0

// A sack has the number of the pocket that it comes from. It's only ever in one place.
pub type Sack = buried | held(Miner) | flying | delivered(order: Int)
pub Sack is Json

pub data Airborne { sack: Int, flight: Flight }

pub type Game {
  pub readonly shift: Shift,
  pub readonly rock: Rock,
  pub readonly sacks: List<Sack>,
  pub readonly bores: List<Spot> = [],
  pub readonly airborne: Airborne? = none,
  pub readonly throws: Int = 0,
  misses: Int = 0,  // These are counted since the last order was filled.
}
  claim @sacks.size == @shift.pockets.size
  // A sack only fills an order for its own ore, and no order takes two sacks.
  claim every i, sack in @sacks {
    if sack is :delivered(order) {
      0 <= order < @shift.orders.size
        and @shift.orders[order].ore == @shift.pockets[i].ore
        and every j, other in @sacks { j == i or other != sack }
    }
  }
  // Every sack and every bore has left its hollow in the rock, and there are no other hollows.
  claim every i, sack in @sacks {
    sack == :buried
      or any hollow in @rock.hollows { identical(hollow, @shift.pockets[i].site.hollow()) }
  }
  claim every bore in @bores {
    any hollow in @rock.hollows { identical(hollow, bore.hollow()) }
  }
  claim every hollow in @rock.hollows {
    (any bore in @bores { identical(hollow, bore.hollow()) }) or any i, sack in @sacks {
      sack != :buried and identical(hollow, @shift.pockets[i].site.hollow())
    }
  }
  // There are never too many bores, and none is off the rock, in buried ore or under the crew.
  claim @bores.size <= @shift.max_bores
  claim every bore in @bores { is_harmless(bore, @shift, @sacks) }
  // The sack in the air is flying over the rock as it is now, with its own ore's safe speed.
  claim if @airborne is some(airborne) {
    0 <= airborne.sack < @sacks.size
      and @sacks[airborne.sack] == :flying
      and airborne.flight.throw.safe_speed == @shift.pockets[airborne.sack].ore.safe_speed
      and identical(airborne.flight, fly(@rock, airborne.flight.throw))
  }
  // No other sack is flying, so none is left in the air for good.
  claim every i, sack in @sacks { sack != :flying or @airborne?.sack == i }
  // It was thrown by one of this shift's crew, among that crew and at this shift's spin.
  claim if @airborne is some(airborne) {
    @shift.crew.has(airborne.flight.throw.thrower)
      and airborne.flight.throw.crew == @shift.crew
      and identical(airborne.flight.throw.spin, @shift.spin)
  }
  // Nobody who is off the shift ever has a sack, or is about to catch one.
  claim every sack in @sacks {
    if sack is :held(miner) { @shift.crew.has(miner) }
  }
  claim if @airborne is some(airborne) and airborne.flight.ending is :caught(miner) {
    @shift.crew.has(miner)
  }

pub fn Game.new(take shift: Shift) -> Game {
  claim identical(result.shift, shift) and every sack in result.sacks { sack == :buried }
  claim result.throws == 0 and result.bores.is_empty()

  sacks = List.filled(shift.pockets.size, Sack.buried)
  Game { shift, rock: Rock([]), sacks }
}

pub fn Game.ore_of(self, sack: Int) -> Ore { @shift.pockets[sack].ore }

pub fn Game.holder_of(self, sack: Int) -> Miner? {
  if @sacks.get(sack) is some(:held(miner)) { miner } else { none }
}

pub fn Game.is_filled(self, order: Int) -> Bool { @sacks.has(:delivered(order)) }

pub fn Game.open_orders(self) -> List<Order> {
  var open = List<Order>()
  for i, order in @shift.orders {
    if not @is_filled(i) { open.push(order) }
  }

  open
}

pub fn Game.is_finished(self) -> Bool {
  spec count = @shift.orders.size
  claim result == (count > 0 and every order in 0..count { @sacks.has(:delivered(order)) })

  not @shift.is_free_play() and @open_orders().is_empty()
}

pub fn Game.forecast_time(self) -> F64 { @shift.forecast + F64(@misses) * forecast_per_miss }

// Nobody digs while a sack is in the air, since its flight has already been worked out.
pub fn Game.can_dig(self, sack: Int) -> Bool { @airborne is none and @sacks.get(sack) == :buried }

// Why a sack that someone is holding can't be put back.
pub type Hindrance = dug_by(Miner) | bore_in_the_way(Int)

pub fn Hindrance.reason(self) -> Text {
  match self {
    :dug_by(miner) => "Only {miner.title} can put that back."
    :bore_in_the_way(bore) => "Bore {bore + 1} is in the way. Fill it in first."
  }
}

// A bore may be drilled where ore has been dug, and burying the ore there again would spoil it.
pub fn Game.hindrance_to(self, sack: Int) -> Hindrance? {
  require 0 <= sack < @sacks.size

  spec pocket = @shift.pockets[sack].site
  spec is_with_digger = @sacks[sack] == :held(pocket.miner)
  claim match result {
    some(:dug_by(miner)) => not is_with_digger and miner == pocket.miner
    some(:bore_in_the_way(bore)) =>
      is_with_digger and 0 <= bore < @bores.size and overlaps(@bores[bore], pocket.hollow())
    none => can_be_buried(self, sack)
  }

  site = @shift.pockets[sack].site
  if @holder_of(sack) != site.miner { return :dug_by(site.miner) }
  :bore_in_the_way(try @bores.find_where(bore => bore.spoils(site.hollow())))
}

pub fn Game.bores_left(self) -> Int { @shift.max_bores - @bores.size }

pub fn Game.refusal_at(self, spot: Spot) -> Refusal? {
  spec is_on_rock = peanut.contains(spot.center())
  spec spoils_ore = any i, pocket in @shift.pockets {
    @sacks[i] == :buried and overlaps(spot, pocket.site.hollow())
  }

  claim match result {
    some(:off_the_rock) => not is_on_rock
    some(:spoils_ore) => is_on_rock and spoils_ore
    some(:undermines(miner)) =>
      is_on_rock and not spoils_ore and @shift.crew.has(miner) and is_under(spot, miner)
    none => is_harmless(spot, @shift, @sacks)
  }

  refusal_among(@shift, @sacks, spot)
}

fn refusal_among(shift: Shift, sacks: [Sack], spot: Spot) -> Refusal? {
  claim (result is none) == is_harmless(spot, shift, sacks)

  spot.refusal(buried_pockets(shift, sacks), shift.crew)
}

fn buried_pockets(shift: Shift, sacks: [Sack]) -> List<Hollow> {
  claim every i, pocket in shift.pockets {
    sacks.get(i) != :buried or any hollow in result { identical(hollow, pocket.site.hollow()) }
  }

  claim every hollow in result {
    any i, pocket in shift.pockets {
      sacks.get(i) == :buried and identical(hollow, pocket.site.hollow())
    }
  }

  var buried = List<Hollow>()
  for i, pocket in shift.pockets {
    if sacks[i] == :buried { buried.push(pocket.site.hollow()) }
  }

  buried
}

fn Game.can_drill(self, spot: Spot) -> Bool {
  @airborne is none and @bores_left() > 0 and @refusal_at(spot) is none
}

// How a sack would fly after drilling at a spot. It's none if that can't be drilled.
pub fn Game.preview(self, spot: Spot, sack: Int, aim: Aim) -> Flight? {
  spec can_be_drilled = @bores.size < @shift.max_bores and is_harmless(spot, @shift, @sacks)
  claim (result is not none) == (can_be_drilled and @forecast(sack, aim) is not none)

  if not @can_drill(spot) { return none }
  after_drilling(self, spot).forecast(sack, aim)
}

fn after_drilling(take game: Game, spot: Spot) -> Game {
  game.drill(spot)
  game
}

// How a sack would fly. It's none unless someone is holding that sack and the sky is clear.
pub fn Game.forecast(self, sack: Int, aim: Aim) -> Flight? {
  claim (result is none) == (@airborne is not none or @sacks.get(sack) is not some(:held(_)))
  claim if result is some(flight) {
    @sacks[sack] == :held(flight.throw.thrower)
      and flight.throw.aim == aim
      and flight.throw.safe_speed == @shift.pockets[sack].ore.safe_speed
      and flight.throw.crew == @shift.crew
      and identical(flight.throw.spin, @shift.spin)
      and identical(flight, fly(@rock, flight.throw))
  }

  if @airborne is not none { return none }
  thrower = try @holder_of(sack)
  safe_speed = @ore_of(sack).safe_speed
  fly(@rock, Throw { thrower, aim, safe_speed, spin: @shift.spin, crew: @shift.crew })
}

// One shift in progress: digging, putting back, drilling, throwing, and filling orders.
import json { Json }
import ./aim { Aim }
import ./bore { Refusal, Spot, is_under, overlaps }
import ./crew { Miner, reach }
import ./flight { Flight, Throw, fly, same_hollows_fly_alike }
import ./peanut
import ./plane { Vector }
import ./rock { Hollow, Rock, same_hollows_pull_alike }
import ./shifts { Order, Ore, Shift, max_spin }

// Each miss teaches the crew this much more of the next flight.
const forecast_per_miss = 3.0

// A sack has the number of the pocket that it comes from. It's only ever in one place.
pub type Sack = buried | held(Miner) | flying | delivered(order: Int)
pub Sack is Json

pub data Airborne { sack: Int, flight: Flight }

pub type Game {
  pub readonly shift: Shift,
  pub readonly rock: Rock,
  pub readonly sacks: List<Sack>,
  pub readonly bores: List<Spot> = [],
  pub readonly airborne: Airborne? = none,
  pub readonly throws: Int = 0,
  misses: Int = 0,  // These are counted since the last order was filled.
}
  claim @sacks.size == @shift.pockets.size
  // A sack only fills an order for its own ore, and no order takes two sacks.
  claim every i, sack in @sacks {
    if sack is :delivered(order) {
      0 <= order < @shift.orders.size
        and @shift.orders[order].ore == @shift.pockets[i].ore
        and every j, other in @sacks { j == i or other != sack }
    }
  }
  // Every sack and every bore has left its hollow in the rock, and there are no other hollows.
  claim every i, sack in @sacks {
    sack == :buried
      or any hollow in @rock.hollows { identical(hollow, @shift.pockets[i].site.hollow()) }
  }
  claim every bore in @bores {
    any hollow in @rock.hollows { identical(hollow, bore.hollow()) }
  }
  claim every hollow in @rock.hollows {
    (any bore in @bores { identical(hollow, bore.hollow()) }) or any i, sack in @sacks {
      sack != :buried and identical(hollow, @shift.pockets[i].site.hollow())
    }
  }
  // There are never too many bores, and none is off the rock, in buried ore or under the crew.
  claim @bores.size <= @shift.max_bores
  claim every bore in @bores { is_harmless(bore, @shift, @sacks) }
  // The sack in the air is flying over the rock as it is now, with its own ore's safe speed.
  claim if @airborne is some(airborne) {
    0 <= airborne.sack < @sacks.size
      and @sacks[airborne.sack] == :flying
      and airborne.flight.throw.safe_speed == @shift.pockets[airborne.sack].ore.safe_speed
      and identical(airborne.flight, fly(@rock, airborne.flight.throw))
  }
  // No other sack is flying, so none is left in the air for good.
  claim every i, sack in @sacks { sack != :flying or @airborne?.sack == i }
  // It was thrown by one of this shift's crew, among that crew and at this shift's spin.
  claim if @airborne is some(airborne) {
    @shift.crew.has(airborne.flight.throw.thrower)
      and airborne.flight.throw.crew == @shift.crew
      and identical(airborne.flight.throw.spin, @shift.spin)
  }
  // Nobody who is off the shift ever has a sack, or is about to catch one.
  claim every sack in @sacks {
    if sack is :held(miner) { @shift.crew.has(miner) }
  }
  claim if @airborne is some(airborne) and airborne.flight.ending is :caught(miner) {
    @shift.crew.has(miner)
  }

spec fn is_harmless(bore: Spot, shift: Shift, sacks: [Sack]) -> Bool {
  peanut.contains(bore.center())
    and (every miner in shift.crew { not is_under(bore, miner) })
    and every i, pocket in shift.pockets {
      sacks.get(i) != :buried or not overlaps(bore, pocket.site.hollow())
    }
}

pub fn Game.new(take shift: Shift) -> Game {
  claim identical(result.shift, shift) and every sack in result.sacks { sack == :buried }
  claim result.throws == 0 and result.bores.is_empty()

  sacks = List.filled(shift.pockets.size, Sack.buried)
  Game { shift, rock: Rock([]), sacks }
}

pub fn Game.ore_of(self, sack: Int) -> Ore { @shift.pockets[sack].ore }

pub fn Game.holder_of(self, sack: Int) -> Miner? {
  if @sacks.get(sack) is some(:held(miner)) { miner } else { none }
}

pub fn Game.is_filled(self, order: Int) -> Bool { @sacks.has(:delivered(order)) }

pub fn Game.open_orders(self) -> List<Order> {
  var open = List<Order>()
  for i, order in @shift.orders {
    if not @is_filled(i) { open.push(order) }
  }

  open
}

pub fn Game.is_finished(self) -> Bool {
  spec count = @shift.orders.size
  claim result == (count > 0 and every order in 0..count { @sacks.has(:delivered(order)) })

  not @shift.is_free_play() and @open_orders().is_empty()
}

pub fn Game.forecast_time(self) -> F64 { @shift.forecast + F64(@misses) * forecast_per_miss }

pub fn Game.set_spin(edit self, spin: F64) {
  // Only the spin changes, and just when it's free play and the sky is clear.
  claim identical(self, Game { ..old self, shift: Shift { ..old @shift, spin: @shift.spin } })
  claim if @shift.orders.is_empty() and @airborne is none {
    identical(@shift.spin, spin)
  } else {
    identical(self, old self)
  }

  if @shift.is_free_play() and @airborne is none { @shift.spin = spin }
}

// Nobody digs while a sack is in the air, since its flight has already been worked out.
pub fn Game.can_dig(self, sack: Int) -> Bool { @airborne is none and @sacks.get(sack) == :buried }

pub fn Game.dig(edit self, sack: Int) {
  claim @throws == old @throws and @bores == old @bores
  claim every order: Int { @is_filled(order) == (old self).is_filled(order) }

  // The sack goes to whoever works its pocket, and no other sack moves.
  claim if old @airborne is none and old @sacks.get(sack) == :buried {
    @sacks[sack] == :held(@shift.pockets[sack].site.miner) and moves_only(old self, self, sack)
  } else {
    identical(self, old self)
  }

  if not @can_dig(sack) { return }
  site = @shift.pockets[sack].site
  @rock = Rock(@rock.hollows + [site.hollow()])
  @sacks[sack] = :held(site.miner)
}

// Why a sack that someone is holding can't be put back.
pub type Hindrance = dug_by(Miner) | bore_in_the_way(Int)

pub fn Hindrance.reason(self) -> Text {
  match self {
    :dug_by(miner) => "Only {miner.title} can put that back."
    :bore_in_the_way(bore) => "Bore {bore + 1} is in the way. Fill it in first."
  }
}

// A bore may be drilled where ore has been dug, and burying the ore there again would spoil it.
pub fn Game.hindrance_to(self, sack: Int) -> Hindrance? {
  require 0 <= sack < @sacks.size

  spec pocket = @shift.pockets[sack].site
  spec is_with_digger = @sacks[sack] == :held(pocket.miner)
  claim match result {
    some(:dug_by(miner)) => not is_with_digger and miner == pocket.miner
    some(:bore_in_the_way(bore)) =>
      is_with_digger and 0 <= bore < @bores.size and overlaps(@bores[bore], pocket.hollow())
    none => can_be_buried(self, sack)
  }

  site = @shift.pockets[sack].site
  if @holder_of(sack) != site.miner { return :dug_by(site.miner) }
  :bore_in_the_way(try @bores.find_where(bore => bore.spoils(site.hollow())))
}

spec fn can_be_buried(game: Game, sack: Int) -> Bool {
  pocket = game.shift.pockets.get(sack) else return false
  game.sacks[sack] == :held(pocket.site.miner)
    and every bore in game.bores { not overlaps(bore, pocket.site.hollow()) }
}

pub fn Game.put_back(edit self, sack: Int) {
  // It's no throw, and it leaves the bores, the forecast's length and every other sack alone.
  claim identical(self, Game { ..old self, rock: @rock, sacks: @sacks })
  claim moves_only(old self, self, sack)
  claim every order: Int { @is_filled(order) == (old self).is_filled(order) }
  claim if old @airborne is none and can_be_buried(old self, sack) {
    @sacks[sack] == :buried and @can_dig(sack)
  } else {
    identical(self, old self)
  }

  if @airborne is not none or @holder_of(sack) is none { return }
  if @hindrance_to(sack) is not none { return }
  @sacks[sack] = :buried
  @rock = rock_left_by(@shift, @sacks, @bores)
}

// Putting a sack back and digging it straight out again leaves every throw flying as it did.
pub proof fn digging_undoes_putting_back(game: Game, sack: Int, thrown: Int, aim: Aim) {
  require game.holder_of(sack) is not none

  spec after = after_putting_back_and_digging(game, sack)
  claim identical(after.forecast(thrown, aim), game.forecast(thrown, aim))
  claim identical(after, Game { ..game, rock: after.rock })

  if game.forecast(thrown, aim) is some(flight) {
    same_hollows_fly_alike(game.rock, after.rock, flight.throw)
  }
}

fn after_putting_back_and_digging(take game: Game, sack: Int) -> Game {
  game.put_back(sack)
  game.dig(sack)
  game
}

pub fn Game.bores_left(self) -> Int { @shift.max_bores - @bores.size }

pub fn Game.refusal_at(self, spot: Spot) -> Refusal? {
  spec is_on_rock = peanut.contains(spot.center())
  spec spoils_ore = any i, pocket in @shift.pockets {
    @sacks[i] == :buried and overlaps(spot, pocket.site.hollow())
  }

  claim match result {
    some(:off_the_rock) => not is_on_rock
    some(:spoils_ore) => is_on_rock and spoils_ore
    some(:undermines(miner)) =>
      is_on_rock and not spoils_ore and @shift.crew.has(miner) and is_under(spot, miner)
    none => is_harmless(spot, @shift, @sacks)
  }

  refusal_among(@shift, @sacks, spot)
}

fn refusal_among(shift: Shift, sacks: [Sack], spot: Spot) -> Refusal? {
  claim (result is none) == is_harmless(spot, shift, sacks)

  spot.refusal(buried_pockets(shift, sacks), shift.crew)
}

fn buried_pockets(shift: Shift, sacks: [Sack]) -> List<Hollow> {
  claim every i, pocket in shift.pockets {
    sacks.get(i) != :buried or any hollow in result { identical(hollow, pocket.site.hollow()) }
  }

  claim every hollow in result {
    any i, pocket in shift.pockets {
      sacks.get(i) == :buried and identical(hollow, pocket.site.hollow())
    }
  }

  var buried = List<Hollow>()
  for i, pocket in shift.pockets {
    if sacks[i] == :buried { buried.push(pocket.site.hollow()) }
  }

  buried
}

fn Game.can_drill(self, spot: Spot) -> Bool {
  @airborne is none and @bores_left() > 0 and @refusal_at(spot) is none
}

pub fn Game.drill(edit self, spot: Spot) {
  // It's no throw, it moves no sack, and it leaves the forecast's length alone.
  claim identical(self, Game { ..old self, rock: @rock, bores: @bores })
  spec has_room = old @airborne is none and old @bores.size < old @shift.max_bores
  claim if has_room and is_harmless(spot, @shift, @sacks) {
    @bores == old @bores + [spot]
  } else {
    identical(self, old self)
  }

  if not @can_drill(spot) { return }
  @rock = Rock(@rock.hollows + [spot.hollow()])
  @bores.push(spot)
}

// A bore has the number of its place in `bores`.
pub fn Game.fill_in(edit self, bore: Int) {
  claim identical(self, Game { ..old self, rock: @rock, bores: @bores })
  claim if old @airborne is none and 0 <= bore < old @bores.size {
    @bores == old @bores[..bore] + old @bores[bore + 1..]
  } else {
    identical(self, old self)
  }

  if @airborne is not none or @bores.get(bore) is none { return }
  _ = @bores.remove(bore)
  @rock = rock_left_by(@shift, @sacks, @bores)
}

fn rock_left_by(shift: Shift, sacks: [Sack], bores: [Spot]) -> Rock {
  var hollows = bores.map(bore => bore.hollow())
  for i, sack in sacks {
    if sack != :buried { hollows.push(shift.pockets[i].site.hollow()) }
  }

  Rock(hollows)
}

// How a sack would fly after drilling at a spot. It's none if that can't be drilled.
pub fn Game.preview(self, spot: Spot, sack: Int, aim: Aim) -> Flight? {
  spec can_be_drilled = @bores.size < @shift.max_bores and is_harmless(spot, @shift, @sacks)
  claim (result is not none) == (can_be_drilled and @forecast(sack, aim) is not none)

  if not @can_drill(spot) { return none }
  after_drilling(self, spot).forecast(sack, aim)
}

fn after_drilling(take game: Game, spot: Spot) -> Game {
  game.drill(spot)
  game
}

// After drilling, a throw flies exactly as it was previewed.
pub proof fn the_preview_comes_true(game: Game, spot: Spot, sack: Int, aim: Aim) {
  claim if game.preview(spot, sack, aim) is some(flight) {
    identical(after_drilling_and_throwing(game, spot, sack, aim).airborne, some(Airborne {
      sack,
      flight,
    }))
  }
}

fn after_drilling_and_throwing(take game: Game, spot: Spot, sack: Int, aim: Aim) -> Game {
  game.drill(spot)
  game.throw(sack, aim)
  game
}

// How a sack would fly. It's none unless someone is holding that sack and the sky is clear.
pub fn Game.forecast(self, sack: Int, aim: Aim) -> Flight? {
  claim (result is none) == (@airborne is not none or @sacks.get(sack) is not some(:held(_)))
  claim if result is some(flight) {
    @sacks[sack] == :held(flight.throw.thrower)
      and flight.throw.aim == aim
      and flight.throw.safe_speed == @shift.pockets[sack].ore.safe_speed
      and flight.throw.crew == @shift.crew
      and identical(flight.throw.spin, @shift.spin)
      and identical(flight, fly(@rock, flight.throw))
  }

  if @airborne is not none { return none }
  thrower = try @holder_of(sack)
  safe_speed = @ore_of(sack).safe_speed
  fly(@rock, Throw { thrower, aim, safe_speed, spin: @shift.spin, crew: @shift.crew })
}

pub fn Game.throw(edit self, sack: Int, aim: Aim) {
  // The sack flies exactly as it was forecast to, and counts as one throw.
  claim match (old self).forecast(sack, aim) {
    some(flight) =>
      identical(@airborne, some(Airborne { sack, flight })) and @throws == old @throws + 1
    none => identical(self, old self)
  }

  claim every order: Int { @is_filled(order) == (old self).is_filled(order) }
  claim moves_only(old self, self, sack) and identical(@rock, old @rock)
  claim @bores == old @bores

  flight = @forecast(sack, aim) else return
  @airborne = Airborne { sack, flight }
  @sacks[sack] = :flying
  @throws += 1
}

// Ends the flight. A sack that nobody catches is fetched back to its thrower.
pub fn Game.land(edit self) {
  spec before = old self

  // One landing fills at most one order, and a sack that has filled one stays with it.
  claim every a: Int {
    every b: Int {
      a == b or not (fills(before, self, a) and fills(before, self, b))
    }
  }

  claim every i, earlier in before.sacks {
    if earlier is :delivered(_) { @sacks[i] == earlier }
  }

  // It fills an order when, and only when, a miner safely catches ore that they were waiting for.
  claim every i, order in @shift.orders {
    if fills(before, self, i) { is_safe_delivery(before, order) }
  }

  claim every i, order in @shift.orders {
    if is_safe_delivery(before, order) and not before.is_filled(i) {
      any j, other in @shift.orders { other == order and fills(before, self, j) }
    }
  }

  // The sack ends up with its catcher, or else with its thrower, and nothing else moves.
  claim @airborne is none and identical(@rock, before.rock) and @throws == before.throws
  claim @bores == before.bores
  claim match before.airborne {
    some(Airborne { sack, flight }) => moves_only(before, self, sack) and match flight.ending {
      :caught(miner) => has_sack(self, miner, sack)
      :crashed | :adrift => @sacks[sack] == :held(flight.throw.thrower)
    }
    none => identical(self, before)
  }

  Airborne { sack, flight } = @airborne else return
  ore = @ore_of(sack)
  place: Sack = match flight.ending {
    :caught(miner) => if @find_open(Order { miner, ore }) is some(order) {
      :delivered(order)
    } else {
      :held(miner)
    }
    :crashed | :adrift => :held(flight.throw.thrower)
  }

  // These shorten the proof that only a safe catch fills an order.
  prove if flight.ending is :caught(miner) { is_safe_delivery(before, Order { miner, ore }) }
  prove if place is :delivered(order) { is_safe_delivery(before, @shift.orders[order]) }

  if flight.ending is not :caught(_) { @misses += 1 }
  if place is :delivered(_) { @misses = 0 }
  @sacks[sack] = place
  @airborne = none
}

// A miss never costs the player their progress: every sack is where it was before the throw.
pub proof fn a_miss_loses_nothing(game: Game, sack: Int, aim: Aim) {
  claim if game.forecast(sack, aim) is some(flight) and flight.ending is not :caught(_) {
    after_throw(game, sack, aim).sacks == game.sacks
  }
}

fn after_throw(take game: Game, sack: Int, aim: Aim) -> Game {
  game.throw(sack, aim)
  game.land()
  game
}

spec fn moves_only(before: Game, after: Game, sack: Int) -> Bool {
  identical(after.shift, before.shift)
    and every i, earlier in before.sacks { i == sack or after.sacks.get(i) == earlier }
}

// The miner is holding the sack, or it has filled an order of theirs.
spec fn has_sack(game: Game, miner: Miner, sack: Int) -> Bool {
  match game.sacks.get(sack) {
    some(:held(holder)) => holder == miner
    some(:delivered(order)) => game.shift.orders.get(order)?.miner == miner
    else => false
  }
}

spec fn fills(before: Game, after: Game, order: Int) -> Bool {
  after.is_filled(order) and not before.is_filled(order)
}

spec fn is_safe_delivery(game: Game, order: Order) -> Bool {
  Airborne { sack, flight } = game.airborne else return false
  game.ore_of(sack) == order.ore
    and flight.ending == :caught(order.miner)
    and (flight.landing().position - order.miner.stance().hands).length() <= reach
    and flight.landing().velocity.length() < order.ore.safe_speed
}

fn Game.find_open(self, wanted: Order) -> Int? {
  for i, order in @shift.orders {
    if order == wanted and not @is_filled(i) { return i }
  }

  none
}

// All that a game has to be restored from. The rock isn't here, since it follows from the sacks and
// the bores. One that was kept before there was drilling has no list of bores.
pub data Snapshot {
  spin: F64,
  sacks: List<Sack>,
  throws: Size,
  misses: Size,
  bores: List<Spot> = [],
}

pub Snapshot is Json

// While a sack is in the air, this is the game just before that throw, which can be made again.
pub fn Game.snapshot(self) -> Snapshot {
  claim identical(result.spin, @shift.spin) and result.misses == @misses and result.bores == @bores
  claim result.throws == if @airborne is none { @throws } else { @throws - 1 }
  claim result.sacks.size == @sacks.size and every i, sack in @sacks {
    match @airborne {
      some(airborne) if sack == :flying => result.sacks[i] == :held(airborne.flight.throw.thrower)
      else => result.sacks[i] == sack
    }
  }

  var sacks = @sacks, throws = @throws
  if @airborne is some(Airborne { sack, flight }) {
    sacks[sack] = :held(flight.throw.thrower)
    throws -= 1
  }

  Snapshot { spin: @shift.spin, sacks, throws, misses: @misses, bores: @bores }
}

// It's none if the snapshot breaks the rules of this shift.
pub fn Game.restore(shift: Shift, snapshot: Snapshot) -> Game? {
  claim if result is some(game) {
    (game.sacks, game.throws, game.misses) == (snapshot.sacks, snapshot.throws, snapshot.misses)
      and game.bores == snapshot.bores
      and game.airborne is none
      and identical(game.shift, Shift { ..shift, spin: snapshot.spin })
      and (shift.orders.is_empty() or game.shift.spin == shift.spin)
  }

  if not snapshot.is_possible_in(shift) { return none }
  Snapshot { spin, sacks, throws, misses, bores } = snapshot
  rock = rock_left_by(shift, sacks, bores)
  Game { shift: Shift { ..shift, spin }, rock, sacks, bores, throws, misses }
}

// Gravity and crashes don't depend on the order of digging and drilling, or on what was filled in.
// So a restored game has the rock that it had before.
pub proof fn the_sacks_and_bores_decide_the_rock(a: Game, b: Game, point: Vector) {
  require a.shift.pockets == b.shift.pockets
  require every i, sack in a.sacks { (sack == :buried) == (b.sacks[i] == :buried) }
  require (every bore in a.bores { b.bores.has(bore) })
    and every bore in b.bores { a.bores.has(bore) }

  claim identical(a.rock.pull_at(point), b.rock.pull_at(point))
  claim a.rock.is_solid_at(point) == b.rock.is_solid_at(point)

  same_hollows_pull_alike(a.rock, b.rock, point)
}

fn Snapshot.is_possible_in(self, shift: Shift) -> Bool {
  has_right_spin = if shift.is_free_play() { @spin.abs() <= max_spin } else { @spin == shift.spin }
  if not has_right_spin or @sacks.size != shift.pockets.size { return false }

  // Ore is never put back where a bore is, so a spot that was allowed when it was drilled still is.
  if @bores.size > shift.max_bores { return false }
  if @bores.any(bore => refusal_among(shift, @sacks, bore) is not none) { return false }

  // Each miss took a throw, and so did each sack that has left the miner who dug it.
  var fewest_throws: Int = @misses
  for i, sack in @sacks {
    if sack == :buried or sack == :held(shift.pockets[i].site.miner) { continue }
    if not @could_have_caught(i, shift) { return false }
    fewest_throws += 1
  }

  @throws >= fewest_throws
}

// Whether a catch could have left this sack where it is.
fn Snapshot.could_have_caught(self, sack: Int, shift: Shift) -> Bool {
  ore = shift.pockets[sack].ore
  match @sacks[sack] {
    :held(miner) => {
      for i, order in shift.orders {
        if order == Order { miner, ore } and not @sacks.has(:delivered(i)) { return false }
      }

      shift.crew.has(miner)
    }
    :delivered(order) =>
      shift.orders.get(order)?.ore == ore and @sacks.find(:delivered(order)) == sack
    :buried | :flying => false
  }
}

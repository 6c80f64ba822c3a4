// The state of play, and everything that the player can do to it.
import storage
import ./aim { Aim }
import ./bore { Spot }
import ./effects { Effect }
import ./flight { Flight }
import ./game { Airborne, Game }
import ./outcome { Outcome, news_of_landing }
import ./plane { Vector }
import ./progress
import ./session { Kept, Session }

const hurried_pace = 5.0
const rubble = "#c9a98c"

// Where the drill's circle first appears. It's clear of every pocket and every miner.
const first_spot = Spot { along: -30, across: 8 }

// This is only read as the page opens, so each tab goes on with its own shift.
live saved = storage.slot<Kept?>("shift", none)
var session = @saved.value?.resume() else Session(progress.first_unfinished())

// Whatever reads just one part of the session isn't worked out again when another part changes.
pub live shift_number = @session.shift_number
pub live game = @session.game
pub live chosen_sack = @session.chosen_sack
pub live miner = @session.miner
pub live aim = @session.aims[Int(@miner)]

// A throw that's being watched, or whose trail is still painted.
pub data LastThrow { sack: Int, flight: Flight, is_replayable: Bool = true }

// The last throw, and how far through it we are while it's being watched.
pub var last_throw = throw_in_the_air(@game)
pub var flight_time = @last_throw.map(_ => 0.0)
pub var is_hurried = false

pub var news = ""

// Where a bore is being placed. Until it's drilled, the game knows nothing of it.
pub var circle: Spot? = none

pub live is_placing = @circle is not none
pub live refusal = if @circle is some(spot) { @game.refusal_at(spot) } else { none }
pub live can_change_bores = @flight_time is none and not @game.is_finished()
pub live can_start_placing = @can_change_bores and not @is_placing and @game.bores_left() > 0

pub live forecast = if @chosen_sack is some(sack) and @flight_time is none {
  if @circle is some(spot) { @game.preview(spot, sack, @aim) } else { @game.forecast(sack, @aim) }
} else {
  none
}

pub live is_aiming = @forecast is not none and not @is_placing

pub live forecast_time = @game.forecast_time()

// It's none if the flight goes on for longer than the crew can foresee.
pub live foreseen_outcome: Outcome? = match @forecast {
  some(flight) if flight.duration() <= @forecast_time => Outcome.of(flight)
  else => none
}

// Nothing is dug, put back, thrown or replayed while a sack is watched, or a bore is being placed.
pub live is_busy = @flight_time is not none or @is_placing

pub live can_replay = @last_throw is some(last) and last.is_replayable and not @is_busy

// Where the pictures show each sack. One that's being replayed is in the air, whoever has it now.
pub live shown_sacks = {
  var sacks = @game.sacks
  if @flight_time is not none and @last_throw is some(last) { sacks[last.sack] = :flying }
  sacks
}

pub live next_sack = @game.sacks.find_where(sack => sack is :buried | :held(_))

// Each of the player's moves ends with this, so the tab that was last played is the one that's
// kept.
fn keep() { @saved.set(@session.kept()) }

// Most moves also make the news stale. Aiming and setting the spin leave it showing.
fn end_move() {
  @news = ""
  keep()
}

// Ends a move that takes rock away at `center`, or brings it back.
fn end_work(change: Change, center: Vector) {
  outdate_last_throw(change)
  effects.show(:dig, center, rubble)
  end_move()
}

type Change = less_rock | more_rock | new_spin

// After any change to the asteroid, a replay would be false. The trail stays if rock was only taken
// away, but it might run through rock that has come back, and it would be drawn with the old spin.
fn outdate_last_throw(change: Change) {
  match change {
    :less_rock => if edit @last_throw is some(last) { last.is_replayable = false }
    :more_rock | :new_spin => @last_throw = none
  }
}

fn throw_in_the_air(game: Game) -> LastThrow? {
  Airborne { sack, flight } = try game.airborne
  LastThrow { sack, flight }
}

fn center_of_pocket(sack: Int) -> Vector { @game.shift.pockets[sack].site.hollow().center }

pub fn start(number: Int) {
  @session = Session(number)
  @last_throw = none
  @flight_time = none
  @is_hurried = false
  @circle = none
  end_move()
}

// Takes up a sack, and digs it out first if it's still buried.
pub fn choose(sack: Int) {
  if @is_busy { return }
  is_buried = @game.can_dig(sack)
  if is_buried { @session.game.dig(sack) }
  @session.miner = @game.holder_of(sack) else return
  @session.chosen_sack = sack
  if is_buried { end_work(:less_rock, center_of_pocket(sack)) } else { end_move() }
}

// Buries the sack in hand again, or says why it can't be.
pub fn put_back() {
  if @is_busy { return }
  sack = @chosen_sack else return
  if @game.hindrance_to(sack) is some(hindrance) {
    @news = hindrance.reason()
    return
  }

  @session.game.put_back(sack)
  @session.chosen_sack = none
  end_work(:more_rock, center_of_pocket(sack))
}

pub fn start_placing() {
  if @can_start_placing { @circle = first_spot }
}

pub fn move_circle(spot: Spot) {
  if @is_placing { @circle = spot }
}

pub fn cancel_placing() { @circle = none }

pub fn drill_here() {
  spot = @circle else return
  if @refusal is not none { return }
  @session.game.drill(spot)
  @circle = none
  end_work(:less_rock, spot.center())
}

pub fn fill_in(bore: Int) {
  if not @can_change_bores { return }
  spot = @game.bores.get(bore) else return
  @session.game.fill_in(bore)
  end_work(:more_rock, spot.center())
}

pub fn set_aim(chosen: Aim) {
  if not @is_aiming { return }
  @session.aims[Int(@miner)] = chosen
  keep()
}

pub fn set_spin(spin: F64) {
  if @flight_time is not none { return }
  @session.game.set_spin(spin)
  outdate_last_throw(:new_spin)
  keep()
}

pub fn toggle_hurry() { @is_hurried = @flight_time is not none and not @is_hurried }

// Throws the sack in hand, or else takes up the next one.
pub fn go_on() {
  if @is_busy { return }
  if @chosen_sack is some(sack) { throw(sack) } else if @next_sack is some(sack) { choose(sack) }
}

fn throw(sack: Int) {
  @session.game.throw(sack, @aim)
  @last_throw = throw_in_the_air(@game)
  @flight_time = 0.0
  effects.show(:throw, @miner.stance().hands, @miner.color)
  end_move()
}

pub fn replay() {
  if @can_replay { @flight_time = 0.0 }
}

// Moves the sack on for some seconds, and returns how much of its flight time that took.
pub fn advance(seconds: F64) -> F64 {
  time = @flight_time else return 0.0
  watched = @last_throw else return 0.0
  left = watched.flight.duration() - time
  elapsed = min(if @is_hurried { seconds * hurried_pace } else { seconds }, left)
  if elapsed == left { land() } else { @flight_time = time + elapsed }
  elapsed
}

fn land() {
  @flight_time = none
  @is_hurried = false

  // At the end of a replay, nothing is really in the air.
  Airborne { sack, flight } = @game.airborne else return
  in_flight = @session.kept()
  @session.game.land()

  if @game.holder_of(sack) is some(holder) {
    @session.miner = holder
  } else {
    @session.chosen_sack = none
  }

  if @game.is_finished() { progress.record(@game.shift.title, @game.throws) }
  announce(sack, flight)

  // A landing is no move of the player's, so it doesn't replace what another tab has kept since.
  landed = @session.kept()
  @saved.change(it => if it == in_flight { it = copy landed })
}

fn announce(sack: Int, flight: Flight) {
  has_filled_order = @game.sacks[sack] is :delivered(_)
  effect: Effect = match flight.ending {
    :caught(_) => if has_filled_order { :delivery } else { :caught }
    :crashed | :adrift => :miss
  }

  @news = news_of_landing(flight, has_filled_order, @game.bores)
  effects.show(effect, flight.landing().position, @game.ore_of(sack).color)
}

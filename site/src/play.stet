// The state of play, and everything that the player can do to it.
import ./aim { Aim }
import ./crew { Miner }
import ./game { Airborne, Game }
import ./outcome { Outcome }
import ./progress
import ./shifts

const hurried_pace = 5.0

pub var shift_number = progress.first_unfinished()
pub var game = Game(shifts.all[@shift_number])
pub var chosen_sack: Int? = none

// The miner who is throwing, and whose point of view is shown.
pub var miner = @game.shift.pockets[0].site.miner
var aims = Miner.all.map(_ => Aim {})

// The latest throw, and how far through it we are while it's being watched.
pub var latest: Airborne? = none
pub var flight_time: F64? = none
var is_hurried = false

pub var news = ""

pub live aim = @aims[Int(@miner)]

pub live forecast = if @chosen_sack is some(sack) and @flight_time is none {
  @game.forecast(sack, @aim)
} else {
  none
}

pub live is_aiming = @forecast is not none

// It's none if the flight goes on for longer than the crew can foresee.
pub live foreseen_outcome: Outcome? = match @forecast {
  some(flight) if flight.duration() <= @game.forecast_time() => Outcome.of(flight)
  else => none
}

pub live next_sack = @game.sacks.find_where(sack => sack is :buried | :held(_))

pub fn start(number: Int) {
  @shift_number = number
  @game = Game(shifts.all[number])
  @chosen_sack = none
  @miner = @game.shift.pockets[0].site.miner
  @aims.fill(Aim {})
  @latest = none
  @flight_time = none
  @is_hurried = false
  @news = ""
}

// Takes up a sack, and digs it out first if it's still buried.
pub fn choose(sack: Int) {
  if @flight_time is not none { return }
  @game.dig(sack)
  @miner = @game.holder_of(sack) else return
  @chosen_sack = sack
  @news = ""
}

pub fn set_aim(chosen: Aim) {
  if @is_aiming { @aims[Int(@miner)] = chosen }
}

// Does whatever comes next: it hurries a flight, throws the sack in hand, or takes up another.
pub fn go_on() {
  if @flight_time is not none {
    @is_hurried = true
  } else if @chosen_sack is some(sack) {
    throw(sack)
  } else if @next_sack is some(sack) {
    choose(sack)
  }
}

fn throw(sack: Int) {
  @game.throw(sack, @aim)
  @latest = @game.airborne
  @flight_time = 0.0
  @news = ""
}

// Lets some seconds go by, and returns how much of the asteroid's time that was.
pub fn advance(seconds: F64) -> F64 {
  elapsed = if @is_hurried { seconds * hurried_pace } else { seconds }
  if @flight_time is some(time) and @latest is some(latest) {
    @flight_time = time + elapsed
    if time + elapsed >= latest.flight.duration() { land() }
  }

  elapsed
}

fn land() {
  @flight_time = none
  @is_hurried = false
  Airborne { sack, flight } = @game.airborne else return
  @game.land()

  report = Outcome.of(flight).report()
  if @game.holder_of(sack) is some(holder) {
    @miner = holder
    sequel = if flight.ending is :caught(_) {
      "Now pass it on."
    } else {
      "A drone fetched it back."
    }

    @news = "{report} {sequel}"
  } else {
    @chosen_sack = none
    @news = "{report} Order filled!"
    if @game.is_finished() { progress.record(@game.shift.title, @game.throws) }
  }
}

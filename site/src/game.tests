import ./flight { Ending, Sample }
import ./plane { Vector }
import ./shifts
import ./solutions

const feeble = Aim { lean: 0, power: 10 }

// The kilometers in a pixel of the large picture, at its closest on a laptop.
const pixel = 0.04

fn play(edit game: Game, sack: Int, aim: Aim) {
  game.dig(sack)
  game.throw(sack, aim)
  game.land()
}

test "one sack fills one of three identical orders, and can't be thrown again" {
  var game = Game(shifts.all[1])
  for _ in 0..2 { play(edit game, 0, Aim { lean: 20, power: 102 }) }
  expect game.sacks == [:delivered(0), :buried, :buried]
  expect game.open_orders().size == 2 and game.throws == 1 and game.rock.hollows.size == 1
}

test "a throw that worked misses once another hollow has been dug" {
  var game = Game(shifts.all[1])
  for sack in 0..2 { play(edit game, sack, Aim { lean: 20, power: 102 }) }
  expect game.sacks == [:delivered(0), :held(:fen), :buried]
}

test "a miner keeps a sack that they didn't order" {
  var game = Game(shifts.all[2])
  play(edit game, 0, Aim { lean: -54, power: 78 })
  expect game.holder_of(0) == :ada and game.open_orders().size == 2
}

test "nobody digs or throws while a sack is in the air" {
  var game = Game(shifts.all[1])
  for sack in 0..2 { game.dig(sack) }
  for sack in 0..2 { game.throw(sack, feeble) }
  game.dig(2)
  expect game.sacks == [:flying, :held(:fen), :buried] and game.throws == 1
}

test "each miss lengthens the forecast, until an order is filled" {
  var game = Game(shifts.all[1])
  for _ in 0..2 { play(edit game, 0, feeble) }
  expect game.forecast_time() == 9.0
  play(edit game, 0, Aim { lean: 20, power: 102 })
  expect game.forecast_time() == 3.0
}

test "a miner who is off the shift lets by a sack that they could have caught" {
  var game = Game(shifts.all[0])
  game.dig(1)
  flight = game.forecast(1, Aim { lean: -90, power: 50 }) else panic("Ada has the sack")
  expect fly(game.rock, Throw { ..flight.throw, crew: Miner.all }).ending == :caught(:fen)
  expect flight.ending == :crashed
}

test "a sack that's passed on and then missed goes back to its thrower, and not its digger" {
  (aim, ending) = each((feeble, Ending.crashed), (Aim { lean: -60, power: 180 }, Ending.adrift))
  var game = Game(shifts.all[2])
  play(edit game, 0, Aim { lean: -54, power: 78 })
  expect game.shift.pockets[0].site.miner == :bo and game.forecast(0, aim)?.ending == ending
  play(edit game, 0, aim)
  expect game.sacks == [:held(:ada), :buried]
}

test "a sack that enters a ring just under its safe speed is caught before it speeds up" {
  var game = Game(shifts.all[0])
  play(edit game, 0, Aim { lean: -75, power: 82 })
  expect game.sacks == [:delivered(0), :buried]
}

test "a sack that hits the thin lip of a hollow crashes, and isn't caught beyond it" {
  var game = Game(shifts.all[3])
  for sack in 0..2 { game.dig(sack) }
  expect game.forecast(1, Aim { lean: -19, power: 84 })?.ending == :crashed
}

// The longest stretch of the path on the screen, in kilometers, for which the sack was inside the
// rock or could have been caught. It looks once a second, wherever the flight's own samples are.
fn longest_overrun(flight: Flight, rock: Rock) -> F64 {
  Throw { thrower, crew, safe_speed, .. } = flight.throw
  var longest = 0.0, stretch_start: Vector? = none, has_left = false
  for second in 0..=(flight.duration() * 1000.0).to_int_clamped(0) {
    Sample { position, velocity } = flight.at(F64(second) / 1000.0)
    has_left = has_left or thrower.distance_to(position) > 1.7 + pixel
    is_catchable = velocity.length() < safe_speed
      and crew.any(miner => miner.distance_to(position) <= 1.7 and (has_left or miner != thrower))
    if is_catchable or rock.is_solid_at(position) {
      start = stretch_start else position
      stretch_start = start
      longest = max(longest, (position - start).length())
    } else {
      stretch_start = none
    }
  }

  longest
}

test "no sack is seen to go on once it has met the rock or could be caught" (
  number: u8,
  digs: List<u8>,
  chosen: u8,
  aim: Aim,
) {
  var game = Game(shifts.all[Int(number) % shifts.all.size])
  for dug in digs + [chosen] { game.dig(Int(dug) % game.sacks.size) }
  flight = game.forecast(Int(chosen) % game.sacks.size, aim) else panic("it has been dug")
  expect longest_overrun(flight, game.rock) < pixel
}

fn restored(game: Game, number: Int) -> Game {
  Game.restore(shifts.all[number], game.snapshot()) else panic("a real game was refused")
}

// Known passes are often caught, which other aims seldom are.
type Move = dig(u8) | toss(u8, Aim) | pass(u8, u8)

test "a game that's restored at every turn goes on just as one that isn't" (
  choice: u8,
  moves: List<Move>,
) {
  set_time_limit(120s)
  number = Int(choice) % shifts.all.size
  var game = Game(shifts.all[number])
  game.set_spin(if choice % 2 == 0 { -0.66 } else { 0.66 })
  for move in moves {
    sack = Int(match move {
      :dig(n) | :toss(n, _) | :pass(n, _) => n
    }) % game.sacks.size

    game.dig(sack)
    known = solutions.passes[min(number, 5)].filter(it => it.thrower == game.holder_of(sack))
    aim = match move {
      :toss(_, chosen) => chosen
      :pass(_, n) if not known.is_empty() => known[Int(n) % known.size].aim
      else => continue
    }

    game.throw(sack, aim)
    var other = restored(game, number)
    other.throw(sack, aim)
    expect other.airborne == game.airborne
    game.land()
    other.land()
    for it in [other, restored(game, number)] {
      expect (it.shift, it.sacks, it.throws, it.misses)
        == (game.shift, game.sacks, game.throws, game.misses)
    }
  }
}

test "every moment of every known solution can be restored" {
  for number, moves in solutions.all {
    var game = Game(shifts.all[number])
    for move in moves {
      play(edit game, move.sack, move.aim)
      expect restored(game, number).sacks == game.sacks
    }
  }
}

test "a snapshot that breaks a rule is refused" {
  sound = Snapshot {
    spin: 0.42,
    sacks: [:delivered(0), :held(:fen), :buried],
    throws: 3,
    misses: 1,
  }

  expect Game.restore(shifts.all[1], sound)?.rock.hollows.size == 2
  broken = each(
    Snapshot { ..sound, spin: 0.44 },
    Snapshot { ..sound, throws: 1 },
    Snapshot { ..sound, misses: 3 },
    Snapshot { ..sound, sacks: [:delivered(0), :held(:fen)] },
    Snapshot { ..sound, sacks: [:delivered(0), :delivered(0), :buried] },
    Snapshot { ..sound, sacks: [:delivered(3), :buried, :buried] },
    Snapshot { ..sound, sacks: [:delivered(-1), :buried, :buried] },
    Snapshot { ..sound, sacks: [:flying, :buried, :buried] },
    Snapshot { ..sound, sacks: [:held(:bo), :buried, :buried] },
    Snapshot { ..sound, sacks: [:held(:ada), :buried, :buried] },
  )
  expect Game.restore(shifts.all[1], broken) is none
}

test "ice can't have filled an order for gold, and free play can't spin past its slider" {
  first = Game(shifts.all[0]).snapshot()
  for order in 0..2 {
    snapshot = Snapshot { ..first, sacks: [:delivered(order), :buried], throws: 1 }
    expect (Game.restore(shifts.all[0], snapshot) is none) == (order == 1)
  }

  free = Game(shifts.all[6]).snapshot()
  for spin in [-0.68, 0.68, F64.nan()] {
    expect Game.restore(shifts.all[6], Snapshot { ..free, spin }) is none
  }
}

import ./flight { Ending }
import ./shifts

const feeble = Aim { lean: 0, power: 10 }

fn play(edit game: Game, sack: Int, aim: Aim) {
  game.dig(sack)
  game.throw(sack, aim)
  game.land()
}

test "one sack fills one of three identical orders, and can't be thrown again" {
  var game = Game(shifts.all[1])
  for _ in 0..2 { play(edit game, 0, Aim { lean: 20, power: 102 }) }
  expect game.sacks == [:delivered(0), :buried, :buried]
  expect game.open_orders().size == 2 and game.throws == 1 and game.rock.hollows.size == 1
}

test "a throw that worked misses once another hollow has been dug" {
  var game = Game(shifts.all[1])
  for sack in 0..2 { play(edit game, sack, Aim { lean: 20, power: 102 }) }
  expect game.sacks == [:delivered(0), :held(:fen), :buried]
}

test "a miner keeps a sack that they didn't order" {
  var game = Game(shifts.all[2])
  play(edit game, 0, Aim { lean: -54, power: 78 })
  expect game.holder_of(0) == :ada and game.open_orders().size == 2
}

test "nobody digs or throws while a sack is in the air" {
  var game = Game(shifts.all[1])
  for sack in 0..2 { game.dig(sack) }
  for sack in 0..2 { game.throw(sack, feeble) }
  game.dig(2)
  expect game.sacks == [:flying, :held(:fen), :buried] and game.throws == 1
}

test "each miss lengthens the forecast, until an order is filled" {
  var game = Game(shifts.all[1])
  for _ in 0..2 { play(edit game, 0, feeble) }
  expect game.forecast_time() == 9.0
  play(edit game, 0, Aim { lean: 20, power: 102 })
  expect game.forecast_time() == 3.0
}

test "a miner who is off the shift lets by a sack that they could have caught" {
  var game = Game(shifts.all[0])
  game.dig(1)
  flight = game.forecast(1, Aim { lean: -90, power: 50 }) else panic("Ada has the sack")
  expect fly(game.rock, Throw { ..flight.throw, crew: Miner.all }).ending == :caught(:fen)
  expect flight.ending == :crashed
}

test "a sack that's passed on and then missed goes back to its thrower, and not its digger" {
  (aim, ending) = each((feeble, Ending.crashed), (Aim { lean: -60, power: 180 }, Ending.adrift))
  var game = Game(shifts.all[2])
  play(edit game, 0, Aim { lean: -54, power: 78 })
  expect game.shift.pockets[0].site.miner == :bo and game.forecast(0, aim)?.ending == ending
  play(edit game, 0, aim)
  expect game.sacks == [:held(:ada), :buried]
}

test "a sack that enters a ring just under its safe speed is caught before it speeds up" {
  var game = Game(shifts.all[0])
  play(edit game, 0, Aim { lean: -75, power: 82 })
  expect game.sacks == [:delivered(0), :buried]
}

test "a sack that hits the thin lip of a hollow crashes, and isn't caught beyond it" {
  var game = Game(shifts.all[3])
  for sack in 0..2 { game.dig(sack) }
  expect game.forecast(1, Aim { lean: -19, power: 84 })?.ending == :crashed
}

import ./aim { Aim }
import ./game { Game }
import ./rock { Rock }
import ./solutions

test "every shift that has orders can be finished within its par" {
  number = each(0..all.size)
  if all[number].is_free_play() { return }
  var game = Game(all[number])
  for move in solutions.all[number] {
    expect not game.is_finished()
    game.dig(move.sack)
    game.throw(move.sack, move.aim)
    game.land()
  }

  expect game.is_finished() and game.shift.stars_for(game.throws) == 3
}

test "a player who digs every pocket first can still finish within par" {
  number = each(0..all.size)
  if all[number].is_free_play() { return }
  var game = Game(all[number])
  for sack in reverse 0..game.sacks.size { game.dig(sack) }
  expect game.rock.hollows.size == game.shift.pockets.size
  for move in solutions.after_digging_all[number] {
    game.throw(move.sack, move.aim)
    game.land()
  }

  expect game.is_finished() and game.shift.stars_for(game.throws) == 3
}

test "on the long way round, the throws that reach Bo go around the rock" {
  var game = Game(all[4]), catches = 0
  game.dig(0)
  for lean in -100..=100 by 10 {
    for power in 10..=180 by 8 {
      flight = game.forecast(0, Aim { lean, power }) else panic("Ada has the sack")
      if flight.ending != :caught(:bo) { continue }
      expect flight.laps() > 0.7
      catches += 1
    }
  }

  expect catches > 0
}

test "no pockets overlap, and digging them all leaves everyone ground to stand on" {
  for a in Site.all {
    for b in Site.all {
      expect a == b or (a.hollow().center - b.hollow().center).length() > a.radius + b.radius
    }
  }

  rock = Rock(Site.all.map(site => site.hollow()))
  expect Miner.all.all(miner => rock.is_solid_at(miner.stance().feet - miner.stance().up * 0.5))
}

expect [4, 5, 8, 9].map(throws => all[1].stars_for(throws)) == [3, 2, 2, 1]

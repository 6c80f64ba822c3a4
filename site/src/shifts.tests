import ./aim { Aim }
import ./flight { Throw, fly }
import ./game { Game }
import ./rock { Rock }
import ./samples { flight_of, new_game, sack_from, shift_titled, spot }
import ./solutions { prepare, solution_to }

test "every shift that has orders can be finished within its par" {
  shift = each(all)
  if shift.is_free_play() { return }
  var game = Game(shift)
  prepare(edit game)
  for move in solution_to(shift.title).moves {
    expect not game.is_finished()
    game.dig(sack_from(game, move.site))
    game.throw(sack_from(game, move.site), move.aim)
    game.land()
  }

  expect game.is_finished() and game.shift.stars_for(game.throws) == 3
}

test "a player who digs every pocket first can still finish within par" {
  shift = each(all)
  if shift.is_free_play() { return }
  var game = Game(shift)
  for sack in reverse 0..game.sacks.size { game.dig(sack) }
  expect game.rock.hollows.size == game.shift.pockets.size
  prepare(edit game)
  for move in solution_to(shift.title).after_digging_all {
    game.throw(sack_from(game, move.site), move.aim)
    game.land()
  }

  expect game.is_finished() and game.shift.stars_for(game.throws) == 3
}

// Who throws to whom, when each of a shift's known passes is tried with this ore over this rock.
fn catches_over(rock: Rock, shift: Shift, ore: Ore) -> List<(Miner, Miner)> {
  Shift { spin, crew, .. } = shift
  solution_to(shift.title).passes.filter_map(pass => {
    throw = Throw { thrower: pass.thrower, aim: pass.aim, safe_speed: ore.safe_speed, spin, crew }
    if fly(rock, throw).ending is :caught(catcher) { (pass.thrower, catcher) } else { none }
  })
}

// The miners who can get a sack to `goal`, directly or through others.
fn senders_to(goal: Miner, catches: [(Miner, Miner)]) -> Set<Miner> {
  var senders = Set.of([goal])
  for _ in Miner.all {
    for (thrower, catcher) in catches {
      if senders.has(catcher) { senders.add(thrower) }
    }
  }

  senders
}

// The order of digging makes no difference to the rock, so this covers every order.
test "whatever has been dug and whoever holds a sack, it can reach each miner who ordered it" {
  set_time_limit(120s)
  shift = each(all)
  if shift.is_free_play() or shift.max_bores > 0 { return }
  var dug = List<Pocket>()
  for pocket in shift.pockets {
    if each(false, true) { dug.push(pocket) }
  }

  rock = Rock(dug.map(pocket => pocket.site.hollow()))
  for ore in Set.of(dug.map(pocket => pocket.ore)) {
    catches = catches_over(rock, shift, ore)
    for order in shift.orders.filter(it => it.ore == ore) {
      expect senders_to(order.miner, catches) == Set.of(shift.crew)
    }
  }
}

type Along = Int where -100 <= it <= 100
type Across = Int where -50 <= it <= 50

type Attempt =
  | dig(Bool)
  | put_back(Bool)
  | drill(Along, Across)
  | fill_in(u8)
  | toss(Bool, Aim)
  | win(Bool)

test "whatever has been done on a shift with a drill, it can still be finished" (
  attempts: List<Attempt>,
) {
  set_time_limit(120s)
  title = each("Lighten the load", "Straight through")
  var game = new_game(title)
  moves = solution_to(title).moves
  (first_sack, last_sack) = (0, game.sacks.size - 1)
  for attempt in attempts {
    match attempt {
      :dig(is_last) => game.dig(if is_last { last_sack } else { first_sack })
      :put_back(is_last) => game.put_back(if is_last { last_sack } else { first_sack })
      :drill(along, across) => game.drill(spot(along, across))
      :fill_in(bore) => game.fill_in(Int(bore) % 5)
      :toss(is_last, aim) => game.throw(if is_last { last_sack } else { first_sack }, aim)
      :win(is_last) => {
        prepare(edit game)
        move = moves[if is_last { moves.size - 1 } else { 0 }]
        game.throw(sack_from(game, move.site), move.aim)
      }
    }

    game.land()
  }

  for _ in 0..game.shift.max_bores { game.fill_in(0) }
  prepare(edit game)
  for move in moves {
    game.throw(sack_from(game, move.site), move.aim)
    game.land()
  }

  expect game.is_finished()
}

// slow/needs_drilling.sh tries every aim.
test "without drilling, no aim on a coarse grid gets the opal to Cruz or the ice to Eli" {
  set_time_limit(120s)
  (game, thrown, catcher) = each(
    (new_game("Lighten the load", dug: [:dara_deep]), Site.dara_deep, Miner.cruz),
    (new_game("Straight through", dug: [:ada_deep]), Site.ada_deep, Miner.eli),
    (new_game("Straight through", dug: [:ada_deep, :eli_deep]), Site.ada_deep, Miner.eli),
  )
  for lean in -100..=100 by 8 {
    for power in 10..=180 by 5 {
      flight = flight_of(game, thrown, Aim { lean, power })
      expect flight.ending != :caught(catcher)
    }
  }
}

test "there's a sack for every order, and nobody digs the ore that they ordered" {
  for shift in all {
    for order in shift.orders {
      pockets = shift.pockets.filter(it => it.ore == order.ore)
      expect pockets.size == shift.orders.count(it => it.ore == order.ore)
      expect pockets.all(it => it.site.miner != order.miner)
    }
  }
}

test "on the long way round, the throws that reach Bo go around the rock" {
  game = new_game("The long way round", dug: [:ada_deep])
  var catches = 0
  for lean in -100..=100 by 10 {
    for power in 10..=180 by 8 {
      flight = flight_of(game, :ada_deep, Aim { lean, power })
      if flight.ending != :caught(:bo) { continue }
      expect flight.laps() > 0.7
      catches += 1
    }
  }

  expect catches > 0
}

test "no pockets overlap, and digging them all leaves everyone ground to stand on" {
  for a in Site.all {
    for b in Site.all {
      expect a == b or (a.hollow().center - b.hollow().center).length() > a.radius + b.radius
    }
  }

  rock = Rock(Site.all.map(site => site.hollow()))
  expect Miner.all.all(miner => rock.is_solid_at(miner.stance().feet - miner.stance().up * 0.5))
}

expect [4, 5, 8, 9].map(throws => shift_titled("Hollow ground").stars_for(throws)) == [3, 2, 2, 1]

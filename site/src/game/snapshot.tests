import ../samples { new_game, play_sack, shift_titled }
import ../solutions { prepare, solution_to }

// Known passes are often caught, which other aims seldom are.
type Turn = dig(u8) | put_back(u8) | toss(u8, Aim) | pass(u8, u8)

test "a game that's restored at every turn goes on just as one that isn't" (
  choice: u8,
  turns: List<Turn>,
) {
  set_time_limit(120s)
  var game = Game(shifts.all[Int(choice) % shifts.all.size])

  // A shift with a drill has no passes of its own, so it borrows some that the whole crew make.
  has_drill = game.shift.max_bores > 0
  passes = solution_to(if has_drill { "Last freighter out" } else { game.shift.title }).passes
  game.set_spin(if choice % 2 == 0 { -0.66 } else { 0.66 })
  for turn in turns {
    sack = Int(match turn {
      :dig(n) | :put_back(n) | :toss(n, _) | :pass(n, _) => n
    }) % game.sacks.size

    game.dig(sack)
    if turn is :put_back(_) {
      game.put_back(sack)
      expect restored(game).snapshot() == game.snapshot()
    }

    known = passes.filter(it => it.thrower == game.holder_of(sack))
    aim = match turn {
      :toss(_, chosen) => chosen
      :pass(_, n) if not known.is_empty() => known[Int(n) % known.size].aim
      else => continue
    }

    game.throw(sack, aim)
    var other = restored(game)
    other.throw(sack, aim)
    expect other.airborne == game.airborne
    game.land()
    other.land()
    for it in [other, restored(game)] {
      expect (it.shift, it.sacks, it.throws, it.misses)
        == (game.shift, game.sacks, game.throws, game.misses)
    }
  }
}

test "every moment of every known solution can be restored" {
  for solution in solutions.all {
    var game = new_game(solution.title)
    prepare(edit game)
    for move in solution.moves {
      play_sack(edit game, move.site, move.aim)
      expect restored(game).sacks == game.sacks
    }
  }
}

test "a snapshot that breaks a rule is refused" {
  sound = Snapshot {
    spin: 0.42,
    sacks: [:delivered(0), :held(:fen), :buried],
    throws: 3,
    misses: 1,
  }

  expect Game.restore(shift_titled("Hollow ground"), sound)?.rock.hollows.size == 2
  broken = each(
    Snapshot { ..sound, spin: 0.44 },
    Snapshot { ..sound, throws: 1 },
    Snapshot { ..sound, misses: 3 },
    Snapshot { ..sound, sacks: [:delivered(0), :held(:fen)] },
    Snapshot { ..sound, sacks: [:delivered(0), :delivered(0), :buried] },
    Snapshot { ..sound, sacks: [:delivered(3), :buried, :buried] },
    Snapshot { ..sound, sacks: [:delivered(-1), :buried, :buried] },
    Snapshot { ..sound, sacks: [:flying, :buried, :buried] },
    Snapshot { ..sound, sacks: [:held(:bo), :buried, :buried] },
    Snapshot { ..sound, sacks: [:held(:ada), :buried, :buried] },
  )
  expect Game.restore(shift_titled("Hollow ground"), broken) is none
}

test "ice can't have filled an order for gold, and free play can't spin past its slider" {
  first = new_game("First toss").snapshot()
  for order in 0..2 {
    snapshot = Snapshot { ..first, sacks: [:delivered(order), :buried], throws: 1 }
    expect (Game.restore(shift_titled("First toss"), snapshot) is none) == (order == 1)
  }

  free = new_game("Off duty").snapshot()
  for spin in [-0.68, 0.68, F64.nan()] {
    expect Game.restore(shift_titled("Off duty"), Snapshot { ..free, spin }) is none
  }
}

// A shift as the player has it, and the form in which the browser keeps that.
import json { Json }
import ./aim { Aim, Lean, Power }
import ./crew { Miner }
import ./game { Game, Snapshot }
import ./shifts

// `miner` is the one who is throwing, and whose point of view is shown. There's an aim for each of
// `Miner.all`.
pub data Session { shift_number: Int, game: Game, chosen_sack: Int?, miner: Miner, aims: List<Aim> }

pub fn Session.new(shift_number: Int) -> Session {
  game = Game(shifts.all[shift_number])
  miner = game.shift.pockets[0].site.miner
  Session { shift_number, game, chosen_sack: none, miner, aims: Miner.all.map(_ => Aim {}) }
}

pub type Hand = empty | holding(sack: Int) | thrown(sack: Int)
pub Hand is Json

// Nothing here has a default, so one with a part missing can't be read.
pub data Kept { title: Text, game: Snapshot, miner: Miner, hand: Hand, aims: List<(Lean, Power)> }
pub Kept is Json

// A finished shift isn't kept.
pub fn Session.kept(self) -> Kept? {
  if @game.is_finished() { return none }
  hand: Hand = match @chosen_sack {
    some(sack) => if @game.airborne is none { :holding(sack) } else { :thrown(sack) }
    none => :empty
  }

  aims = @aims.map(aim => (aim.lean, aim.power))
  Kept { title: @game.shift.title, game: @game.snapshot(), miner: @miner, hand, aims }
}

// It's none if any part breaks the rules. A sack that was in the air sets off again.
pub fn Kept.resume(self) -> Session? {
  shift_number = try shifts.all.find_where(shift => shift.title == @title)
  var game = try Game.restore(shifts.all[shift_number], @game)
  if game.is_finished() or not game.shift.crew.has(@miner) { return none }
  if @aims.size != Miner.all.size { return none }

  chosen_sack: Int? = if @hand is :holding(sack) | :thrown(sack) { sack } else { none }
  if chosen_sack is some(sack) and game.holder_of(sack) != @miner { return none }

  aims = @aims.map(((lean, power)) => Aim { lean, power })
  if @hand is :thrown(sack) { game.throw(sack, aims[Int(@miner)]) }
  Session { shift_number, game, chosen_sack, miner: @miner, aims }
}

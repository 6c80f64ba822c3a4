// Searches every aim for the throws that a neighbor catches, whatever has been dug. For example:
//
//     stet build slow/search.stet && tmp/search "Lighten the load" 8.0,-1.0
//
// After the shift's title come the bores to drill, if any. It takes some seconds for each thrower,
// ore and set of dug pockets, so the larger shifts take hours.
import parallel
import ../site/src/aim { Aim, max_lean, max_power, min_power }
import ../site/src/bore { Spot }
import ../site/src/crew { Miner }
import ../site/src/flight { Throw, fly }
import ../site/src/game { Game }
import ../site/src/plane { vector }
import ../site/src/shifts { Ore, Shift }

fn main() -> u8 {
  arguments = Env.args()
  title = arguments.first() else return usage()
  shift = shifts.all.first_where(it => it.title == title) else return usage()
  bores = arguments[1..].filter_map(it => parse_spot(it))
  if bores.size != arguments.size - 1 { return usage() }

  // Each bit of `dug` stands for a pocket.
  for dug in 1..(1 << shift.pockets.size) {
    var game = Game(shift), ores = Set<Ore>(), sites = List<Text>()
    for sack, pocket in shift.pockets {
      if (dug >> sack) & 1 == 0 { continue }
      game.dig(sack)
      ores.add(pocket.ore)
      sites.push(pocket.site.name)
    }

    for bore in bores { game.drill(bore) }
    Console.print("With {sites.join(", ")} dug, and {game.bores.size} of the bores allowed:")
    for ore in ores {
      for thrower in shift.crew { print_catches(game, ore, thrower) }
    }
  }

  0
}

fn usage() -> u8 {
  Log.line("usage: search SHIFT [ALONG,ACROSS ...]")
  2
}

fn parse_spot(text: Str) -> Spot? {
  (along, some(across)) = text.cut(',') else return none
  Spot.nearest(vector(try along.to_float(), try across.to_float()))
}

fn print_catches(game: Game, ore: Ore, thrower: Miner) {
  Shift { spin, crew, .. } = game.shift
  var throws = List<Throw>()
  for lean in -max_lean..=max_lean {
    for power in min_power..=max_power {
      throws.push(Throw {
        thrower,
        aim: Aim { lean, power },
        safe_speed: ore.safe_speed,
        spin,
        crew,
      })
    }
  }

  endings = parallel.map(throws, throw => fly(game.rock, throw).ending)
  for catcher in crew.filter(miner => miner != thrower) {
    var aims = List<Aim>()
    for i, ending in endings {
      if ending == :caught(catcher) { aims.push(throws[i].aim) }
    }

    example = aims.get(aims.size / 2).map(aim => ", such as lean {aim.lean} and power {aim.power}")
    route = "{ore.name} from {thrower.title} to {catcher.title}"
    Console.print("  {route}: {aims.size} aims{example else ""}")
  }
}

// Values that the tests share, whether or not they open the page.
import ./aim { Aim }
import ./bore { Spot, Steps }
import ./flight { Flight }
import ./game { Game }
import ./shifts { Shift, Site }

// These are written out, so that they check which shifts have a drill.
pub const titles_with_no_drill: List<Text> = [
  "First toss", "Hollow ground", "Handle with care", "Backspin", "The long way round",
  "Last freighter out",
]

pub fn shift_titled(title: Str) -> Shift {
  shifts.all.first_where(shift => shift.title == title) else panic("there's no shift {title}")
}

// The number of the sack that's dug at this site.
pub fn sack_from(game: Game, site: Site) -> Int {
  game.shift.pockets.find_where(it => it.site == site) else panic("there's no ore at {site.name}")
}

// A shift in which just these pockets have been dug, in this order.
pub fn new_game(title: Str, dug: [Site] = []) -> Game {
  var game = Game(shift_titled(title))
  for site in dug { game.dig(sack_from(game, site)) }
  game
}

pub fn flight_of(game: Game, site: Site, aim: Aim) -> Flight {
  game.forecast(sack_from(game, site), aim) else panic("nobody can throw that sack")
}

// The weakest throw. It always misses, and its forecast stays inside the thrower's ring.
pub const feeble_toss = Aim { lean: 0, power: 10 }

// Both are in tenths of a kilometer.
pub fn spot(along: Steps, across: Steps) -> Spot { Spot { along, across } }

// Fen has filled one order, missed once, and has the second sack in hand. This is how it was kept
// before there was drilling.
pub const half_played = `{"title":"Hollow ground",`
  + `"game":{"spin":0.42,"sacks":[{"delivered":0},{"held":"fen"},"buried"],"throws":2,"misses":1},`
  + `"miner":"fen","hand":{"holding":1},"aims":[[5,70],[0,60],[0,60],[0,60],[0,60],[-40,90]]}`

// Digs the sack if it's still buried, throws it, and lets it land.
pub fn play_sack(edit game: Game, site: Site, aim: Aim) {
  sack = sack_from(game, site)
  game.dig(sack)
  game.throw(sack, aim)
  game.land()
}

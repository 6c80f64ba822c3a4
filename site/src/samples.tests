// Values that the tests share, whether or not they open the page.
import ./aim { Aim }
import ./bore { Spot, Steps }

// The weakest throw. It always misses, and its forecast stays inside the thrower's ring.
pub const feeble_toss = Aim { lean: 0, power: 10 }

// Both are in tenths of a kilometer.
pub fn spot(along: Steps, across: Steps) -> Spot { Spot { along, across } }

// Fen has filled one order, missed once, and has the second sack in hand. This is how it was kept
// before there was drilling.
pub const half_played = `{"title":"Hollow ground",`
  + `"game":{"spin":0.42,"sacks":[{"delivered":0},{"held":"fen"},"buried"],"throws":2,"misses":1},`
  + `"miner":"fen","hand":{"holding":1},"aims":[[5,70],[0,60],[0,60],[0,60],[0,60],[-40,90]]}`

// The game's levels: who is at work, what's in the ground, and what has been ordered.
import ./crew { Miner }
import ./plane { vector }
import ./rock { Hollow }

// The more fragile an ore is, the slower it has to arrive.
pub table Ore | title: Str | safe_speed: F64 | color: Literal {
  gold        | "Gold"     | 6.0             | "#ffc94d"
  ice         | "Ice"      | 5.0             | "#8fe3ff"
  opal        | "Opal"     | 4.0             | "#ff9be0"
}

// The places where ore can lie, and who works each one.
pub table Site | miner: Miner | x: F64 | y: F64 | radius: F64 {
  ada_deep     | :ada         | -5.0   | 3.0    | 1.6
  ada_cliff    | :ada         | -1.7   | 4.1    | 1.3
  bo_deep      | :bo          | 4.0    | 2.3    | 1.6
  bo_cliff     | :bo          | 7.6    | 3.3    | 1.3
  cruz_deep    | :cruz        | 7.3    | -0.5   | 1.6
  dara_deep    | :dara        | 4.1    | -2.6   | 1.5
  eli_deep     | :eli         | 0.1    | -0.5   | 1.4
  fen_deep     | :fen         | -6.6   | -1.1   | 1.6
  fen_cliff    | :fen         | -5.8   | -5.2   | 1.6
  fen_far      | :fen         | -3.2   | -2.3   | 1.5
}

pub fn Site.hollow(self) -> Hollow { Hollow { center: vector(@x, @y), radius: @radius } }

// In free play, the player can spin the rock this fast in either direction.
pub const max_spin = 0.66

// Digging out a pocket gives one sack.
pub data Pocket { site: Site, ore: Ore }
pub data Order { miner: Miner, ore: Ore }

// Only the crew dig, and only they place orders.
pub data Shift {
  title: Text,
  briefing: Text,
  spin: F64,
  crew: List<Miner>,
  pockets: List<Pocket>,
  orders: List<Order>,
  forecast: F64,        // How much of a flight is shown in advance, until someone misses.
  par: Int,             // The most throws that still earn three stars.
  max_bores: Size = 0,  // How many there can be at a time.
}
  where pockets.all(pocket => crew.has(pocket.site.miner))
    and orders.all(order => crew.has(order.miner))

pub fn Shift.is_free_play(self) -> Bool { @orders.is_empty() }

pub fn Shift.stars_for(self, throws: Int) -> Int {
  if throws <= @par { 3 } else if throws <= 2 * @par { 2 } else { 1 }
}

fn pocket(site: Site, ore: Ore) -> Pocket { Pocket { site, ore } }

fn order(miner: Miner, ore: Ore) -> Order { Order { miner, ore } }

pub const all: List<Shift> = [
  Shift {
    title: "First toss",
    briefing: "Ada and Bo trade across the waist of the rock. It turns while a sack is in flight.",
    spin: 0.38,
    crew: [:ada, :bo],
    pockets: [pocket(:bo_deep, :ice), pocket(:ada_deep, :gold)],
    orders: [order(:ada, :ice), order(:bo, :gold)],
    forecast: 16.0,
    par: 2,
  },
  Shift {
    title: "Hollow ground",
    briefing: "Fen owes Ada three sacks. Each hole that Fen digs changes how the next one flies.",
    spin: 0.42,
    crew: [:ada, :fen],
    pockets: [pocket(:fen_deep, :ice), pocket(:fen_cliff, :ice), pocket(:fen_far, :ice)],
    orders: [order(:ada, :ice), order(:ada, :ice), order(:ada, :ice)],
    forecast: 3.0,
    par: 4,
  },
  Shift {
    title: "Handle with care",
    briefing: "Opal is too brittle for a long, hard throw. Anyone who catches a sack can pass it on.",
    spin: 0.42,
    crew: Miner.all,
    pockets: [pocket(:bo_cliff, :opal), pocket(:eli_deep, :opal)],
    orders: [order(:fen, :opal), order(:cruz, :opal)],
    forecast: 3.0,
    par: 5,
  },
  Shift {
    title: "Backspin",
    briefing: "A tug has set the rock turning the other way. Every curve now bends to the other side.",
    spin: -0.5,
    crew: [:ada, :bo, :cruz, :dara, :fen],
    pockets: [pocket(:dara_deep, :ice), pocket(:fen_cliff, :opal), pocket(:cruz_deep, :gold)],
    orders: [order(:bo, :ice), order(:cruz, :opal), order(:ada, :gold)],
    forecast: 6.0,
    par: 6,
  },
  Shift {
    title: "The long way round",
    briefing: "Bo lives next door, but the spin sweeps him away. Throw high, and let him come round.",
    spin: -0.62,
    crew: [:ada, :bo],
    pockets: [pocket(:ada_deep, :gold)],
    orders: [order(:bo, :gold)],
    forecast: 11.0,
    par: 2,
  },
  Shift {
    title: "Last freighter out",
    briefing: "Six orders, and the whole crew out. By the end, a quarter of the rock will be gone.",
    spin: 0.5,
    crew: Miner.all,
    pockets: [
      pocket(:dara_deep, :gold),
      pocket(:bo_deep, :ice),
      pocket(:ada_cliff, :opal),
      pocket(:fen_deep, :opal),
      pocket(:cruz_deep, :ice),
      pocket(:eli_deep, :gold),
    ],
    orders: [
      order(:cruz, :gold),
      order(:dara, :ice),
      order(:bo, :opal),
      order(:cruz, :opal),
      order(:ada, :ice),
      order(:fen, :gold),
    ],
    forecast: 5.0,
    par: 9,
  },
  Shift {
    title: "Lighten the load",
    briefing: "The rock under Cruz pulls opal in too hard. Drill some away, and it might land softly.",
    spin: -0.1,
    crew: [:cruz, :dara],
    pockets: [pocket(:dara_deep, :opal)],
    orders: [order(:cruz, :opal)],
    forecast: 16.0,
    par: 2,
    max_bores: 2,
  },
  Shift {
    title: "Straight through",
    briefing: "No way round will get the ice to Eli. But the waist is thin, and a row of bores is a tunnel.",
    spin: 0.12,
    crew: [:ada, :eli],
    pockets: [pocket(:ada_deep, :ice), pocket(:eli_deep, :gold)],
    orders: [order(:eli, :ice), order(:ada, :gold)],
    forecast: 16.0,
    par: 4,
    max_bores: 5,
  },
  Shift {
    title: "Off duty",
    briefing: "No orders, and the whole flight is forecast. Spin the rock up, dig, and play catch.",
    spin: 0.5,
    crew: Miner.all,
    pockets: Site.all.map(site => pocket(site, Ore.all[Int(site) % Ore.all.size])),
    orders: [],
    forecast: 40.0,
    par: 0,
    max_bores: 5,
  },
]

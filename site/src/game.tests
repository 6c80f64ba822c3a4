import ./flight { Ending, Sample }
import ./plane { Vector, origin, vector }
import ./samples {
  feeble_toss, flight_of, new_game, play_sack, sack_from, shift_titled, spot, titles_with_no_drill,
}
import ./shifts { Site }
import ./solutions { bos_opal_to_ada, fens_deep_ice_to_ada }

// The kilometers in a pixel of the large picture, at its closest on a laptop.
const pixel = 0.04

fn restored(game: Game) -> Game {
  Game.restore(shift_titled(game.shift.title), game.snapshot())
    else panic("a real game was refused")
}

test "one sack fills one of three identical orders, and can't be thrown again" {
  var game = new_game("Hollow ground")
  for _ in 0..2 { play_sack(edit game, :fen_deep, fens_deep_ice_to_ada) }
  expect game.sacks == [:delivered(0), :buried, :buried]
  expect game.open_orders().size == 2 and game.throws == 1 and game.rock.hollows.size == 1
}

test "a throw that worked misses once another hollow has been dug" {
  var game = new_game("Hollow ground")
  for site in [Site.fen_deep, :fen_cliff] { play_sack(edit game, site, fens_deep_ice_to_ada) }
  expect game.sacks == [:delivered(0), :held(:fen), :buried]
}

test "a miner keeps a sack that they didn't order" {
  var game = new_game("Handle with care")
  play_sack(edit game, :bo_cliff, bos_opal_to_ada)
  expect game.holder_of(sack_from(game, :bo_cliff)) == :ada and game.open_orders().size == 2
}

test "nobody digs or throws while a sack is in the air" {
  var game = new_game("Hollow ground", dug: [:fen_deep, :fen_cliff])
  for site in [Site.fen_deep, :fen_cliff] { game.throw(sack_from(game, site), feeble_toss) }
  game.dig(sack_from(game, :fen_far))
  expect game.sacks == [:flying, :held(:fen), :buried] and game.throws == 1
}

test "a miner who is off the shift lets by a sack that they could have caught" {
  game = new_game("First toss", dug: [:ada_deep])
  flight = flight_of(game, :ada_deep, Aim { lean: -90, power: 50 })
  expect fly(game.rock, Throw { ..flight.throw, crew: Miner.all }).ending == :caught(:fen)
  expect flight.ending == :crashed
}

test "a sack that's passed on and then missed goes back to its thrower, and not its digger" {
  (aim, ending) =
    each((feeble_toss, Ending.crashed), (Aim { lean: -60, power: 180 }, Ending.adrift))
  var game = new_game("Handle with care")
  play_sack(edit game, :bo_cliff, bos_opal_to_ada)
  expect Site.bo_cliff.miner == :bo and flight_of(game, :bo_cliff, aim).ending == ending
  play_sack(edit game, :bo_cliff, aim)
  expect game.sacks == [:held(:ada), :buried]
}

test "a sack that enters a ring just under its safe speed is caught before it speeds up" {
  var game = new_game("First toss")
  play_sack(edit game, :bo_deep, Aim { lean: -75, power: 82 })
  expect game.sacks == [:delivered(0), :buried]
}

test "a sack that hits the thin lip of a hollow crashes, and isn't caught beyond it" {
  game = new_game("Backspin", dug: [:dara_deep, :fen_cliff])
  expect flight_of(game, :fen_cliff, Aim { lean: -19, power: 84 }).ending == :crashed
}

// The longest stretch of the path on the screen, in kilometers, for which the sack was inside the
// rock or could have been caught. It looks once a second, wherever the flight's own samples are.
fn longest_overrun(flight: Flight, rock: Rock) -> F64 {
  Throw { thrower, crew, safe_speed, .. } = flight.throw
  var longest = 0.0, stretch_start: Vector? = none, has_left = false
  for second in 0..=(flight.duration() * 1000.0).to_int_clamped(0) {
    Sample { position, velocity } = flight.at(F64(second) / 1000.0)
    has_left = has_left or thrower.distance_to(position) > 1.7 + pixel
    is_catchable = velocity.length() < safe_speed
      and crew.any(miner => miner.distance_to(position) <= 1.7 and (has_left or miner != thrower))
    if is_catchable or rock.is_solid_at(position) {
      start = stretch_start else position
      stretch_start = start
      longest = max(longest, (position - start).length())
    } else {
      stretch_start = none
    }
  }

  longest
}

test "no sack is seen to go on once it has met the rock or could be caught" (
  number: u8,
  digs: List<u8>,
  chosen: u8,
  aim: Aim,
) {
  var game = Game(shifts.all[Int(number) % shifts.all.size])
  for dug in digs + [chosen] { game.dig(Int(dug) % game.sacks.size) }
  flight = game.forecast(Int(chosen) % game.sacks.size, aim) else panic("it has been dug")
  expect longest_overrun(flight, game.rock) < pixel
}

test "a bore takes rock but gives no sack, and filling it in puts the rock back" {
  var game = new_game("Off duty")
  game.drill(spot(5, 25))
  expect game.rock.share_left().is_near(0.97, 0.005) and game.bores_left() == 4
  expect not game.rock.is_solid_at(vector(0.5, 1.26)) and game.rock.is_solid_at(vector(0.5, 1.24))
  expect game.sacks == new_game("Off duty").sacks
  game.fill_in(0)
  expect game == new_game("Off duty")
}

test "filling in a bore leaves the hollows that it overlapped" {
  var game = new_game("Off duty", dug: [:eli_deep])
  for place in [spot(0, 5), spot(0, 15)] { game.drill(place) }
  game.fill_in(0)
  expect game.bores == [spot(0, 15)]
  expect [vector(0.0, 0.0), vector(0.0, 1.2), vector(-1.2, 0.5)].map(
    it => game.rock.is_solid_at(it)
  ) == [false, false, true]
}

test "the newest hollow is the last, so that its rim is painted over the others" {
  var game = new_game("Off duty", dug: [:eli_deep])
  game.drill(spot(0, 15))
  game.dig(sack_from(game, :ada_deep))
  expect game.rock.hollows == [Site.eli_deep.hollow(), spot(0, 15).hollow(), Site.ada_deep.hollow()]
}

test "nobody drills or fills in while a sack is in the air, and neither changes the forecast" {
  var game = new_game("Off duty")
  game.drill(spot(5, 25))
  gold = sack_from(game, :ada_deep)
  game.dig(gold)
  game.throw(gold, feeble_toss)
  in_flight = copy game
  game.drill(spot(5, 25))
  game.fill_in(0)
  expect game == in_flight

  game.land()
  game.drill(spot(5, 25))
  game.fill_in(0)
  expect (game.throws, game.forecast_time(), game.bores.size) == (1, 43.0, 1)
}

expect titles_with_no_drill.all(title => new_game(title).bores_left() == 0)

// These spots are a kilometer apart, so that most are on the rock and many overlap.
type KmAlong = Int where -10 <= it <= 10
type KmAcross = Int where -5 <= it <= 5
type Work = dig(u8) | put_back(Site) | drill(KmAlong, KmAcross) | fill_in(u8)

// README.md's rules for where a bore may be, on a shift with the whole crew and five bores.
fn model_allows(center: Vector, buried: [Site], bores: [Vector]) -> Bool {
  bores.size < 5
    and peanut.contains(center)
    and buried.all(site => (center - vector(site.x, site.y)).length() >= site.radius + 2.5 / 2.0)
    and Miner.all.all(miner => (center - miner.stance().feet).length() >= 1.5)
}

fn model_is_hollow(point: Vector, buried: [Site], bores: [Vector]) -> Bool {
  bores.any(center => (point - center).length() < 2.5 / 2.0) or Site.all.any(site => {
    not buried.has(site) and (point - vector(site.x, site.y)).length() < site.radius
  })
}

test "whatever is dug, put back, drilled and filled in, the rock is what a plain model says" (
  first_dug: List<Site>,
  work: List<Work>,
  aim: Aim,
) {
  set_time_limit(120s)
  var game = new_game("Off duty", dug: first_dug + [:ada_deep])
  var buried = Site.all.filter(it => not first_dug.has(it) and it != :ada_deep)
  var bores = List<Vector>()
  gold = sack_from(game, :ada_deep)
  for step in work {
    match step {
      :dig(n) => {
        site = Site.all[Int(n) % Site.all.size]
        game.dig(sack_from(game, site))
        buried.retain(it => it != site)
      }
      :put_back(site) => {
        game.put_back(sack_from(game, site))
        is_clear =
          bores.all(it => (it - vector(site.x, site.y)).length() >= site.radius + 2.5 / 2.0)
        if is_clear and not buried.has(site) { buried.push(site) }
      }
      :drill(x, y) => {
        preview = game.preview(spot(10 * x, 10 * y), gold, aim)
        game.drill(spot(10 * x, 10 * y))
        is_allowed = model_allows(vector(F64(x), F64(y)), buried, bores)
        if is_allowed { bores.push(vector(F64(x), F64(y))) }
        expect preview == if is_allowed { game.forecast(gold, aim) } else { none }
      }
      :fill_in(n) => {
        game.fill_in(Int(n) % 6)
        if Int(n) % 6 < bores.size { _ = bores.remove(Int(n) % 6) }
      }
    }

    expect game.bores.map(bore => bore.center()) == bores
    expect Site.all.all(site => game.can_dig(sack_from(game, site)) == buried.has(site))
  }

  var pull = origin
  for column in peanut.columns {
    is_hollow = model_is_hollow(column.position, buried, bores)
    expect game.rock.is_solid_at(column.position) == not is_hollow
    if not is_hollow { pull += column.pull_on(vector(2.0, 7.0)) }
  }

  expect game.rock.pull_at(vector(2.0, 7.0)) == pull
  again = restored(game)
  expect again.bores == game.bores and again.forecast(gold, aim) == game.forecast(gold, aim)
}

test "a sack that's put back leaves the rock as if it had never been dug" {
  var game = Game(each(shifts.all))
  untouched = copy game
  for sack in 0..game.sacks.size { game.dig(sack) }
  for sack in 0..game.sacks.size { game.put_back(sack) }
  expect game == untouched
}

test "a sack that's buried, delivered or not there can't be put back, nor any during a flight" {
  var game = new_game("Hollow ground")
  play_sack(edit game, :fen_deep, fens_deep_ice_to_ada)
  (delivered, held, buried) =
    (sack_from(game, :fen_deep), sack_from(game, :fen_cliff), sack_from(game, :fen_far))
  game.dig(held)
  landed = copy game
  for sack in [-1, delivered, buried, game.sacks.size] { game.put_back(sack) }
  expect game == landed and game.sacks == [:delivered(0), :held(:fen), :buried]

  game.dig(buried)
  game.throw(held, feeble_toss)
  in_flight = copy game
  for sack in 0..game.sacks.size { game.put_back(sack) }
  expect game == in_flight
}

test "a sack that's been passed on can only be put back once it's been passed back" {
  var game = new_game("Handle with care")
  opal = sack_from(game, :bo_cliff)
  play_sack(edit game, :bo_cliff, Aim { lean: -70, power: 90 })
  game.put_back(opal)
  expect game.sacks == [:held(:ada), :buried] and game.hindrance_to(opal) == :dug_by(:bo)
  play_sack(edit game, :bo_cliff, Aim { lean: -50, power: 85 })
  game.put_back(opal)
  expect game.sacks == [:buried, :buried] and game.throws == 2
}

test "a sack isn't put back while a bore overlaps its pocket, and one step further off is clear" {
  // The opal is 1.5 km in radius, so a bore's center has to be 2.75 km from (4.1, -2.6).
  var game = new_game("Lighten the load", dug: [:dara_deep])
  opal = sack_from(game, :dara_deep)
  for place in [spot(69, -26), spot(68, -26)] { game.drill(place) }
  drilled = copy game
  game.put_back(opal)
  expect game == drilled and game.hindrance_to(opal) == :bore_in_the_way(1)
  game.fill_in(1)
  game.put_back(opal)
  expect game.sacks == [:buried] and restored(game).bores == [spot(69, -26)]
}

test "a sack that's put back and dug straight out again leaves every throw flying as it did" (
  dug: List<Site>,
  places: List<(KmAlong, KmAcross)>,
  again: Site,
  thrown: Site,
  aim: Aim,
) {
  set_time_limit(120s)
  var game = new_game("Off duty", dug: [again] + dug + [thrown])
  for (x, y) in places { game.drill(spot(10 * x, 10 * y)) }
  before = flight_of(game, thrown, aim)
  game.put_back(sack_from(game, again))
  game.dig(sack_from(game, again))
  expect flight_of(game, thrown, aim) == before
}

// Paints the state of play, from back to front. Both views are painted by this one function.
import browser
import ./camera { Camera }
import ./crew { Miner, Stance }
import ./effects
import ./flight { Flight, fly }
import ./lens { Picture }
import ./paint/bores
import ./paint/bursts
import ./paint/figures
import ./paint/gravity
import ./paint/ground
import ./paint/shapes { Pen }
import ./paint/sky
import ./paint/trails
import ./plane { Vector, angle_of }
import ./play
import ./rock { Rock }
import ./tags { Area, Tag, area_of_arrowhead, arrange, arrange_numbers }

// The needles are slow to work out. They follow the rock alone, or each step of the Spin slider
// would work them out again.
live rock_left = play.game.rock
live needles = gravity.needles_around(@rock_left)

// How the throw in hand would have flown if nobody had dug.
live undug_flight: Flight? = if lens.shows_gravity {
  play.forecast.map(it => fly(Rock([]), it.throw))
} else {
  none
}

// `controls` are the parts of the picture that the page covers.
pub fn paint(pen: Pen, camera: Camera, picture: Picture, controls: [Area]) {
  pen.line_cap = :round
  pen.line_join = :round
  sky.paint(pen, camera, play.game.shift.spin)
  if lens.shows_gravity and picture == :large { gravity.paint(pen, camera, @needles) }
  for miner in play.game.shift.crew { figures.paint_reach(pen, camera, miner) }
  ground.paint(pen, camera, play.game.rock.hollows)
  for sack, pocket in play.game.shift.pockets {
    if play.game.sacks[sack] == :buried { ground.paint_pocket(pen, camera, pocket) }
  }

  crew_tags = paint_crew(pen, camera)
  if play.circle is some(spot) {
    bores.paint_circle(pen, camera, spot, play.refusal is not none)
  }

  paint_last_trail(pen, camera)
  if picture == :large { paint_bore_numbers(pen, camera, controls) }
  paint_next_throw(pen, camera, picture)
  if picture == :large { paint_tags(pen, camera, crew_tags, controls) }
  paint_flying_sack(pen, camera, picture)
  for burst in effects.bursts { bursts.paint(pen, camera, burst) }
}

// Returns the miners' tags, which are placed together and painted later.
fn paint_crew(pen: Pen, camera: Camera) -> List<Tag> {
  orders = play.game.open_orders()
  var crew_tags = List<Tag>()
  for miner in play.game.shift.crew {
    wanted = orders.filter(order => order.miner == miner).map(order => order.ore)
    is_idle = wanted.is_empty() and not play.shown_sacks.has(:held(miner))
    figures.paint_miner(pen, camera, miner, if is_idle { :idle } else { :ready })
    paint_sacks_of(pen, camera, miner)
    crew_tags.push(Tag { miner, wanted })
  }

  crew_tags
}

fn paint_tags(pen: Pen, camera: Camera, crew_tags: [Tag], controls: [Area]) {
  var in_the_way: List<Area> = controls
  if play.forecast is some(flight) {
    (from, length) = arrow_of(flight, camera)
    in_the_way.push(area_of_arrowhead(from, length))
  }

  for i, area in arrange(crew_tags, camera, in_the_way) {
    figures.paint_tag(pen, crew_tags[i], area.center)
  }
}

fn paint_bore_numbers(pen: Pen, camera: Camera, controls: [Area]) {
  for bore, area in arrange_numbers(play.game.bores, camera, controls) {
    bores.paint_number(pen, bore, area.center)
  }
}

// The chosen sack is in its miner's right hand, and any others are stacked on the left.
fn paint_sacks_of(pen: Pen, camera: Camera, miner: Miner) {
  Stance { feet, up, .. } = miner.stance()
  var stacked = 0.0
  for sack, pocket in play.game.shift.pockets {
    if play.shown_sacks[sack] != :held(miner) { continue }
    if play.chosen_sack != sack { stacked += 0.5 }
    (left, height) = if play.chosen_sack == sack { (-0.8, 1.7) } else { (0.95, stacked) }
    position = feet + up * height + up.perpendicular() * left
    figures.paint_sack(pen, camera, position, pocket.ore, angle_of(up))
  }
}

fn paint_last_trail(pen: Pen, camera: Camera) {
  last = play.last_throw else return
  if play.flight_time is none { trails.paint_finished(pen, camera, last.flight) }
}

fn paint_flying_sack(pen: Pen, camera: Camera, picture: Picture) {
  last = play.last_throw else return
  time = play.flight_time else return
  trails.paint_in_flight(pen, camera, last.flight, play.game.ore_of(last.sack), time)
  if picture == :large { trails.paint_speed(pen, camera, last.flight, time) }
}

fn paint_next_throw(pen: Pen, camera: Camera, picture: Picture) {
  flight = play.forecast else return
  horizon = play.forecast_time
  if @undug_flight is some(undug) { trails.paint_undug(pen, camera, undug, horizon) }
  trails.paint_forecast(pen, camera, flight, horizon)
  if picture == :large {
    (from, length) = arrow_of(flight, camera)
    trails.paint_arrow(pen, from, length)
  }
}

// Where a throw's arrow starts on the screen, and the pixels from there to its tip.
fn arrow_of(flight: Flight, camera: Camera) -> (Vector, Vector) {
  start = flight.samples[0]
  (camera.place(start.position), camera.to_screen(start.velocity) * camera.pixels_per_speed())
}

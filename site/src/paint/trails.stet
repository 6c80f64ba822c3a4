// The paths of flights: the one that's forecast, the one in the air, and the one before.
import browser
import ../camera { Camera }
import ../crew { reach }
import ../flight { Flight, time_step }
import ../outcome { speed_text }
import ../peanut
import ../plane { Vector, vector }
import ../shifts { Ore }
import ./figures
import ./shapes { Pen, add_line, disc, label, line, ring, stroke }

const safe = "#6ff0a8"
const too_fast = "#ff6b6b"
const neutral = "#c4c6d0"

fn is_safe_at(flight: Flight, time: F64) -> Bool {
  flight.at(time).velocity.length() < flight.throw.safe_speed
}

// The dots are evenly spaced in time, so they spread out where the sack is quick. They're neutral
// until it has left its thrower's ring, since no speed would get it caught before then.
pub fn paint_forecast(pen: Pen, camera: Camera, flight: Flight, horizon: F64) {
  is_whole = flight.duration() <= horizon
  if is_whole and flight.ending != :adrift { paint_rock_at_landing(pen, camera, flight) }

  path = camera.path_of(flight, horizon, 0.0)
  size = (camera.scale * 0.16).clamp(1.3, 2.8)
  time_to_clear = flight.time_to_clear() else F64.infinity()
  for step in 0..path.size by 3 {
    time = F64(step) * time_step
    pen.global_alpha = if is_whole { 1.0 } else { min(F64(path.size - step) / 18.0, 1.0) }
    if time < time_to_clear {
      disc(pen, path[step], size, neutral)
    } else if is_safe_at(flight, time) {
      disc(pen, path[step], size, safe)
    } else {
      ring(pen, path[step], size, too_fast, 1.3)
    }
  }

  pen.global_alpha = 1
  if is_whole { paint_landing(pen, camera, flight, path[path.size - 1]) }
}

pub fn paint_undug(pen: Pen, camera: Camera, flight: Flight, horizon: F64) {
  pen.set_line_dash([7.0, 6.0])
  line(pen, camera.path_of(flight, horizon, 0.0), "#8fb2ff", 1.6)
  pen.set_line_dash(List<F64>())
}

// From space, a throw is aimed at where the catcher is going to be.
fn paint_rock_at_landing(pen: Pen, camera: Camera, flight: Flight) {
  later = camera.after_turn(flight.throw.spin * flight.duration())
  pen.global_alpha = 0.55 * camera.attitude.spaceness
  pen.set_line_dash([3.0, 5.0])
  line(pen, peanut.outline.map(point => later.place(point)), "#c5cbe6", 1.0)
  for miner in flight.throw.crew {
    ring(pen, later.place(miner.stance().hands), reach * later.scale, miner.color, 1.5)
  }

  pen.set_line_dash(List<F64>())
}

fn paint_landing(pen: Pen, camera: Camera, flight: Flight, spot: Vector) {
  size = (camera.scale * 0.4).clamp(3.0, 6.0)
  match flight.ending {
    :caught(_) => {
      disc(pen, spot, size * 0.8, safe)
      ring(pen, spot, size * 1.6, safe, size / 3.0)
    }
    :crashed => for arm in [vector(size, size), vector(size, -size)] {
      line(pen, [spot - arm, spot + arm], too_fast, size / 2.0)
    }
    :adrift => {}
  }
}

pub fn paint_in_flight(pen: Pen, camera: Camera, flight: Flight, ore: Ore, time: F64) {
  path = camera.path_of(flight, time, time)
  line(pen, path, "{ore.color}99", 1.5)
  for length in [10, 25, 50] {
    line(pen, path[max(path.size - length, 0)..], "{ore.color}55", camera.scale * 0.2)
  }

  figures.paint_sack(pen, camera, flight.at(time).position, ore, time * 4.0)
}

pub fn paint_speed(pen: Pen, camera: Camera, flight: Flight, time: F64) {
  claim before label(_, text, _, _) { text == speed_text(flight.at(time).velocity.length()) }

  sample = flight.at(time)
  is_clear = flight.time_to_clear() is some(cleared) and time >= cleared
  color = if not is_clear { neutral } else if is_safe_at(flight, time) { safe } else { too_fast }
  spot = camera.place(sample.position) - vector(0.0, 26.0)
  label(pen, speed_text(sample.velocity.length()), spot, color)
}

// A finished flight is shown as it looked on landing, so its end stays on the same spot of ground.
pub fn paint_finished(pen: Pen, camera: Camera, flight: Flight) {
  path = camera.path_of(flight, flight.duration(), flight.duration())
  line(pen, path, "#ffffff50", 1.2)
  if flight.ending != :adrift { disc(pen, path[path.size - 1], 3.5, "#ffffff") }
}

// The arrow of a throw, which runs from a point on the screen by `length` pixels.
pub fn paint_arrow(pen: Pen, from: Vector, length: Vector) {
  tip = from + length
  back = length.normalize_or_zero() * -9.0
  side = back.perpendicular() * 0.65
  pen.begin_path()
  add_line(pen, [from, tip])
  add_line(pen, [tip + back + side, tip, tip + back - side])
  stroke(pen, "#ffffffd8", 2.5)
  disc(pen, tip + back * 0.4, 15.0, "#ffffff22")
}

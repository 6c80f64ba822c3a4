// How the game is being looked at. Nothing in play.stet depends on this.
import ./camera { Attitude, Camera, Viewpoint }
import ./flight { Flight, sample_time }
import ./plane { Vector, origin }
import ./play
import ./pointer

const closest_radius = 15.0

// The small picture always shows the view that the large one doesn't.
pub type Picture = large | small

pub var viewpoint = Viewpoint.miner
pub var shows_gravity = false
var large_attitude = Attitude(:miner, play.miner)
var small_attitude = Attitude(:space, play.miner)
var radius = closest_radius

pub fn look_from(chosen: Viewpoint) { @viewpoint = chosen }

pub fn toggle_gravity() { @shows_gravity = not @shows_gravity }

pub fn camera_for(picture: Picture, size: Vector) -> Camera {
  Camera(if picture == :large { @large_attitude } else { @small_attitude }, size, @radius)
}

// A direction on the large picture, as one on the rock's map.
pub fn to_map(heading: Vector) -> Vector { camera_for(:large, origin).to_map(heading) }

// Moves the cameras on by one frame, in which the rock spun by `turn`.
pub fn follow(seconds: F64, turn: F64) {
  ease = 1.0 - (-5.0 * seconds).exp()
  @large_attitude.follow(@viewpoint, play.miner, turn, ease)
  @small_attitude.follow(@viewpoint.other(), play.miner, turn, ease)
  @radius += (wanted_radius() - @radius) * ease / 2.0
}

// The cameras pull back to fit the path, but give away no more of it than is about to be shown.
fn wanted_radius() -> F64 {
  // They hold still under a circle that's being dragged, or that has no forecast to fit.
  if play.is_placing and (pointer.is_dragging or play.forecast is none) { return @radius }
  if play.forecast is some(flight) { return radius_to_fit(flight, play.forecast_time) }
  last = play.last_throw else return closest_radius
  radius_to_fit(last.flight, (play.flight_time else last.flight.duration()) + 1.5)
}

fn radius_to_fit(flight: Flight, until: F64) -> F64 {
  var widest = closest_radius
  for i, sample in flight.samples {
    if F64(i) * sample_time <= until { widest = max(widest, sample.position.length() * 1.2) }
  }

  widest
}

// The two points of view. A camera only decides where things go on the screen, so it can't change a
// flight or its landing.
import math { pi }
import ./crew { Miner }
import ./flight { Flight, time_step }
import ./plane { Vector, angle_of, direction, shortest_turn, turned, vector }

pub table Viewpoint | spaceness: F64 {
  miner             | 0.0
  space             | 1.0
}

pub fn Viewpoint.other(self) -> Viewpoint {
  if self == :space { :miner } else { :space }
}

// How far the rock and the stars are turned on the screen. `spaceness` glides from 0, where the
// rock holds still, to 1, where the stars do.
pub data Attitude { rock_angle: F64, sky_angle: F64, spaceness: F64 }

pub fn Attitude.new(viewpoint: Viewpoint, miner: Miner) -> Attitude {
  Attitude { rock_angle: upright_angle(miner), sky_angle: 0.0, spaceness: viewpoint.spaceness }
}

fn upright_angle(miner: Miner) -> F64 { pi / 2.0 - angle_of(miner.stance().up) }

// Lets the rock spin by `turn`, and moves the fraction `ease` of the way to a point of view.
pub fn Attitude.follow(edit self, viewpoint: Viewpoint, miner: Miner, turn: F64, ease: F64) {
  @spaceness += (viewpoint.spaceness - @spaceness) * ease
  righting = shortest_turn(@rock_angle, upright_angle(miner)) * ease
  rock_turn = turn * @spaceness + righting * (1.0 - @spaceness)
  @rock_angle += rock_turn
  @sky_angle += rock_turn - turn
}

// `center` is where the rock's axis is on the screen, and `scale` is in pixels a kilometer.
pub data Camera { attitude: Attitude, center: Vector, scale: F64 }

// A camera that shows everything within `radius` of the axis.
pub fn Camera.new(attitude: Attitude, size: Vector, radius: F64) -> Camera {
  Camera { attitude, center: size / 2.0, scale: min(size.x, size.y) / (2.0 * radius) }
}

// A direction on the rock's map as one on the screen, where y points down.
pub fn Camera.to_screen(self, heading: Vector) -> Vector {
  turned(heading, @attitude.rock_angle) * vector(1.0, -1.0)
}

pub fn Camera.to_map(self, heading: Vector) -> Vector {
  turned(heading * vector(1.0, -1.0), -@attitude.rock_angle)
}

pub fn Camera.place(self, point: Vector) -> Vector { @center + @to_screen(point) * @scale }

pub fn Camera.point_under(self, pixel: Vector) -> Vector { @to_map(pixel - @center) / @scale }

// The camera once the rock has spun on by `turn`. A miner turns with it, and sees no change.
pub fn Camera.after_turn(self, turn: F64) -> Camera {
  rock_angle = @attitude.rock_angle + turn * @attitude.spaceness
  Camera { ..self, attitude: Attitude { ..@attitude, rock_angle } }
}

// A flight's path on the screen from the throw to the time `until`, as it looks at the time `now`.
pub fn Camera.path_of(self, flight: Flight, until: F64, now: F64) -> List<Vector> {
  end = min(until, flight.duration())
  steps = (end / time_step).ceil().to_int_clamped(0, flight.samples.size)
  List.filled_by(steps + 1, step => {
    time = min(F64(step) * time_step, end)
    @after_turn(flight.throw.spin * (time - now)).place(flight.at(time).position)
  })
}

// The way to the sun, on the rock's map.
pub fn Camera.sunward(self) -> Vector {
  direction(0.75 * pi + @attitude.sky_angle - @attitude.rock_angle)
}

// The scale of a throw's arrow. It ignores the zoom, so that the arrow stays under a dragging hand.
pub fn Camera.pixels_per_speed(self) -> F64 { min(@center.x, @center.y) / 14.0 }

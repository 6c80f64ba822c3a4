import ./aim { Aim }
import ./flight { Throw, fly, sample_time, samples_per_step }
import ./plane { origin }
import ./rock { Hollow, Rock }

fn camera_from(viewpoint: Viewpoint, miner: Miner) -> Camera {
  Camera(Attitude(viewpoint, miner), vector(800.0, 600.0), 15.0)
}

fn flight_over(rock: Rock, thrower: Miner, aim: Aim) -> Flight {
  fly(rock, Throw { thrower, aim, safe_speed: 5.0, spin: 0.5, crew: Miner.all })
}

fn is_close(a: Vector, b: Vector) -> Bool { (a - b).length() < 1e-6 }

test "in both views, and between them, the path ends on the same spot of ground" (
  thrower: Miner,
  aim: Aim,
  blend: u8,
) {
  flight = flight_over(Rock([]), thrower, aim)
  for spaceness in [0.0, 1.0, F64(blend) / 255.0] {
    attitude = Attitude { rock_angle: F64(blend), sky_angle: 0.0, spaceness }
    camera = Camera(attitude, vector(800.0, 600.0), 15.0)
    path = camera.path_of(flight, 99.0, flight.duration())
    expect is_close(camera.point_under(path[path.size - 1]), flight.landing().position)
  }
}

test "as the rock turns, the sack follows the line that was drawn before the throw" (
  viewpoint: Viewpoint,
  thrower: Miner,
  aim: Aim,
) {
  flight = flight_over(Rock([]), thrower, aim)
  var camera = camera_from(viewpoint, thrower)
  forecast = camera.path_of(flight, 99.0, 0.0)
  for i, sample in flight.samples {
    // The line has a point for each step, and one for the landing.
    if i % samples_per_step == 0 or i == flight.samples.size - 1 {
      expect is_close(camera.place(sample.position), forecast[i.ceil_div(samples_per_step)])
    }

    camera.attitude.follow(viewpoint, thrower, 0.5 * sample_time, 0.1)
  }
}

test "without gravity, the path is straight from space and curved for the miner" {
  flight = flight_over(Rock([Hollow { center: origin, radius: 20.0 }]), :bo, Aim {})
  viewpoint = each(Viewpoint.all)
  path = camera_from(viewpoint, :bo).path_of(flight, 4.0, 1.0)
  bend = (path[50] - path[0]).cross(path[100] - path[0]).abs()
  expect if viewpoint == :space { bend < 0.001 } else { bend > 1000.0 }
}

test "the stars hold still from space, and the miner stands upright in their own view" {
  var camera = camera_from(:space, :eli)
  for _ in 0..100 { camera.attitude.follow(:space, :eli, 0.02, 0.2) }
  expect camera.attitude.sky_angle == 0.0
  for _ in 0..100 { camera.attitude.follow(:miner, :fen, 0.02, 0.2) }
  expect is_close(camera.to_screen(Miner.fen.stance().up), vector(0.0, -1.0))
}

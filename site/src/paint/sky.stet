// The stars and the sun, which wheel around a miner and hold still in space.
import browser
import math { tau }
import random
import ../camera { Camera }
import ../plane { direction, origin, vector }
import ./shapes { Pen, disc, glow, night, stroke }

// A star's distance from the middle of the picture is 1 in its corners.
data Star { distance: F64, angle: F64, size: F64, color: Text }

const stars = scatter_stars()

fn scatter_stars() -> List<Star> {
  var rng = random.new(433)
  colors = ["#ffffffc0", "#b9ccff90", "#ffe2b880", "#ffffff50"]
  List.filled_by(260, i => Star {
    distance: rng.float().sqrt(),
    angle: rng.float() * tau,
    size: 0.8 + 1.4 * rng.float().powi(4),
    color: colors[i % colors.size],
  })
}

pub fn paint(pen: Pen, camera: Camera, spin: F64) {
  extent = camera.center.length()
  pen.fill_style = night
  pen.fill_rect(0, 0, camera.center.x * 2.0, camera.center.y * 2.0)

  pen.save()
  pen.translate(camera.center.x, camera.center.y)
  pen.rotate(-camera.attitude.sky_angle)
  glow(pen, vector(0.5, 0.3) * extent, extent * 0.7, "#4b2f8f", "44")
  sun = vector(-0.55, -0.55) * extent
  glow(pen, sun, extent * 0.8, "#2f6f9f", "55")
  glow(pen, sun, extent * 0.09, "#ffe9c2", "aa")
  disc(pen, sun, extent * 0.014, "#fffaf0")

  // The stars smear when they move, so that even a still picture shows which view it is.
  smear = 0.001 + spin.abs() * 0.04 * (1.0 - camera.attitude.spaceness)
  for star in stars[..(extent / 2.0).to_int_clamped(0, stars.size)] {
    pen.begin_path()
    pen.arc(0, 0, star.distance * extent, star.angle, star.angle + smear)
    stroke(pen, star.color, star.size)
  }

  pen.restore()
}

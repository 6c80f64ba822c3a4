// The asteroid, with its craters, its hollows and the ore that's still in it.
import browser
import math { tau }
import random
import ../camera { Camera }
import ../peanut
import ../plane { Vector, direction, vector }
import ../rock { Hollow }
import ../shifts { Pocket }
import ./shapes { Pen, add_circle, add_line, disc, enter_map, fill, glow, polygon, ring, stroke }

// Craters are only paint on the rock's face, and take nothing from its mass.
data Crater { center: Vector, radius: F64 }

const craters = scatter_craters()

fn scatter_craters() -> List<Crater> {
  var rng = random.new(216), found = List<Crater>()
  for _ in 0..260 {
    center = vector(rng.float() * 20.0 - 10.0, rng.float() * 14.0 - 7.0)
    radius = 0.05 + 0.75 * rng.float().powi(7)
    has_room = found.all(other => (other.center - center).length() > other.radius + radius + 0.2)
    if has_room and peanut.contains(center) { found.push(Crater { center, radius }) }
  }

  found
}

pub fn paint(pen: Pen, camera: Camera, hollows: [Hollow]) {
  sunward = camera.sunward()
  enter_map(pen, camera)
  for hollow in hollows {
    begin_everything(pen)
    add_circle(pen, hollow.center, hollow.radius)
    pen.clip(:evenodd)
  }

  begin_outline(pen)
  pen.clip()
  fill(pen, "#8c7468")
  for width in [4.6, 2.4, 0.8] { stroke(pen, "#e0bd9a1a", width) }
  for crater in craters { paint_crater(pen, crater, sunward) }
  for hollow in hollows {
    ring(pen, hollow.center + sunward * 0.1, hollow.radius, "#2b2030a0", 0.4)
    ring(pen, hollow.center - sunward * 0.1, hollow.radius, "#f0d2b0", 0.14)
  }

  for depth in [0.5, 1.3, 2.4, 3.8] { paint_edge(pen, sunward * depth, "#17122e40") }
  for depth in [0.16, 0.6] { paint_edge(pen, sunward * -depth, "#ffe6c050") }
  pen.restore()
}

fn begin_outline(pen: Pen) {
  pen.begin_path()
  add_line(pen, peanut.outline)
  pen.close_path()
}

// Starts a path that covers the whole rock, so that the next shape is cut out of it.
fn begin_everything(pen: Pen) {
  pen.begin_path()
  pen.rect(-20, -20, 40, 40)
}

// Tints the rim that the rock would uncover if it slid by `offset`.
fn paint_edge(pen: Pen, offset: Vector, color: Str) {
  begin_everything(pen)
  add_line(pen, peanut.outline.map(point => point + offset))
  fill(pen, color)
}

fn paint_crater(pen: Pen, crater: Crater, sunward: Vector) {
  disc(pen, crater.center, crater.radius, "#3d2c3468")
  if crater.radius < 0.15 { return }
  disc(pen, crater.center - sunward * (crater.radius * 0.22), crater.radius * 0.8, "#a88c78b0")
}

pub fn paint_pocket(pen: Pen, camera: Camera, pocket: Pocket) {
  Hollow { center, radius } = pocket.site.hollow()
  enter_map(pen, camera)
  begin_outline(pen)
  pen.clip()
  disc(pen, center, radius, "#1c1526b0")
  glow(pen, center, radius * 1.4, pocket.ore.color, "66")
  var rng = random.new(Int(pocket.site))
  for i in 0..13 {
    // Turning by the golden angle each time spreads the nuggets evenly.
    spot = center + direction(F64(i) * 2.4) * (radius * 0.8 * (F64(i) / 12.0).sqrt())
    paint_nugget(
      pen,
      spot,
      direction(rng.float() * tau) * (0.2 + 0.14 * rng.float()),
      pocket.ore.color,
    )
  }

  pen.set_line_dash([0.2, 0.22])
  ring(pen, center, radius, pocket.ore.color, 0.07)
  pen.restore()
}

pub fn paint_nugget(pen: Pen, center: Vector, along: Vector, color: Str) {
  across = along.perpendicular() * 0.7
  polygon(pen, [center + along, center + across, center - along, center - across], color)
  polygon(pen, [center + along, center + across, center - along], "#ffffff70")
}

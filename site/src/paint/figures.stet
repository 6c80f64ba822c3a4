// The miners and their sacks, drawn far larger than life.
import browser
import math { pi }
import ../camera { Camera }
import ../crew { Miner, reach }
import ../plane { Vector, angle_of, direction, vector }
import ../shifts { Ore }
import ../tags { Tag, nugget_spacing }
import ./ground { paint_nugget }
import ./shapes { Pen, disc, glow, label, line, night, polygon, ring }

const suit = "#f1eee8"

// A pose says where the right hand is. The left one mirrors it.
pub table Pose | hand_x: F64 | hand_y: F64 {
  idle         | 0.42        | 0.6
  ready        | 0.58        | 1.3
}

pub fn paint_reach(pen: Pen, camera: Camera, miner: Miner) {
  hands = camera.place(miner.stance().hands)
  disc(pen, hands, reach * camera.scale, "{miner.color}1c")
  ring(pen, hands, reach * camera.scale, "{miner.color}88", 1.2)
}

pub fn paint_miner(pen: Pen, camera: Camera, miner: Miner, pose: Pose) {
  feet = camera.place(miner.stance().feet)
  pen.save()
  pen.translate(feet.x, feet.y)
  pen.rotate(angle_of(camera.to_screen(miner.stance().up)) + pi / 2.0)
  pen.scale(camera.scale * 1.1, camera.scale * -1.1)
  line(pen, [vector(0.0, 0.8), vector(0.0, 0.9)], miner.color, 0.72)
  for side in [-1.0, 1.0] {
    hand = vector(side * pose.hand_x, pose.hand_y)
    line(pen, [vector(side * 0.1, 0.6), vector(side * 0.2, 0.05)], suit, 0.21)
    line(pen, [vector(side * 0.2, 0.03), vector(side * 0.28, 0.03)], miner.color, 0.22)
    line(pen, [vector(side * 0.2, 0.95), hand], suit, 0.17)
    disc(pen, hand, 0.11, miner.color)
  }

  line(pen, [vector(0.0, 0.65), vector(0.0, 0.9)], suit, 0.48)
  line(pen, [vector(-0.07, 0.8), vector(0.07, 0.8)], miner.color, 0.14)
  disc(pen, vector(0.0, 1.36), 0.35, suit)
  line(pen, [vector(-0.08, 1.36), vector(0.08, 1.36)], "#1d2547", 0.36)
  disc(pen, vector(-0.1, 1.43), 0.055, "#ffffffd0")
  pen.restore()
}

pub fn paint_tag(pen: Pen, tag: Tag, spot: Vector) {
  Tag { miner, wanted } = tag
  rise = if wanted.is_empty() { 0.0 } else { 8.0 }
  label(pen, miner.title, spot - vector(0.0, rise), miner.color)
  for i, ore in wanted {
    across = (F64(i) - F64(wanted.size - 1) / 2.0) * nugget_spacing
    center = spot + vector(across, 9.0)

    // A dark edge sets it off from the arrow, or from ore in the ground.
    (down, right) = (vector(0.0, 9.5), vector(6.6, 0.0))
    polygon(pen, [center + down, center + right, center - down, center - right], night)
    paint_nugget(pen, center, vector(0.0, 7.0), ore.color)
  }
}

pub fn paint_sack(pen: Pen, camera: Camera, position: Vector, ore: Ore, tumble: F64) {
  spot = camera.place(position)
  size = max(camera.scale * 0.36, 3.5)
  neck = camera.to_screen(direction(tumble)) * size
  flare = neck.perpendicular() * 0.6
  glow(pen, spot, size * 3.2, ore.color, "70")
  polygon(pen, [spot + neck * 0.5, spot + neck * 1.6 + flare, spot + neck * 1.6 - flare], "#b98a52")
  disc(pen, spot, size, "#94683a")
  paint_nugget(pen, spot, neck * 0.75, ore.color)
}

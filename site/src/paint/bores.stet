// The drill's circle, and the bores' numbers. Their hollows are painted with the ground.
import browser
import ../bore { Spot, bore_radius }
import ../camera { Camera }
import ../plane { Vector }
import ../tags { number_radius }
import ./shapes { Pen, disc, label, night, ring }

const chalk = "#f0d2b0"

pub fn paint_circle(pen: Pen, camera: Camera, spot: Spot, is_refused: Bool) {
  (center, radius) = (camera.place(spot.center()), bore_radius * camera.scale)
  color = if is_refused { "#ff6b6b" } else { "#ffffff" }
  disc(pen, center, radius, "{night}88")
  ring(pen, center, radius, color, 2.0)
  disc(pen, center, 1.5, color)
}

pub fn paint_number(pen: Pen, bore: Int, center: Vector) {
  label(pen, "{bore + 1}", center, chalk)

  // Without this, the numbers of two bores that are side by side would read as one.
  ring(pen, center, number_radius, chalk, 1.0)
}

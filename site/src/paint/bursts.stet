// Chips that fly out from a dig, a catch or a crash.
import browser
import ../camera { Camera }
import ../effects { Burst }
import ../plane { direction }
import ./ground { paint_nugget }
import ./shapes { Pen, enter_map, ring }

pub fn paint(pen: Pen, camera: Camera, burst: Burst) {
  left = 1.0 - burst.progress
  radius = burst.effect.spread * (1.0 - left.powi(3))
  enter_map(pen, camera)
  pen.global_alpha = left
  ring(pen, burst.center, radius, burst.color, 0.12 * left)
  for i in 0..burst.effect.chips {
    spot = burst.center
      + direction(F64(i) * 2.4) * (radius * (0.35 + (F64(i * i) * 0.137).floor_mod(0.8)))
    paint_nugget(pen, spot, direction(F64(i) + burst.progress * 6.0) * 0.22, burst.color)
  }

  pen.restore()
}

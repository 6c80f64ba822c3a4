// The few strokes that every picture is made of.
import browser
import math { tau }
import ../camera { Camera }
import ../plane { Vector }

pub type Pen = CanvasRenderingContext2D

pub const night = "#0a0d1c"

// Until `pen.restore()`, the pen draws in kilometers on the rock's map.
pub fn enter_map(pen: Pen, camera: Camera) {
  pen.save()
  pen.translate(camera.center.x, camera.center.y)
  pen.scale(camera.scale, -camera.scale)
  pen.rotate(camera.attitude.rock_angle)
}

pub fn add_line(pen: Pen, points: [Vector]) {
  for i, point in points {
    if i == 0 { pen.move_to(point.x, point.y) } else { pen.line_to(point.x, point.y) }
  }
}

pub fn add_circle(pen: Pen, center: Vector, radius: F64) {
  pen.move_to(center.x + radius, center.y)
  pen.arc(center.x, center.y, radius, 0, tau)
}

pub fn line(pen: Pen, points: [Vector], color: Str, width: F64) {
  pen.begin_path()
  add_line(pen, points)
  stroke(pen, color, width)
}

pub fn ring(pen: Pen, center: Vector, radius: F64, color: Str, width: F64) {
  pen.begin_path()
  add_circle(pen, center, radius)
  stroke(pen, color, width)
}

pub fn polygon(pen: Pen, points: [Vector], color: Str) {
  pen.begin_path()
  add_line(pen, points)
  fill(pen, color)
}

pub fn disc(pen: Pen, center: Vector, radius: F64, color: Str) {
  pen.begin_path()
  add_circle(pen, center, radius)
  fill(pen, color)
}

// A soft light. Its color has to be six hex digits, and `alpha` two.
pub fn glow(pen: Pen, center: Vector, radius: F64, color: Str, alpha: Str) {
  light = pen.create_radial_gradient(center.x, center.y, 0, center.x, center.y, radius)
  light.add_color_stop(0, "{color}{alpha}")
  light.add_color_stop(1, "{color}00")
  pen.fill_style = light
  pen.fill_rect(center.x - radius, center.y - radius, 2.0 * radius, 2.0 * radius)
}

pub fn label(pen: Pen, text: Str, center: Vector, color: Str) {
  pen.font = "600 13px system-ui, sans-serif"
  pen.text_align = :center
  pen.text_baseline = :middle
  pen.stroke_style = night
  pen.line_width = 4
  pen.stroke_text(text, center.x, center.y)
  pen.fill_style = color
  pen.fill_text(text, center.x, center.y)
}

pub fn stroke(pen: Pen, color: Str, width: F64) {
  pen.stroke_style = color
  pen.line_width = width
  pen.stroke()
}

pub fn fill(pen: Pen, color: Str) {
  pen.fill_style = color
  pen.fill(:evenodd)
}

// What the tests that read pixels share.
import test_tabs { BrowserTab, TestColor, css, open_blank_tab, wait }
import ./aim { Aim }
import ./camera { Attitude, Viewpoint }
import ./crew { Miner }
import ./flight { Flight }
import ./plane { Vector, vector }
import ./samples { flight_of, new_game }
import ./steps { choose_shift, set_aim }

pub const first_spin = 0.38

// This one falls into the waist, and stays low enough that the cameras don't pull back.
pub const short_throw = Aim { lean: -80, power: 60 }

// With reduced motion the rock only turns during a flight, so a test knows just how far it has.
pub fn open_still_game() -> BrowserTab {
  tab = open_blank_tab()
  tab.set_reduced_motion(true)
  tab.visit("/")
  tab.set_frame_rate(4)
  tab
}

pub fn open_still_shift(title: Str) -> BrowserTab {
  tab = open_still_game()
  choose_shift(tab, title)
  tab
}

// How Bo's ice flies on the first shift.
pub fn first_flight(aim: Aim) -> Flight {
  flight_of(new_game("First toss", dug: [:bo_deep]), :bo_deep, aim)
}

pub fn short_flight() -> Flight { first_flight(short_throw) }

// Where things ought to be on one canvas. The sums are done here, so that they check the camera's.
// `spin` is how fast the rock turns on the screen, which is 0 in a miner's view.
pub data Sight { tab: BrowserTab, canvas: Text, center: Vector, scale: F64, angle: F64, spin: F64 }

pub fn Sight.new(
  tab: BrowserTab,
  canvas: Str,
  spin: F64,
  upright: Miner = :bo,
  radius: F64 = 15.0,
) -> Sight {
  box = tab.bounding_box(css(canvas))
  center = vector(box.width, box.height) / 2.0
  scale = min(center.x, center.y) / radius
  Sight { tab, canvas, center, scale, angle: Attitude(:miner, upright).rock_angle, spin }
}

// Where a point of the rock's map is, once the rock has turned for `time`.
pub fn Sight.pixel_of(self, point: Vector, time: F64) -> Vector {
  angle = point.y.atan2(point.x) + @angle + @spin * time
  @center + vector(angle.cos(), -angle.sin()) * (point.length() * @scale)
}

pub fn Sight.color_at(self, pixel: Vector) -> TestColor {
  @tab.color_at(css(@canvas), pixel.x, pixel.y)
}

pub fn Sight.color_of(self, point: Vector, time: F64 = 0.0) -> TestColor {
  @color_at(@pixel_of(point, time))
}

pub fn color_on(tab: BrowserTab, canvas: Str, point: Vector, time: F64 = 0.0) -> TestColor {
  Sight(tab, canvas, first_spin).color_of(point, time)
}

// Bo has dug his ice and aimed it, and the dust has cleared. The screen is a sharp one, on which
// even a thin line fills a pixel.
pub fn open_aimed_game(aim: Aim, large: Viewpoint) -> BrowserTab {
  tab = open_still_game()
  if large == :space { tab.click("Swap the views") }
  tab.click("Dig Bo's ice")
  set_aim(tab, aim)
  wait(1500ms)
  sharpen(tab)
  tab
}

pub fn sharpen(tab: BrowserTab) {
  tab.resize(1280, 800, pixel_ratio: 2.0)
  wait(500ms)
}

// The large picture, and then the small one.
pub fn both_sights(tab: BrowserTab, large: Viewpoint) -> List<Sight> {
  (large_spin, small_spin) = if large == :space { (first_spin, 0.0) } else { (0.0, first_spin) }
  [Sight(tab, "#large", large_spin), Sight(tab, "#small", small_spin)]
}

pub fn is_green(color: TestColor) -> Bool {
  color.g > 150 and color.g > color.r + 30 and color.g > color.b + 20
}

pub fn is_white(color: TestColor) -> Bool { min(color.r, min(color.g, color.b)) > 245 }

pub fn is_red(color: TestColor) -> Bool { color.r > 220 and color.g < 130 and color.b < 130 }

// The arrow is nearly opaque, so it's paler than the gray dots.
pub fn is_pale(color: TestColor) -> Bool { min(color.r, min(color.g, color.b)) > 210 }

// The sky is blue, and even in the deepest shade the rock is nearly as red as it's blue.
pub fn shows_rock(sight: Sight, point: Vector) -> Bool {
  color = sight.color_of(point)
  color.r > 35 and color.r * 10 > color.b * 7
}

// The tip of a throw that goes straight up. At 14 m/s, it would be half as long as the picture's
// shorter side.
pub fn tip_when_upright(sight: Sight, thrower: Miner, power: Int) -> Vector {
  length = F64(power) * 0.05 * min(sight.center.x, sight.center.y) / 14.0
  sight.pixel_of(thrower.stance().hands, 0.0) - vector(0.0, length)
}

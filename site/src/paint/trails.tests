// These read each path and mark back from the pixels of both pictures, in both views.
import test_tabs { BrowserTab, TestColor, becomes_true, wait }
import ../aim { Aim }
import ../camera { Viewpoint }
import ../crew { Miner }
import ../outcome { time_text }
import ../pictures {
  Sight, both_sights, first_flight, first_spin, is_green, is_pale, is_red, open_aimed_game,
  short_throw,
}
import ../plane { direction, turned }
import ../solutions { bos_ice_to_ada }
import ../steps { close_and_forget, finish_flight, set_aim, text_of, throw }

with test_tabs

fn is_icy(color: TestColor) -> Bool { color.g > 120 and color.b > color.r + 50 }

test "the trail of a sack in flight follows its path, and ends at the sack" {
  set_time_limit(120s)
  large = each(Viewpoint.all)
  tab = open_aimed_game(bos_ice_to_ada, large)
  flight = first_flight(bos_ice_to_ada)
  tab.click("Throw")

  // That's two units of time.
  expect becomes_true(3s, () => text_of(tab, "#forecast") == "In the air for 33 min")
  for sight in both_sights(tab, large) {
    for time in [0.6, 0.9, 1.2, 1.5, 1.7] {
      expect is_icy(sight.color_of(flight.at(time).position, time))
    }

    expect sight.color_of(flight.at(2.0).position, 2.0).g > 200
    expect not is_icy(sight.color_of(flight.at(2.4).position, 2.4))
  }
}

test "a forecast crash is marked by a cross, where the sack will hit" {
  set_time_limit(120s)
  large = each(Viewpoint.all)
  flight = first_flight(short_throw)
  expect flight.ending == :crashed
  for sight in both_sights(open_aimed_game(short_throw, large), large) {
    spot = sight.pixel_of(flight.landing().position, flight.duration())
    for arm in [vector(2.5, 2.5), vector(2.5, -2.5)] {
      for along in [-1.0, 0.0, 1.0] { expect is_red(sight.color_at(spot + arm * along)) }
    }
  }
}

test "a forecast catch is marked by a dot in a ring, where the sack will be caught" {
  set_time_limit(120s)
  large = each(Viewpoint.all)
  flight = first_flight(bos_ice_to_ada)
  expect flight.ending == :caught(:ada)
  for sight in both_sights(open_aimed_game(bos_ice_to_ada, large), large) {
    spot = sight.pixel_of(flight.landing().position, flight.duration())
    radius = if sight.canvas == "#large" { 9.6 } else { 4.8 }
    expect is_green(sight.color_at(spot))
    for i in 0..6 {
      expect is_green(sight.color_at(spot + direction(F64(i)) * radius))
    }
  }
}

// Of the points that will have turned out over the sky by `time`, the share that are painted.
fn share_lit(sight: Sight, points: [Vector], time: F64) -> F64 {
  over_sky = points.filter(point => not peanut.contains(turned(point, sight.spin * time) * 0.97))
  expect over_sky.size >= 20
  F64(over_sky.count(point => brightness(sight.color_of(point, time)) > 100)) / F64(over_sky.size)
}

fn brightness(color: TestColor) -> Int { max(color.r, max(color.g, color.b)) }

test "only from space, dots show where the rock and the rings will be at the landing" {
  set_time_limit(120s)
  large = each(Viewpoint.all)
  sight = Sight(open_aimed_game(bos_ice_to_ada, large), "#large", first_spin)
  landing = first_flight(bos_ice_to_ada).duration()
  bos_ring = List.filled_by(60, i => Miner.bo.stance().hands + direction(F64(i)) * 1.7)
  for shape in [peanut.outline, bos_ring] {
    // Three pixels in every eight are drawn. Elsewhere, only a few lines and stars cross the shape.
    share = share_lit(sight, shape, landing)
    expect if large == :space { share > 0.35 } else { share < 0.2 }
  }

  expect share_lit(sight, peanut.outline, -landing) < 0.2
}

test "after the landing, a faint line shows the way that the sack went" {
  set_time_limit(120s)
  large = each(Viewpoint.all)
  tab = open_aimed_game(bos_ice_to_ada, large)
  flight = first_flight(bos_ice_to_ada)
  throw(tab, bos_ice_to_ada)
  wait(1250ms)  // The chips have to clear.
  for sight in both_sights(tab, large) {
    for time in [0.6, 0.9, 1.2] {
      spot = sight.pixel_of(flight.at(time).position, time)
      expect sight.color_at(spot).g > sight.color_at(spot + vector(0.0, 3.0)).g + 20
    }
  }
}

test "no dot of the first aim is green" {
  set_time_limit(120s)
  tab = open_aimed_game(Aim {}, :miner)
  tab.resize(844, 390)
  wait(500ms)
  flight = first_flight(Aim {})
  for sight in both_sights(tab, :miner) {
    for time in dot_times(flight) {
      expect not is_green(sight.color_of(flight.at(time).position, time))
    }
  }
}

// There's a dot for every two minutes.
fn dot_times(flight: Flight) -> List<F64> {
  List.filled_by((flight.duration() / 0.12).ceil().to_int_clamped(0), i => F64(i) * 0.12)
}

fn is_gray(color: TestColor) -> Bool {
  min(color.r, min(color.g, color.b)) > max(brightness(color) - 30, 150)
}

test "dots are gray until the sack first leaves the ring, and then green just where it's slow" {
  set_time_limit(120s)
  large = each(Viewpoint.all)
  tab = open_aimed_game(Aim {}, large)
  sights = both_sights(tab, large)

  // These stay in the ring, come back to it, leave it slowly and leave it too fast.
  for aim in [Aim {}, Aim { lean: 0, power: 70 }, bos_ice_to_ada, Aim { lean: -95, power: 110 }] {
    set_aim(tab, aim)
    wait(250ms)
    flight = first_flight(aim)
    times = dot_times(flight)
    gray_dots =
      times.find_where(time => Miner.bo.distance_to(flight.at(time).position) > 1.7) else times.size
    for sight in sights {
      dots = times.map(time => sight.pixel_of(flight.at(time).position, time))
      landing = sight.pixel_of(flight.landing().position, flight.duration())
      var dots_seen = 0
      for i, time in times {
        has_left = i >= gray_dots

        // The landing's mark and the colored dots are painted over the earlier ones.
        is_covered = (dots[i] - landing).length()
            < (if sight.canvas == "#large" { 12.0 } else { 6.0 })
          or (not has_left and dots[gray_dots..].any(later => (later - dots[i]).length() < 3.5))
        if is_covered { continue }
        color = sight.color_at(dots[i])
        expect has_left or is_gray(color)
        expect is_green(color) == (has_left and flight.at(time).velocity.length() < 5.0)
        dots_seen += 1
      }

      // In the small picture, the cross is close to all but three dots of the feeblest toss.
      expect dots_seen >= 3
    }
  }
}

type Ink = gray | green | red

// Gray ink is a little blue, which a miner's suit isn't. It counts where it covers as much of a
// pixel as green ink has to.
fn ink_of(color: TestColor) -> Ink? {
  if is_green(color) { return :green }
  if is_red(color) { return :red }
  if color.g > 124 and 10 <= color.b - color.r <= 18 { :gray } else { none }
}

// The pixels of the speed above a sack that have this ink, up to its unit. The sack may be `doubt`
// pixels from where it's said to be.
fn speed_ink(sight: Sight, sack: Vector, wanted: Ink, doubt: Int = 0) -> List<(Int, Int)> {
  var ink = List<(Int, Int)>()
  for x in -26 - doubt..doubt {
    for y in -33 - doubt..-20 + doubt {
      color = sight.color_at(sack + vector(F64(x), F64(y)))
      if ink_of(color) == wanted { ink.push((x, y)) }
    }
  }

  (left, _) = ink.first() else panic("no speed is shown")
  ink.filter(((x, _)) => x < left + 22)
}

// From 0 to 1, how much two patches of ink overlap when they're best lined up.
fn likeness(a: [(Int, Int)], b: [(Int, Int)]) -> F64 {
  inked = Set.of(b)
  var most = 0
  for right in -8..=8 {
    for down in -8..=8 {
      most = max(most, a.count(((x, y)) => inked.has((x + right, y + down))))
    }
  }

  F64(most) / F64(a.size + b.size - most)
}

// How the speed looks as a sack leaves Bo's hands, when it's still the speed that was aimed.
fn ink_at_release(tab: BrowserTab, power: Int) -> List<(Int, Int)> {
  set_aim(tab, Aim { lean: 90, power })
  tab.set_frame_rate(200)
  wait(250ms)
  tab.click("Throw")
  wait(10ms)
  ink = speed_ink(
    Sight(tab, "#large", 0.0),
    Sight(tab, "#large", 0.0).pixel_of(Miner.bo.stance().hands, 0.0),
    :gray,
  )
  tab.set_frame_rate(4)
  finish_flight(tab)
  ink
}

// Fonts vary, so a speed is read by finding which of some known ones it looks most like.
test "the speed beside a sack is its speed over the ground at that moment, in both views" {
  set_time_limit(240s)
  sampler = open_aimed_game(short_throw, :miner)
  known = [("2.6", 53), ("2.7", 55), ("2.8", 57), ("3.7", 75), ("4.9", 99), ("5.0", 101)].map(
    ((text, power)) => (text, ink_at_release(sampler, power))
  )
  close_and_forget(sampler)

  aim = Aim { lean: 0, power: 100 }
  for large in Viewpoint.all {
    tab = open_aimed_game(aim, large)
    tab.set_frame_rate(5)
    wait(250ms)
    tab.click("Throw")
    wait(1800ms)
    expect text_of(tab, "#forecast") == "In the air for 30 min"

    // The camera is still pulling back, so this is only within a few pixels.
    sight = Sight(tab, "#large", if large == :space { first_spin } else { 0.0 }, radius: 16.4)
    ink = speed_ink(
      sight,
      sight.pixel_of(first_flight(aim).at(1.8).position, 1.8),
      :green,
      doubt: 4,
    )
    (text, likest) = known.max_by(((_, other)) => likeness(ink, other)) else panic("some are known")
    expect text == "2.7" and likeness(ink, likest) > 0.5
    close_and_forget(tab)
  }
}

test "the speed beside a sack is gray until it first leaves the ring, whatever that speed is" {
  set_time_limit(180s)

  // One leaves the ring slowly, and the other too fast.
  (aim, frames_to_clear, ink) =
    each((Aim { lean: 0, power: 70 }, 4, Ink.green), (Aim { lean: -95, power: 110 }, 2, Ink.red))
  flight = first_flight(aim)
  tab = open_aimed_game(aim, :miner)
  sight = Sight(tab, "#large", 0.0)
  tab.set_frame_rate(5)
  wait(250ms)
  tab.click("Throw")
  for frame in 1..=4 {
    wait(200ms)
    time = F64(frame) * 0.2
    expect text_of(tab, "#forecast") == "In the air for {time_text(time)}"
    expected = if frame < frames_to_clear { Ink.gray } else { ink }
    expect (Miner.bo.distance_to(flight.at(time).position) <= 1.7) == (expected == :gray)
    sack = sight.pixel_of(flight.at(time).position, time)
    row = List.filled_by(48, x => ink_of(sight.color_at(sack + vector(F64(x - 24), -26.0))))
    expect Ink.all.filter(it => row.count(found => found == it) >= 5) == [expected]
  }
}

test "the arrow runs from the thrower's hands, the way that they throw" {
  set_time_limit(120s)
  large = each(Viewpoint.all)
  tab = open_aimed_game(Aim {}, large)
  sight = both_sights(tab, large)[0]

  // After a throw, Bo is no longer upright from space.
  throw(tab, Aim {})
  wait(1250ms)
  time = first_flight(Aim {}).duration()
  hands = sight.pixel_of(Miner.bo.stance().hands, time)
  for aim in [bos_ice_to_ada, Aim { lean: 35, power: 60 }, Aim { lean: -95, power: 110 }] {
    set_aim(tab, aim)
    wait(250ms)
    clockwise = F64(aim.lean).to_radians() - sight.spin * time
    way = vector(clockwise.sin(), -clockwise.cos())

    // At 14 m/s, it would be half as long as the picture is high.
    length = aim.speed() * sight.center.y / 14.0
    for tenths in 0..=10 {
      expect is_pale(sight.color_at(hands + way * (length * F64(tenths) / 10.0)))
    }

    expect not is_pale(sight.color_at(hands + way * (length + 6.0)))
  }
}

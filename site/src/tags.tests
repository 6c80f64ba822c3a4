import test_tabs { BoundingBox, BrowserTab, TestColor, css, wait }
import ./aim { Aim }
import ./camera { Attitude }
import ./crew { Stance }
import ./pictures { Sight, is_pale, open_aimed_game, open_still_shift, tip_when_upright }
import ./samples { feeble_toss, shift_titled }
import ./solutions { bos_ice_to_ada }
import ./steps { set_aim, throw }

with test_tabs

fn is_color(color: TestColor, hex: Str) -> Bool {
  "#{color.r.hex(2)}{color.g.hex(2)}{color.b.hex(2)}" == hex
}

// Where a miner's tag is when nothing is in its way: 22 pixels beyond their ring.
fn usual_spot(sight: Sight, miner: Miner) -> Vector {
  Stance { hands, up, .. } = miner.stance()
  sight.pixel_of(hands + up * (1.7 + 22.0 / sight.scale), 0.0)
}

// The nuggets of the tag at `spot`, from left to right. Half of each is just its ore's color.
fn nuggets_at(sight: Sight, spot: Vector) -> List<Ore> {
  var nuggets = List<Ore>(), previous: Ore? = none
  for x in -19..=19 {
    color = sight.color_at(spot + vector(F64(x), 9.0))
    found = Ore.all.first_where(ore => is_color(color, ore.color))
    if found is some(ore) and found != previous { nuggets.push(ore) }
    previous = found
  }

  nuggets
}

fn nuggets_of(sight: Sight, crew: [Miner]) -> List<List<Ore>> {
  crew.map(miner => nuggets_at(sight, usual_spot(sight, miner)))
}

test "Ada's nugget goes once she has caught her ice, and Bo's stays" {
  set_time_limit(120s)
  aim = bos_ice_to_ada
  tab = open_aimed_game(aim, :miner)
  sight = Sight(tab, "#large", 0.0)
  expect nuggets_of(sight, [:ada, :bo]) == [[:ice], [:gold]]
  throw(tab, aim)
  wait(1250ms)  // The chips have to clear.
  expect nuggets_of(sight, [:ada, :bo]) == [[], [:gold]]
}

test "a miner has a nugget for each of their like orders that's still open" {
  set_time_limit(120s)
  tab = open_still_shift("Hollow ground")
  tab.click("Dig out the ice")
  throw(tab, Aim { lean: 10, power: 95 })
  tab.click("Dig out the ice")
  set_aim(tab, feeble_toss)
  wait(4s)  // The camera has to settle.
  expect nuggets_of(Sight(tab, "#large", 0.0, upright: :fen), [:ada, :fen]) == [[:ice, :ice], []]
}

// Points `stride` pixels apart, in a square around `center`, with the nearest first.
fn pixels_around(center: Vector, half: Int, stride: Int) -> List<Vector> {
  offsets = List.filled_by(2 * half / stride + 1, i => F64(i * stride - half))
  offsets
    .flat_map(x => offsets.map(y => vector(x, y)))
    .sorted_by(it => it.length())
    .map(it => center + it)
}

test "on a phone that's on its side, both names and their nuggets can be seen" {
  set_time_limit(120s)
  tab = open_aimed_game(Aim {}, :miner)
  tab.resize(844, 390, pixel_ratio: 2.0)
  wait(500ms)
  sight = Sight(tab, "#large", 0.0)
  picture = tab.bounding_box(css("#large"))
  for (miner, ore) in [(Miner.ada, Ore.ice), (Miner.bo, Ore.gold)] {
    nugget = pixels_around(usual_spot(sight, miner), 60, 3)
        .first_where(pixel => is_color(sight.color_at(pixel), ore.color))
      else panic("{miner.title} has no nugget")
    expect pixels_around(nugget - vector(0.0, 17.0), 4, 1)
      .any(pixel => is_color(sight.color_at(pixel), miner.color))
    tag = BoundingBox {
      x: picture.x + nugget.x - 14.0,
      y: picture.y + nugget.y - 22.0,
      width: 28.0,
      height: 26.0,
    }

    for control in tab.bounding_boxes(css(".viewpoints, .inset")) {
      expect not tag.overlaps(control)
    }
  }
}

test "no name or nugget hides the head of an arrow that points straight up" {
  set_time_limit(180s)
  tab = open_aimed_game(Aim {}, :miner)
  for (width, height) in [(1280, 800), (390, 800), (844, 390)] {
    tab.resize(width, height, pixel_ratio: 2.0)
    for power in [45, 60, 75] {
      set_aim(tab, Aim { lean: 0, power })
      wait(250ms)
      sight = Sight(tab, "#large", 0.0)
      tip = tip_when_upright(sight, :bo, power)
      for back in [0.0, 3.0, 6.0, 9.0] {
        for side in [-0.65, 0.65] {
          expect is_pale(sight.color_at(tip + vector(side * back, back)))
        }
      }

      for back in 10..24 by 2 { expect sight.color_at(tip + vector(0.0, F64(back))).b > 200 }
    }
  }
}

// "Last freighter out" has the most names and nuggets.
const busiest = shift_titled("Last freighter out")

fn busiest_tags() -> List<Tag> {
  busiest.crew.map(miner => Tag {
    miner,
    wanted: busiest.orders.filter(it => it.miner == miner).map(it => it.ore),
  })
}

fn open_busiest_shift() -> BrowserTab {
  tab = open_still_shift("Last freighter out")
  tab.click("Dig Dara's gold")
  tab
}

fn controls_of(tab: BrowserTab) -> List<Area> {
  picture = tab.bounding_box(css("#large"))
  tab.bounding_boxes(css(".viewpoints, .inset, .commentary")).map(box => {
    half = vector(box.width, box.height) / 2.0
    Area { center: vector(box.x - picture.x, box.y - picture.y) + half, half }
  })
}

fn box_of(area: Area) -> BoundingBox {
  corner = area.center - area.half
  BoundingBox { x: corner.x, y: corner.y, width: 2.0 * area.half.x, height: 2.0 * area.half.y }
}

const windows = [
  (1280, 800), (1280, 600), (1024, 768), (844, 390), (800, 240), (667, 375), (360, 720), (320, 568),
]

test "in any window, however the rock is turned, every tag is in the picture and uncovered" {
  set_time_limit(120s)
  tab = open_busiest_shift()
  for (width, height) in windows {
    tab.resize(width, height)
    (size, controls) = (Sight(tab, "#large", 0.0).center * 2.0, controls_of(tab))
    for degrees in 0..360 by 3 {
      attitude = Attitude { rock_angle: F64(degrees).to_radians(), sky_angle: 0.0, spaceness: 1.0 }
      for radius in [15.0, 22.0, 50.0] {
        camera = Camera(attitude, size, radius)
        expect_clear(arrange(busiest_tags(), camera, controls), size, controls)

        // An arrowhead is most in the way when it's just where a tag would be.
        thrower = busiest_tags()[degrees / 3 % 6]
        hands = camera.place(thrower.miner.stance().hands)
        with_arrow =
          controls + [area_of_arrowhead(hands, thrower.usual_area(camera).center - hands)]
        expect_clear(arrange(busiest_tags(), camera, with_arrow), size, with_arrow)
      }
    }
  }
}

fn expect_clear(areas: [Area], size: Vector, controls: [Area]) {
  expect areas.size == busiest.crew.size
  for i, area in areas {
    box = box_of(area)
    expect 0.0 <= box.x <= size.x - box.width and 0.0 <= box.y <= size.y - box.height
    for control in controls { expect not box.overlaps(box_of(control)) }
    for earlier in areas[..i] { expect not box.overlaps(box_of(earlier)) }
  }
}

test "in a small window, the page paints each tag where it's clear of the controls" {
  set_time_limit(180s)
  tab = open_busiest_shift()
  wait(3s)  // The camera has to settle.
  var moved = 0
  for (width, height) in [(844, 390), (800, 240), (320, 568)] {
    tab.resize(width, height, pixel_ratio: 2.0)
    wait(250ms)
    sight = Sight(tab, "#large", 0.0, upright: :dara)
    camera = Camera(Attitude(:miner, :dara), sight.center * 2.0, 15.0)
    hands = sight.pixel_of(Miner.dara.stance().hands, 0.0)
    arrowhead = area_of_arrowhead(hands, tip_when_upright(sight, :dara, 60) - hands)
    controls = controls_of(tab) + [arrowhead]
    for i, area in arrange(busiest_tags(), camera, controls) {
      Tag { miner, wanted } = busiest_tags()[i]
      expect nuggets_at(sight, area.center) == wanted
      if (area.center - usual_spot(sight, miner)).length() > 5.0 { moved += 1 }

      // The shortest window has too little room for each tag to stay by its miner.
      nearest =
        busiest.crew.min_by(it => (sight.pixel_of(it.stance().hands, 0.0) - area.center).length())
      expect height == 240 or nearest == miner
    }
  }

  expect moved >= 6
}

test "a tag that's straight above an upright arrow keeps to one side as the camera zooms" {
  tag = Tag { miner: each(Miner.all), wanted: [:gold] }
  for step in 0..100 {
    camera = Camera(Attitude(:miner, tag.miner), vector(944.0, 747.0), 15.0 + F64(step) / 100.0)
    usual = tag.usual_area(camera).center

    // A control keeps it from going above the arrowhead.
    above = Area { center: usual - vector(0.0, 60.0), half: vector(100.0, 30.0) }
    hands = camera.place(tag.miner.stance().hands)
    arrowhead = area_of_arrowhead(hands, vector(0.0, usual.y - hands.y))
    expect arrange([tag], camera, [above, arrowhead])[0].center.x > usual.x + 30.0
  }
}

// These read the miners' names and nuggets back from the large picture.
import test_tabs { BoundingBox, TestColor, css, wait }
import ./aim { Aim }
import ./crew { Miner, Stance }
import ./pictures { Sight, open_aimed_game, open_still_game }
import ./plane { Vector, vector }
import ./shifts { Ore }
import ./steps { throw }

with test_tabs

fn is_color(color: TestColor, hex: Str) -> Bool {
  "#{color.r.hex(2)}{color.g.hex(2)}{color.b.hex(2)}" == hex
}

// Where a miner's tag is when nothing is in its way: 22 pixels beyond their ring.
fn usual_spot(sight: Sight, miner: Miner) -> Vector {
  Stance { hands, up, .. } = miner.stance()
  sight.pixel_of(hands + up * (1.7 + 22.0 / sight.scale), 0.0)
}

// The nuggets of the tag at `spot`, from left to right. Half of each is just its ore's color.
fn nuggets_at(sight: Sight, spot: Vector) -> List<Ore> {
  var nuggets = List<Ore>(), previous: Ore? = none
  for x in -26..=26 {
    color = sight.color_at(spot + vector(F64(x), 9.0))
    found = Ore.all.first_where(ore => is_color(color, ore.color))
    if found is some(ore) and found != previous { nuggets.push(ore) }
    previous = found
  }

  nuggets
}

fn nuggets_of(sight: Sight, crew: [Miner]) -> List<List<Ore>> {
  crew.map(miner => nuggets_at(sight, usual_spot(sight, miner)))
}

test "Ada's nugget goes once she has caught her ice, and Bo's stays" {
  set_time_limit(120s)
  aim = Aim { lean: -62, power: 76 }
  tab = open_aimed_game(aim, :miner)
  sight = Sight(tab, "#large", 0.0)
  expect nuggets_of(sight, [:ada, :bo]) == [[:ice], [:gold]]
  throw(tab, aim)
  wait(1250ms)  // The chips have to clear.
  expect nuggets_of(sight, [:ada, :bo]) == [[], [:gold]]
}

test "a miner has a nugget for each of their like orders that's still open" {
  set_time_limit(120s)
  tab = open_still_game()
  tab.click("Hollow ground, 0 of 3 stars")
  tab.click("Dig out the ice")
  throw(tab, Aim { lean: 10, power: 95 })
  tab.click("Dig out the ice")
  steps.set_aim(tab, Aim { lean: 0, power: 10 })
  wait(4s)  // The camera has to settle.
  expect nuggets_of(Sight(tab, "#large", 0.0, upright: :fen), [:ada, :fen]) == [[:ice, :ice], []]
}

// Points `stride` pixels apart, in a square around `center`, with the nearest first.
fn pixels_around(center: Vector, half: Int, stride: Int) -> List<Vector> {
  offsets = List.filled_by(2 * half / stride + 1, i => F64(i * stride - half))
  offsets
    .flat_map(x => offsets.map(y => vector(x, y)))
    .sorted_by(it => it.length())
    .map(it => center + it)
}

test "on a phone that's on its side, both names and their nuggets can be seen" {
  set_time_limit(120s)
  tab = open_aimed_game(Aim {}, :miner)
  tab.resize(844, 390, pixel_ratio: 2.0)
  wait(500ms)
  sight = Sight(tab, "#large", 0.0)
  picture = tab.bounding_box(css("#large"))
  for (miner, ore) in [(Miner.ada, Ore.ice), (Miner.bo, Ore.gold)] {
    nugget = pixels_around(usual_spot(sight, miner), 60, 3)
        .first_where(pixel => is_color(sight.color_at(pixel), ore.color))
      else panic("{miner.title} has no nugget")
    expect pixels_around(nugget - vector(0.0, 17.0), 4, 1)
      .any(pixel => is_color(sight.color_at(pixel), miner.color))
    tag = BoundingBox {
      x: picture.x + nugget.x - 14.0,
      y: picture.y + nugget.y - 22.0,
      width: 28.0,
      height: 26.0,
    }

    for control in tab.bounding_boxes(css(".viewpoints, .inset")) {
      expect not tag.overlaps(control)
    }
  }
}

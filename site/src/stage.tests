// What the switch and the small picture may cover.
import test_tabs { BoundingBox, BrowserTab, css, wait }
import ./aim { Aim }
import ./crew { Miner, reach }
import ./game { Game }
import ./pictures { Sight }
import ./plane { Vector }
import ./shifts
import ./steps { open_shift }

with test_tabs

const small_windows = [(800, 390), (320, 568), (390, 800)]

// The tip of the starting aim. At 14 m/s, it would be half as long as the picture's shorter side.
fn tip_of_arrow(sight: Sight, thrower: Miner) -> Vector {
  length = 3.0 * min(sight.center.x, sight.center.y) / 14.0
  sight.pixel_of(thrower.stance().hands, 0.0) - vector(0.0, length)
}

// The thrower's ring with its line, and the arrowhead with its halo, as squares in the window.
fn boxes_of_aim(sight: Sight, picture: BoundingBox, thrower: Miner) -> List<BoundingBox> {
  ring = (sight.pixel_of(thrower.stance().hands, 0.0), reach * sight.scale + 0.6)
  arrowhead = (tip_of_arrow(sight, thrower) + vector(0.0, 3.6), 15.0)
  [ring, arrowhead].map(((center, radius)) => BoundingBox {
    x: picture.x + center.x - radius,
    y: picture.y + center.y - radius,
    width: 2.0 * radius,
    height: 2.0 * radius,
  })
}

fn expect_whole_switch(tab: BrowserTab) {
  expect not tab.bounding_box(css(".viewpoints")).overlaps(tab.bounding_box(css(".inset")))
  expect not tab.overflows_horizontally(css(".viewpoints, .viewpoints button"))
}

test "off duty in a small window, each thrower's ring and arrowhead can be seen, and the switch" {
  set_time_limit(180s)
  tab = open_shift("Off duty")
  var game = Game(shifts.all[8])
  for thrower in Miner.all {
    sack = game.shift.pockets.find_where(it => it.site.miner == thrower) else panic("all have one")
    tab.click(css("#sacks button:nth-child({sack + 1})"))
    game.dig(sack)
    wait(4s)  // The camera has to settle.

    // It pulls back to fit the forecast.
    flight = game.forecast(sack, Aim {}) else panic("it's in hand")
    radius = flight.samples.map(it => it.position.length() * 1.2).max() else panic("it flies")
    for (width, height) in small_windows {
      tab.resize(width, height, pixel_ratio: 2.0)
      wait(250ms)
      sight = Sight(tab, "#large", 0.0, upright: thrower, radius: max(radius, 15.0))
      expect sight.color_at(tip_of_arrow(sight, thrower) + vector(0.0, 1.0)).b > 210
      for box in boxes_of_aim(sight, tab.bounding_box(css("#large")), thrower) {
        for cover in tab.bounding_boxes(css(".viewpoints, .inset")) {
          expect not box.overlaps(cover)
        }
      }

      expect_whole_switch(tab)
    }
  }
}

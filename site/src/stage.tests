// What the switch and the small picture may cover.
import test_tabs { BoundingBox, BrowserTab, css, wait }
import ./aim { Aim }
import ./crew { Miner, reach }
import ./pictures { Sight, tip_when_upright }
import ./samples { flight_of, new_game, sack_from }
import ./shifts { Site }
import ./steps { open_shift, take_up }

with test_tabs

// The starting aim is straight up at 3.00 m/s.
const starting_power = 60

const small_windows = [(800, 390), (320, 568), (390, 800)]

// The thrower's ring with its line, and the arrowhead with its halo, as squares in the window.
fn boxes_of_aim(sight: Sight, picture: BoundingBox, thrower: Miner) -> List<BoundingBox> {
  ring = (sight.pixel_of(thrower.stance().hands, 0.0), reach * sight.scale + 0.6)
  arrowhead = (tip_when_upright(sight, thrower, starting_power) + vector(0.0, 3.6), 15.0)
  [ring, arrowhead].map(((center, radius)) => BoundingBox {
    x: picture.x + center.x - radius,
    y: picture.y + center.y - radius,
    width: 2.0 * radius,
    height: 2.0 * radius,
  })
}

fn expect_whole_switch(tab: BrowserTab) {
  expect not tab.bounding_box(css(".viewpoints")).overlaps(tab.bounding_box(css(".inset")))
  expect not tab.overflows_horizontally(css(".viewpoints, .viewpoints button"))
}

fn first_site_of(miner: Miner) -> Site {
  Site.all.first_where(site => site.miner == miner) else panic("everyone has one")
}

test "off duty in a small window, each thrower's ring and arrowhead can be seen, and the switch" {
  set_time_limit(180s)
  tab = open_shift("Off duty")
  var game = new_game("Off duty")
  for thrower in Miner.all {
    site = first_site_of(thrower)
    take_up(tab, site)
    game.dig(sack_from(game, site))
    wait(4s)  // The camera has to settle.

    // It pulls back to fit the forecast.
    flight = flight_of(game, site, Aim {})
    radius = flight.samples.map(it => it.position.length() * 1.2).max() else panic("it flies")
    for (width, height) in small_windows {
      tab.resize(width, height, pixel_ratio: 2.0)
      wait(250ms)
      sight = Sight(tab, "#large", 0.0, upright: thrower, radius: max(radius, 15.0))
      expect sight.color_at(tip_when_upright(sight, thrower, starting_power) + vector(0.0, 1.0)).b
        > 210
      for box in boxes_of_aim(sight, tab.bounding_box(css("#large")), thrower) {
        for cover in tab.bounding_boxes(css(".viewpoints, .inset")) {
          expect not box.overlaps(cover)
        }
      }

      expect_whole_switch(tab)
    }
  }
}

test "in a small window, nothing covers a thrower's starting aim, however far the camera pulls back" {
  set_time_limit(180s)
  tab = open_shift("Off duty")
  for thrower in Miner.all {
    take_up(tab, first_site_of(thrower))
    for (width, height) in small_windows[..] + [(360, 720), (667, 375), (844, 390), (1024, 400)] {
      tab.resize(width, height)
      picture = tab.bounding_box(css("#large"))
      covers = tab.bounding_boxes(css(".viewpoints, .inset"))
      closest = Sight(tab, "#large", 0.0, upright: thrower)
      for radius in 15..=51 {
        sight = Sight { ..closest, scale: closest.scale * 15.0 / F64(radius) }
        for box in boxes_of_aim(sight, picture, thrower) {
          expect not covers.any(cover => box.overlaps(cover))
        }
      }
    }
  }
}

test "from 320 pixels wide, the whole switch is clear of the small picture, with the longest names" {
  set_time_limit(180s)
  tab = open_shift("Off duty")
  take_up(tab, first_site_of(each(Miner.cruz, Miner.dara)))
  for width in List.filled_by(24, i => 320 + 32 * i) + [760, 761, 1920] {
    tab.resize(width, 568)
    expect_whole_switch(tab)
  }
}

// The rock that's painted has to be the rock that pulls, and that sacks crash into.
import test_tabs { css, wait }
import ../aim { Aim }
import ../camera { Viewpoint }
import ../crew { Miner }
import ../pictures { Sight, both_sights, open_aimed_game, open_still_game, sharpen }
import ../rock { Rock }
import ../shifts { Site }
import ../steps

with test_tabs

// Its forecast stays close to the thrower, and out of the way.
const feeble = Aim { lean: 0, power: 10 }

// The sky is blue, and even in the deepest shade the rock is nearly as red as it's blue.
pub fn shows_rock(sight: Sight, point: Vector) -> Bool {
  color = sight.color_of(point)
  color.r > 35 and color.r * 10 > color.b * 7
}

// Points that lie `margin` to either side of a hollow's edge, all the way round.
fn beside_edge(hollow: Hollow, margin: F64) -> List<Vector> {
  [hollow.radius - margin, hollow.radius + margin].flat_map(radius => {
    List.filled_by(12, i => hollow.center + direction(F64(i) * tau / 12.0) * radius)
  })
}

test "in both pictures, a hollow is painted as wide as it's dug" {
  set_time_limit(120s)
  large = each(Viewpoint.all)
  hollow = Site.bo_deep.hollow()
  for sight in both_sights(open_aimed_game(feeble, large), large) {
    for point in beside_edge(hollow, 1.0 / sight.scale) {
      expect shows_rock(sight, point) == Rock([hollow]).is_solid_at(point)
    }
  }
}

test "with every pocket dug, rock is painted just where it's solid" {
  set_time_limit(120s)
  tab = open_still_game()
  tab.click("Off duty")
  for number in 1..=Site.all.size { tab.click(css("#sacks button:nth-child({number})")) }
  steps.set_aim(tab, feeble)
  wait(3s)
  sharpen(tab)

  sight = Sight(tab, "#large", 0.0, upright: :fen)
  rock = Rock(Site.all.map(site => site.hollow()))
  points = rock.hollows.flat_map(hollow => beside_edge(hollow, 0.06))
    + peanut.outline.flat_map(point => [point * 0.98, point * 1.02])

  // The miners and their rings are in the way of the rest.
  clear = points.filter(point => Miner.all.all(miner => miner.distance_to(point) > 2.0))
  expect clear.size > 400

  // A star can pass for rock, but not once the sky has wheeled on.
  rock_or_star = clear.filter(point => shows_rock(sight, point))
  tab.set_reduced_motion(false)
  wait(500ms)
  painted = rock_or_star.filter(point => shows_rock(sight, point))
  expect painted == clear.filter(point => rock.is_solid_at(point))
}

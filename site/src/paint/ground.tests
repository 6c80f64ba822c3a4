// The rock that's painted has to be the rock that pulls, and that sacks crash into.
import test_tabs { TestColor, wait }
import ../camera { Viewpoint }
import ../crew { Miner }
import ../pictures {
  Sight, both_sights, open_aimed_game, open_still_game, open_still_shift, sharpen, shows_rock,
}
import ../rock { Rock }
import ../samples { feeble_toss }
import ../shifts { Site }
import ../steps { set_aim, take_up }

with test_tabs

// Points that lie `margin` to either side of a hollow's edge, all the way round.
fn beside_edge(hollow: Hollow, margin: F64) -> List<Vector> {
  [hollow.radius - margin, hollow.radius + margin].flat_map(radius => {
    List.filled_by(12, i => hollow.center + direction(F64(i) * tau / 12.0) * radius)
  })
}

test "in both pictures, a hollow is painted as wide as it's dug" {
  set_time_limit(120s)
  large = each(Viewpoint.all)
  hollow = Site.bo_deep.hollow()
  for sight in both_sights(open_aimed_game(feeble_toss, large), large) {
    for point in beside_edge(hollow, 1.0 / sight.scale) {
      expect shows_rock(sight, point) == Rock([hollow]).is_solid_at(point)
    }
  }
}

test "with every pocket dug, rock is painted just where it's solid" {
  set_time_limit(120s)
  tab = open_still_shift("Off duty")
  for site in Site.all { take_up(tab, site) }
  set_aim(tab, feeble_toss)
  wait(3s)
  sharpen(tab)

  sight = Sight(tab, "#large", 0.0, upright: :fen)
  rock = Rock(Site.all.map(site => site.hollow()))
  points = rock.hollows.flat_map(hollow => beside_edge(hollow, 0.06))
    + peanut.outline.flat_map(point => [point * 0.98, point * 1.02])

  // The miners and their rings are in the way of the rest.
  clear = points.filter(point => Miner.all.all(miner => miner.distance_to(point) > 2.0))
  expect clear.size > 400

  // A star can pass for rock, but not once the sky has wheeled on.
  rock_or_star = clear.filter(point => shows_rock(sight, point))
  tab.set_reduced_motion(false)
  wait(500ms)
  painted = rock_or_star.filter(point => shows_rock(sight, point))
  expect painted == clear.filter(point => rock.is_solid_at(point))
}

// The colors across a pocket, through its middle.
fn colors_of(site: Site, sights: [Sight]) -> List<List<TestColor>> {
  sights.map(sight => {
    List.filled_by(
      9,
      i => sight.color_of(site.hollow().center + direction(0.0) * (F64(i - 4) * 0.2)),
    )
  })
}

test "in both pictures, a pocket glows as it did at first once its sack is put back" {
  set_time_limit(120s)
  tab = open_still_game()
  sharpen(tab)
  sights = both_sights(tab, :miner)
  glowing = colors_of(:bo_deep, sights)
  tab.click("Dig Bo's ice")
  wait(1500ms)  // The chips have to clear.
  for i, hollow in colors_of(:bo_deep, sights) { expect hollow != glowing[i] }
  tab.click("Put back")
  wait(1500ms)
  expect colors_of(:bo_deep, sights) == glowing
}

test "of three pockets that were dug, only the one that's put back glows" {
  set_time_limit(120s)
  tab = open_still_shift("Hollow ground")
  for site in [Site.fen_deep, :fen_cliff, :fen_far, :fen_cliff] { take_up(tab, site) }
  tab.click("Put back")
  wait(3s)
  sharpen(tab)
  sights = [Sight(tab, "#large", 0.0, upright: :fen), Sight(tab, "#small", 0.42)]
  for site in [Site.fen_deep, Site.fen_cliff, Site.fen_far] {
    for colors in colors_of(site, sights) {
      expect (colors.count(color => color.b > 150) >= 3) == (site == :fen_cliff)
    }
  }
}

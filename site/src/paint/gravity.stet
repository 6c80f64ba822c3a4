// A map of the rock's gravity, and of how much of it the digging has taken away.
import browser
import ../camera { Camera }
import ../plane { Vector, direction }
import ../rock { Rock }
import ./shapes { Pen, enter_map, polygon }

// `change` is how far the pull is from the untouched rock's, as a share of that.
pub data Needle { position: Vector, pull: Vector, change: F64 }

// These lie like a sunflower's seeds, which look even however they're turned.
const spots = List.filled_by(480, i => direction(F64(i) * 2.39996) * (F64(i).sqrt() * 1.05))

pub fn needles_around(rock: Rock) -> List<Needle> {
  claim every needle in result { identical(needle.pull, rock.pull_at(needle.position)) }
  claim every spot in spots {
    rock.is_solid_at(spot) or any needle in result { identical(needle.position, spot) }
  }

  untouched = Rock([])
  spots.filter(spot => not rock.is_solid_at(spot)).map(position => {
    (pull, before) = (rock.pull_at(position), untouched.pull_at(position))
    Needle { position, pull, change: (pull - before).length() / before.length() }
  })
}

pub fn paint(pen: Pen, camera: Camera, needles: [Needle]) {
  enter_map(pen, camera)
  for needle in needles {
    along = needle.pull.normalize_or_zero() * (0.3 * needle.pull.length().sqrt())
    (tail, across) = (needle.position - along, along.perpendicular() * 0.25)
    polygon(pen, [needle.position + along, tail + across, tail - across], color_for(needle.change))
  }

  pen.restore()
}

// A needle goes from blue to orange as its pull changes by up to a fifth.
fn color_for(change: F64) -> Text {
  heat = min(change * 5.0, 1.0)
  "rgb({90.0 + 165.0 * heat} 140 {255.0 - 205.0 * heat} / {0.4 + 0.35 * heat})"
}

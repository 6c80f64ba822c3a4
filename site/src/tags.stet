// Where each miner's tag goes on the large picture. It has their name, above a nugget for each sack
// that they're waiting for. Each bore has a number there too.
import ./bore { Spot }
import ./camera { Camera }
import ./crew { Miner, reach }
import ./plane { Vector, vector }
import ./shifts { Ore }

pub const nugget_spacing = 13.0
pub const number_radius = 7.0
const gap = 1.0

// An upright rectangle of the picture, in pixels. `half` is half of its width and of its height.
pub data Area { center: Vector, half: Vector }

fn Area.overlaps(self, other: Area) -> Bool {
  (apart, touching) = (@center - other.center, @half + other.half)
  apart.x.abs() < touching.x and apart.y.abs() < touching.y
}

fn Area.is_clear(self, size: Vector, obstacles: [Area]) -> Bool {
  @half.x <= @center.x <= size.x - @half.x
    and @half.y <= @center.y <= size.y - @half.y
    and not obstacles.any(obstacle => @overlaps(obstacle))
}

// The area, moved as little as it takes to be clear of the obstacles in a picture of this size.
fn Area.moved_clear(self, size: Vector, obstacles: [Area]) -> Area? {
  if @is_clear(size, obstacles) { return self }

  // Along each axis, the best place is either where it is now or up against something.
  margin = @half + vector(gap, gap)
  var stops: List<Vector> = [@center, margin, size - margin]
  for obstacle in obstacles {
    for side in [-1.0, 1.0] {
      stops.push(obstacle.center + (obstacle.half + margin) * side)
    }
  }

  var nearest: Area? = none, shortest = F64.infinity()
  for column in stops {
    for row in stops {
      moved = Area { ..self, center: vector(column.x, row.y) }
      distance = (moved.center - @center).length()
      if distance < shortest and moved.is_clear(size, obstacles) {
        nearest = moved
        shortest = distance
      }
    }
  }

  nearest
}

// This covers the barbs, and enough of the shaft that a tag steps aside and doesn't slide down it.
// It's a little off center, or a tag above an upright arrow would flicker between the two sides.
// The tag goes right, since from space most shifts' spin carries the dots to the left.
pub fn area_of_arrowhead(from: Vector, length: Vector) -> Area {
  neck = length.normalize_or_zero() * min(length.length(), 40.0) / 2.0
  Area {
    center: from + length - neck - vector(1.0, 0.0),
    half: vector(13.0 + neck.x.abs(), 12.0 + neck.y.abs()),
  }
}

pub data Tag { miner: Miner, wanted: List<Ore> }

// The area of each tag. It keeps clear of the controls, which include the arrowhead, and if there's
// room, of the miners and the other tags.
pub fn arrange(tags: [Tag], camera: Camera, controls: [Area]) -> List<Area> {
  size = camera.center * 2.0
  var obstacles = controls + tags.map(tag => Area {
    center: camera.place(tag.miner.stance().hands),
    half: vector(0.8, 0.8) * camera.scale,
  })

  var placed = List<Area>()
  for tag in tags {
    usual = tag.usual_area(camera)
    area = usual.moved_clear(size, obstacles) else usual.moved_clear(size, controls) else usual
    placed.push(area)
    obstacles.push(area)
  }

  placed
}

// The area of each bore's number. It's at the bore's center, unless a control or another number is.
pub fn arrange_numbers(bores: [Spot], camera: Camera, controls: [Area]) -> List<Area> {
  var obstacles: List<Area> = controls
  for bore in bores {
    usual = Area { center: camera.place(bore.center()), half: vector(1.0, 1.0) * number_radius }
    obstacles.push(usual.moved_clear(camera.center * 2.0, obstacles) else usual)
  }

  obstacles[controls.size..]
}

fn Tag.usual_area(self, camera: Camera) -> Area {
  stance = @miner.stance()
  overhead = camera.place(stance.hands + stance.up * reach) + camera.to_screen(stance.up) * 22.0

  // On a narrow screen, a name that would be cut off goes above the miner's ring instead.
  x = max(20.0, min(overhead.x, 2.0 * camera.center.x - 20.0))
  Area {
    center: vector(x, overhead.y - 2.0 * (x - overhead.x).abs()),
    half: vector(
      max(20.0, F64(@wanted.size) * nugget_spacing / 2.0),
      if @wanted.is_empty() { 9.0 } else { 17.0 },
    ),
  }
}

test "an area moves no further than it has to" (spot: (u8, u8), spots: List<(u8, u8)>) {
  size = vector(256.0, 256.0)
  area = Area { center: vector(F64(spot.0), F64(spot.1)), half: vector(20.0, 17.0) }
  obstacles =
    spots.map(((x, y)) => Area { center: vector(F64(x), F64(y)), half: vector(50.0, 30.0) })
  moved = area.moved_clear(size, obstacles).map(it => (it.center - area.center).length())
  for x in 0..256 by 4 {
    for y in 0..256 by 4 {
      other = Area { center: vector(F64(x), F64(y)), half: area.half + vector(gap, gap) }
      if not other.is_clear(size, obstacles) { continue }
      expect moved is some(distance) and distance <= (other.center - area.center).length()
    }
  }
}
